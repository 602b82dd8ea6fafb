// /type, /key and /erase. The Enter of /type isn't checked, so it must never enter keys that the
// router was already holding.
import /demo/fake_router { Framing, log, proceed }
import ./bench { Bench }
import ./desk { Desk }
import ./paste { ByHand }
import ./profile { EraseKey, Profile }
import ./rig { Rig }
import ./samples { ios, plain_router }
import ./setup { Millis }
import ./typist { Typist }

test "a request for a password stops the paste, and the engineer types it" {
  var bench = Bench.new()
  bench.paste(["enable", "exit"])
  expect bench.keys() == "enable\r" and bench.events.last() == :shown("Password: ".bytes)
  bench.type_by_hand(:line("secret".bytes))
  bench.resume()
  expect bench.router.entered == ["enable", "secret", "exit"]
  expect not bench.events.has(:accepted(0))
}

test "the engineer's Enter can't enter half of a pasted line" {
  var bench = Bench.new(profile: Profile {
    ..plain_router(each(EraseKey.all)),
    can_redraw: each(true, false),
  })

  bench.start(["no router bgp 100"])
  bench.run(until_keys: each(1..="no router bgp 100".size))
  bench.typist.pause()
  bench.run()
  match each("paused", "redialed", "restarted") {
    "redialed" => bench.typist.lose_console()
    "restarted" => bench.typist = Typist.new(bench.typist.profile.value)
    else => {}
  }

  expect bench.type_by_hand(:line([])) fails :has_input
  bench.type_by_hand(:erase)
  bench.type_by_hand(:line([]))
  expect bench.router.entered == [""]
}

test "an error cuts short what is being typed by hand" {
  var bench = Bench.new()
  bench.typist.type_by_hand(:line("reload".bytes), bench.now())
  bench.run(until_keys: "rel".size)
  bench.link.print("\r\n{fake_router.error}\r\n")
  bench.run()
  expect bench.keys() == "rel"
  expect bench.type_by_hand(:line([])) fails :has_input
}

test "a key by hand whose echo is still on its way isn't entered with the next pasted line" {
  var bench = Bench.new(profile: plain_router(each(EraseKey.all)))
  bench.link.latency = 300ms
  bench.typist.type_by_hand(:key('x'), bench.now())
  bench.run(until_keys: 1)
  bench.paste([""])
  expect bench.router.entered == [""]
}

test "a key by hand whose echo was lost isn't entered with the next pasted line" {
  var bench = Bench.new([(0, :echo_lost)], Profile { ..ios(), erase: each(EraseKey.all) })
  bench.type_by_hand(:key('x'))
  bench.paste(["exit"])
  expect bench.router.entered == ["exit"]
}

test "/erase covers keys by hand that weren't echoed" {
  var bench = Bench.new(profile: plain_router(each(EraseKey.all)))
  bench.type_by_hand(:line("enable".bytes))
  for key in "oops".bytes { bench.type_by_hand(:key(key)) }
  bench.type_by_hand(:erase)
  expect bench.router.buffer == ""
}

test "/erase covers a line by hand that wasn't echoed, and whose Enter was lost" {
  var bench = Bench.new([("enable\rsecret".size, :dropped)], plain_router(each(EraseKey.all)))
  bench.type_by_hand(:line("enable".bytes))
  bench.type_by_hand(:line("secret".bytes))
  bench.type_by_hand(:erase)
  expect bench.router.buffer == ""
}

test "nothing can be typed by hand into a running paste" {
  var bench = Bench.new()
  bench.start(["exit"])
  expect bench.type_by_hand(each(ByHand.erase, :key('y'), :line([]))) fails :busy
}

test "a line typed by hand counts as sent, however soon its error comes" {
  var bench = Bench.new()
  bench.type_by_hand(:line("bad".bytes))
  bench.type_by_hand(:line("exit".bytes))
  expect bench.router.entered == ["bad", "exit"]
    and bench.events.count(event => event is :typed_by_hand) == 2
}

test "the engineer's Enter can't enter a line whose own was lost, though a log message hides it" {
  var bench = Bench.new([("vlan 10".size, :dropped)], plain_router(each(EraseKey.all)))
  bench.paste(["vlan 10", "exit"])
  bench.link.print(bench.router.print_log(:unended))
  bench.run()
  expect bench.type_by_hand(:line("0".bytes)) fails :has_input
  bench.type_by_hand(:erase)
  bench.type_by_hand(:line([]))
  expect bench.router.entered == [""]
}

const refusal = "refused the router may be holding part of a line, so /erase it first"

fn Desk.lose_keys(edit self, count: Size) {
  for key in 0..count { @router.mishaps[@router.keys.size + key] = :dropped }
}

fn Desk.expect_refusal(edit self) {
  expect not @say("/type show clock") and @news.last() == refusal and not @keys().has('\r')
}

fn Desk.erase_and_type(edit self) {
  @router.mishaps.clear()
  @send("/erase")
  @run()
  @send("/type show clock")
  expect @router.entered == ["show clock"]
}

test "/type is refused if an erasure was lost behind a log message" {
  var desk = Desk.new(Profile { ..ios(), can_redraw: each(true, false) })
  desk.paste(["no vlan 7000"])
  desk.run(until_keys: "no vlan 7".size)
  expect desk.say("/pause")
  desk.link.print("\r\n{log}")
  desk.run()
  desk.lose_keys(9)  // This is more than an erasure and its redraw.
  expect desk.say("/abort")
  desk.run_for(1500ms)
  desk.expect_refusal()
  desk.erase_and_type()
}

test "/type is refused while the echo of a /key is on its way" {
  var desk = Desk.new()
  desk.link.latency = each(200ms, 1300ms)
  desk.send("/key q")
  desk.expect_refusal()
  desk.erase_and_type()
}

test "/type is refused if a log message hides her own line, whose Enter was lost" {
  var desk = Desk.new(Profile { ..ios(), erase: each(EraseKey.all), can_redraw: each(true, false) })
  desk.router.mishaps["no vlan 7".size] = :dropped
  desk.send("/type no vlan 7")
  desk.link.print("\r\n{log}")
  desk.run()
  expect not desk.say("/type show clock")
  desk.erase_and_type()
}

test "a password is typed at once, whatever she pressed before it" {
  var desk = Desk.new(Profile { ..ios(), can_redraw: each(true, false) })
  if each(false, true) { desk.router.asks["enable"] = [proceed] }
  desk.send("/type enable")
  desk.run()
  if desk.router.question() is not none {
    desk.send("/key y")
  } else if each(false, true) {
    desk.send("/key y")
    desk.router.ignored_key = 0x12
    desk.send("/erase")
    desk.link.on_its_way.clear()
  }

  desk.run()
  desk.send("/type secret")
  expect desk.router.entered.last() == "secret"
}

test "/erase is believed at a console that has just connected, even if it prints nothing" {
  var desk = Desk.new(Profile { ..ios(), can_redraw: false })
  if each(false, true) {
    desk.paste(["no vlan 7"])
    desk.run(until_keys: "no v".size)
    desk.run_for(10ms)
  }

  desk.redial()
  (desk.router.buffer, desk.router.ignored_key) = ("", 0x15)
  desk.expect_refusal()
  desk.erase_and_type()
}

test "a /key that the router is seen to be done with doesn't keep her from typing" {
  var desk = Desk.new()
  (before, key) = each(("", "?"), ("", "ctrl-c"), ("show run", "q"), ("reload in 10", "?"))
  desk.send("/type {before}")
  desk.run()
  desk.send("/key {key}")
  desk.run()
  expect desk.say("/type show clock")
}

table Delay | time: Duration {
  short     | 60ms
  middling  | 300ms
  long      | 1500ms
}

type KeyCount = Int where 1 <= it <= 12

type Action =
  | paste(keys: KeyCount)
  | lose_keys(KeyCount)
  | wait(Delay)
  | log(Framing)
  | other_output
  | redial
  | abort
  | press_q
  | press_ctrl_c
  | erase
  | type_line

type Actions = List<Action> where it.size <= 10

test "whatever was typed, lost or hidden before, /type runs just its own line or is refused" (
  actions: Actions,
  latency: Millis,
  erase: EraseKey,
  can_redraw: Bool,
) {
  var desk = Desk.new(Profile { ..ios(), erase, can_redraw }), has_redialed = false
  desk.link.latency = Duration.from_ms(latency)
  for action in actions + [Action.type_line] {
    match action {
      :paste(keys) => {
        desk.paste(["no vlan 7 and more"])
        desk.run(until_keys: desk.router.keys.size + keys)
        _ = desk.say("/pause")
      }
      :lose_keys(count) => desk.lose_keys(count)
      :wait(delay) => desk.run_for(delay.time)
      :log(framing) => desk.link.print(desk.router.print_log(framing))
      :other_output => desk.link.print("\r\nMessage from bo\r\n")
      :redial => {
        desk.redial()
        has_redialed = true
      }
      :abort => _ = desk.try_to_send("/abort")
      :press_q => _ = desk.try_to_send("/key q")
      :press_ctrl_c => _ = desk.try_to_send("/key ctrl-c")
      :erase => {
        // At a console that has just connected, an erasure is believed, so its loss can't be seen.
        if has_redialed { desk.router.mishaps.clear() }
        _ = desk.try_to_send("/erase")
      }
      :type_line => {
        desk.router.mishaps.clear()
        if desk.try_to_send("/type show clock") {
          expect desk.router.entered.last() == "show clock"
        }
      }
    }
  }
}
