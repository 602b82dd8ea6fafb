// A confirm takes any key for its answer, so it must get none that the engineer didn't give.
import /demo/fake_router { Framing, log, proceed }
import ./desk { Desk }
import ./profile { EraseKey, Profile }
import ./rig { Rig }
import ./samples { delete, ios, no_prompt, pager_erasure }
import ./setup { Millis }

// This router prints a line end after `reload`, and its confirm 2.5 s later.
fn slow_to_confirm() -> Desk {
  var desk = Desk.new()
  desk.router.asks["reload"] = [proceed]
  desk.link.stalls[:text(proceed)] = 2.5s
  desk
}

test "a paste sends nothing while a line that she typed may yet bring a confirm" {
  var desk = slow_to_confirm()
  desk.link.latency = each(3ms, 200ms, 1300ms)
  desk.send("/type reload")
  desk.paste(["vlan 20"])
  desk.run()
  expect desk.keys() == "reload\r" and desk.stops() == [no_prompt("before line 1", proceed)]

  desk.send("/key n")
  expect desk.say("/resume")
  desk.run()
  expect desk.router.answers == [(proceed, "n")] and desk.router.entered == ["reload", "vlan 20"]
}

test "a paste sends nothing if it's resumed past a line that may yet bring a confirm" {
  var desk = slow_to_confirm()
  desk.paste(["reload", "vlan 10"])
  desk.run(until_keys: "reload\r".size)
  desk.run_for(each(0s, 500ms))
  expect desk.say("/pause") and desk.say("/resume 2")
  desk.run()
  expect desk.keys() == "reload\r" and desk.stops().last() == no_prompt("before line 2", proceed)
}

test "/abort erases nothing at a confirm that came after a redial" {
  var desk = slow_to_confirm()
  desk.paste(["reload"])
  desk.run(until_keys: "reload\r".size)
  desk.redial()
  desk.run_for(each(1s, 3s))
  expect desk.say("/abort")
  desk.run()
  expect desk.keys() == "reload\r"
}

test "/resume doesn't ask for the row if a silent redial has hidden a confirm" {
  var desk = slow_to_confirm()
  desk.paste(["reload", "vlan 10"])
  desk.run()
  desk.redial()
  expect desk.say("/resume 2")
  desk.run()
  expect desk.keys() == "reload\r" and desk.stops().last() == no_prompt("before line 2", "")
}

test "/abort doesn't erase her key for one confirm at the next" {
  var desk = Desk.new()
  desk.router.asks["erase flash:"] = ["Erase flash? [confirm]", "Are you sure? [confirm]"]
  desk.paste(["erase flash:", "vlan 10"])
  desk.run()
  desk.send("/key y")
  expect desk.say("/resume")
  desk.run()
  expect desk.stops().size == 2 and desk.say("/abort")
  desk.run()
  expect desk.keys() == "erase flash:\ry"
}

test "a log message doesn't make a slow confirm look like keys at the prompt" {
  var desk = slow_to_confirm()
  desk.router.mishaps[each(0..="reload".size)] = :log_before(each(Framing.all))
  desk.send("/type reload")
  desk.paste(["vlan 20"])
  desk.run_for(3s)
  desk.link.print(each("", desk.router.print_log(each(Framing.all))))
  desk.run()
  expect desk.say("/resume")
  desk.run()
  expect desk.keys() == "reload\r"
}

test "a confirm that someone else caused gets no key, wherever a paste has got to" {
  var desk = Desk.new(Profile { ..ios(), erase: :backspace })
  desk.router.mishaps["vl".size] = :dropped
  desk.paste(["vlan 10"])
  desk.run(until_keys: each(1..=19))  // This is every key of the paste.
  is_aborted = each(false, true)
  if is_aborted {
    expect desk.say("/abort")
    desk.run(until_keys: desk.router.keys.size + 1)
  }

  keys = desk.keys()
  desk.link.print("{each("\r\n", "\r\n{log}\r\n")}{proceed}")
  desk.run()
  if each(false, true) { desk.redial() }
  if is_aborted { desk.paste(["exit"]) } else { expect desk.say(each("/resume 1", "/abort")) }
  desk.run()
  expect desk.keys() == keys
}

test "the wait after an Enter ends at a prompt, so the row is asked for if it's lost after that" {
  var desk = Desk.new()
  desk.send("/type write")
  desk.run_for(100ms)
  if each(true, false) { desk.redial() } else { desk.link.print("\r\nMessage from bo\r\n") }
  desk.paste(["vlan 10"])
  desk.run()
  expect desk.keys() == "write\r\x12vlan 10\r"
}

test "a line is taken to have lost its Enter once it has stayed on the row for the prompt's timeout" {
  var desk = Desk.new()
  desk.router.mishaps["write".size] = :dropped
  if each(true, false) {
    desk.send("/type write")
    desk.run_for(1s)
    desk.paste(["vlan 10"])
  } else {
    desk.paste(["write", "vlan 10"])
    desk.run(until_keys: "write\r".size)
    desk.run_for(1s)
    expect desk.say("/pause") and desk.say("/resume 2")
  }

  desk.run_for(18s)
  expect desk.keys() == "write\r"
  desk.run()
  expect desk.router.entered == ["vlan 10"] and desk.is_done()
}

test "a space that she typed, and whose Enter was lost, isn't taken for a pasted line's reply" {
  var desk = Desk.new()
  desk.router.mishaps[1] = :dropped
  desk.send("/type  ")
  desk.link.print("\x07")
  desk.paste(["vlan 10"])
  desk.run()
  expect desk.account().first() == "line 1 ok: vlan 10" and desk.router.entered == ["vlan 10"]
}

table Command | text: Str {
  plain       | "vlan 10"
  once        | "reload"
  twice       | "erase flash:"
  after_line  | "copy"
  after_page  | "clean"
}

table Delay   | time: Duration {
  none_at_all | 0s
  short       | 300ms
  long        | 2500ms
}

type Paste = List<(Command, Bool)> where 1 <= it.size <= 3
type LineIndex = Int where 0 <= it <= 3
type KeyCount = Int where 1 <= it <= 14

type Action =
  | paste(Paste)
  | let_keys_go(KeyCount)
  | let_enter_go
  | wait(Delay)
  | let_it_rest
  | log(Framing)
  | redial(loses_output: Bool)
  | pause
  | resume
  | resume_from(LineIndex)
  | abort
  | type_by_hand(Command)
  | press_y
  | erase

type Actions = List<Action> where it.size <= 12

// Runs for that long or that many keys. Whatever a confirm reads has to be the pasted "n".
fn Desk.watch(edit self, time: Duration, keys: Int = 999, last_key: u8? = none) {
  (end, until_keys) = (@now() + time, @router.keys.size + keys)
  while @now() < end and @router.keys.size < until_keys {
    is_at_confirm = @router.question() is some(row) and row.ends_with("[confirm]")
    sent = @router.keys.size
    if not @step(end - @now()) { @wait(end - @now()) }
    key = @router.keys.get(sent) else continue
    if is_at_confirm { expect key == 'n' }
    if key == last_key { return }
  }
}

fn Desk.act(edit self, action: Action) {
  match action {
    :paste(paste) => {
      lines = paste.flat_map(((command, has_answer)) => {
        [command.text, "/when ? [confirm] => n"].first_items(if has_answer { 2 } else { 1 })
      })

      @paste(lines)
    }
    :let_keys_go(count) => @watch(5s, count)
    :let_enter_go => @watch(5s, last_key: '\r')
    :wait(delay) => @watch(delay.time)
    :let_it_rest => @watch(60s)
    :log(framing) => @link.print(@router.print_log(framing))
    :redial(loses_output) => {
      if loses_output { @link.on_its_way.clear() }
      @redial()
    }
    :pause => _ = @say("/pause")
    :resume => _ = @say("/resume")
    :resume_from(line) => _ = @say("/resume {line + 1}")
    :abort => _ = @say("/abort")

    // These keys are her own, whatever reads them.
    :type_by_hand(command) => _ = @try_to_send("/type {command.text}")
    :press_y => _ = @try_to_send("/key y")
    :erase => _ = @try_to_send("/erase")
  }
}

test "a confirm reads only keys that she gave, whatever she and the console do" (
  first: Paste?,
  actions: Actions,
  delay: Delay,
  latency: Millis,
  erase: EraseKey,
  can_redraw: Bool,
) {
  var desk = Desk.new(Profile { ..ios(), erase, can_redraw })
  desk.router.asks["reload"] = [proceed]
  desk.router.asks["erase flash:"] = ["Proceed to erase? [confirm]", proceed]
  desk.router.asks["copy"] = ["Name [a]? ", proceed]
  desk.router.asks["clean"] = [delete]
  for text in [pager_erasure, "Proceed"] { desk.link.stalls[:text(text)] = delay.time }
  desk.link.latency = Duration.from_ms(latency)
  if first is some(paste) {
    desk.act(:paste(paste))
    desk.act(:let_enter_go)
  }

  for action in actions + [Action.let_it_rest] { desk.act(action) }
}
