// A key that is garbled into Enter has the router run part of a line, and the engineer must be
// told.
import /demo/fake_router { Framing, Mishap, bits, log, proceed }
import ./desk { Desk }
import ./profile { Profile }
import ./rig { Rig }
import ./samples { ios, opening_keys }
import ./setup { Setup }

// This router reads that key as Enter.
fn cutting_at(key: Int) -> Desk {
  var desk = Desk.new(Profile { ..ios(), can_redraw: each(true, false) })
  desk.router.misread[key] = '\r'
  desk.link.latency = each(3ms, 200ms)
  desk
}

fn may_have_run(line: Int, keys: Str) -> Text {
  "stopped before line {line}: the router may have run \"{keys}\""
}

test "if the router runs half a line, the paste stops, and /resume types that line afresh" {
  var desk = cutting_at("no vlan 1".size)
  desk.paste(["no vlan 1-5", "vlan 20"])
  desk.run()
  stop = may_have_run(1, "no vlan 1")
  expect desk.router.entered == ["no vlan 1"] and desk.stops() == [stop]
  expect desk.account()[..3]
    == [stop, "line 1 not entered: no vlan 1-5", "line 2 not entered: vlan 20"]

  expect desk.say("/resume")
  desk.run()
  expect desk.router.entered == ["no vlan 1", "no vlan 1-5", "vlan 20"]
  expect desk.account()[..3] == [stop, "line 1 ok: no vlan 1-5", "line 2 ok: vlan 20"]
}

test "a prompt that is shown again with its keys isn't taken for half a line" {
  var desk = Desk.new()
  desk.paste(["no vlan 1-5", "vlan 20"])
  desk.run(until_keys: "no vlan 1".size)
  desk.link.stalls[:text(each(log, "R1#", "no vlan 1"))] = each(0s, 900ms)
  desk.link.print("\r\n{log}\r\nR1#no vlan 1")
  desk.run()
  expect desk.router.entered == ["no vlan 1-5", "vlan 20"] and desk.stops().is_empty()
}

test "a bare line end in a banner's line stops the paste" {
  kept = each("Keep", "")
  var desk = cutting_at(opening_keys + kept.size)
  desk.paste(["banner motd ^", "Keep-out", "^"])
  desk.run()
  expect desk.stops() == [may_have_run(2, kept)] and desk.keys().count("\r") == 1

  expect desk.say("/resume")
  desk.run()
  expect desk.router.entered == ["banner motd ^", kept, "Keep-out", "^"]
}

test "a bare line end at a prompt stops the paste, and a slow confirm that follows gets no redraw" {
  var desk = cutting_at("reload".size)
  desk.link.latency = 3ms
  desk.router.asks["reload"] = [proceed]
  desk.link.stalls[:text(proceed)] = each(2.5s, 10s)
  desk.paste(["reload in 10"])
  desk.run_for(6s)
  expect desk.stops() == [may_have_run(1, "reload")] and desk.say(each("/resume", "/abort"))
  desk.run()
  expect desk.keys() == "reload "
}

test "half a line is seen though it brings a log message and then another prompt" {
  var desk = Desk.new(Profile { ..ios(), can_redraw: each(true, false) })
  desk.router.ignored_key = '-'
  desk.paste(["interface 1-"])
  desk.run(until_keys: "interface 1-".size)
  (desk.router.buffer, desk.router.prompt, desk.router.ignored_key) = ("", "R1(if)#", none)
  desk.link.print("\r\n{log}\r\nR1(if)#")
  desk.run()
  expect desk.stops() == [may_have_run(1, "interface 1")] and desk.say("/resume")
  desk.run()
  expect desk.router.entered == ["interface 1-"]
}

test "if half a line brings an error, she's told both, and the error stays the reason" {
  var desk = cutting_at("bad".size)
  desk.paste(["bad-1"])
  desk.run()
  error = "stopped before line 1: the router said \"{fake_router.error}\""
  expect desk.stops() == [error, may_have_run(1, "bad")] and desk.station.status().ends_with(error)
}

test "half an answer isn't retyped when its question is asked again" {
  var desk = cutting_at("x\r20".size)
  desk.router.asks["x"] = [bits, bits]
  desk.paste(["x", "/when bits => 2048"])
  desk.run()
  expect desk.stops() == ["stopped at line 1: the router may have run \"20\""]
    and desk.say("/resume")
  desk.run()
  expect desk.router.answers == [(bits, "20"), (bits, "2048")]
}

test "a new prompt isn't taken for half a line once the relay has erased the keys" {
  var desk = Desk.new()
  desk.router.mishaps["vla".size] = :dropped
  desk.paste(["vlan 10"])
  desk.run(until_keys: "vlan 1\x15".size)
  desk.link.on_its_way.clear()
  desk.run()
  expect desk.stops().is_empty() and desk.router.entered == ["vlan 10"]
}

test "a row that a garbled key has erased isn't taken for half a line" {
  var desk = Desk.new()
  desk.router.mishaps["vl".size] = :log_after(each(Framing.own_line, :with_redraw))
  desk.router.misread["vlan".size] = each(0x15, 0x08)
  desk.paste(["vlan 10"])
  desk.run()
  expect desk.stops().is_empty() and desk.router.entered == ["vlan 10"]
}

// The second and third Ctrl-V are dropped.
test "the row after help isn't taken for half a line, though it looks like the keys on their way" {
  var desk = Desk.new()
  desk.router.mishaps = Map.of_pairs([(2, Mishap.dropped), (4, :dropped)])
  desk.link.stalls[:text("\r\n{fake_router.help}")] = 51ms
  desk.paste(["???"])
  desk.run()
  expect desk.stops().is_empty() and desk.router.entered == ["???"]
}

test "in a banner, the line end before an unended log message isn't taken for half a line" {
  var desk = Desk.new(Profile { ..ios(), can_redraw: false })
  desk.router.message = "000123: {log}"
  desk.router.mishaps[opening_keys + 3] = :echo_lost
  desk.router.mishaps[opening_keys + 5] = :log_before(:unended)
  desk.link.latency = 18ms
  desk.paste(["banner motd ^", "x 10 more", "^"])
  desk.run()
  expect desk.stops().size == 1 and desk.warnings().is_empty()
}

// Some of these do something by themselves, and the keys after a cut may look like those before.
table Word | text: Str {
  one      | "1"
  dash     | "-"
  vlan     | "no vlan 1"
  help     | "?"
  output   | "write"
  mode     | "configure"
  listing  | "show run"
  question | "reload in 10"
  bad      | "bad"
}

type Words = List<Word> where 1 <= it.size <= 4
type KeyNumber = Int where 0 <= it < 30
type Mishaps = List<(KeyNumber, Mishap)> where it.size <= 4
type CutIn = pause | resume | abort | redial

fn Desk.warnings(self) -> List<Text> { @account().filter(line => line.contains("may have run")) }

test "whichever key is read as Enter, the account quotes what ran, and no more is entered" (
  before: Words,
  after: Words,
  is_in_banner: Bool,
  logged: (KeyNumber, Framing)?,
  cut_in: CutIn?,
  setup: Setup,
) {
  (ran, rest) = (before.map(word => word.text).join(""), after.map(word => word.text).join(""))
  opening: List<Str> = if is_in_banner { ["banner motd ^"] } else { [] }
  first_key = if is_in_banner { opening_keys } else { 0 }
  cut = first_key + ran.size + if is_in_banner { 0 } else { ran.count("?") }
  var desk = setup.desk()
  desk.paste(opening + ["{ran}{rest}"[..], "^"])

  // In a banner, a line end just before a message is the same bytes as that message's own.
  if logged is some((key, framing)) and framing is :own_line | :with_redraw and not is_in_banner {
    desk.router.mishaps[min(key, cut)] = :log_after(framing)
  }

  desk.run(until_keys: cut)
  desk.router.misread[cut] = '\r'
  desk.run(until_keys: cut + 1)
  expect desk.router.entered.last() == ran
  if cut_in is some(order) {
    desk.run_for(desk.link.latency + 1ms)
    match order {
      :pause => _ = desk.say("/pause")
      :resume => _ = desk.say("/pause") and desk.say("/resume")
      :abort => _ = desk.say("/abort")
      :redial => desk.redial()
    }
  }

  desk.run()
  expect desk.warnings() == [may_have_run(opening.size + 1, ran)]
  expect desk.keys().count("\r") == opening.size
}

test "no log message or damage but a stray Enter is taken for half a line" (
  words: Words,
  is_in_banner: Bool,
  mishaps: Mishaps,
  setup: Setup,
) {
  var desk = setup.desk()
  for (key, mishap) in mishaps {
    desk.router.mishaps[key + if is_in_banner { opening_keys } else { 0 }] = mishap
  }

  line = "x{words.map(word => word.text).join("")}"
  desk.paste(if is_in_banner { ["banner motd ^", line, "^"][..] } else { [line[..]][..] })
  desk.run()
  expect desk.warnings().is_empty()
}
