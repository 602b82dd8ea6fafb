// A key that is garbled into Enter has the router run part of a line, and the engineer must be
// told.
import /demo/fake_router { log }
import ./desk { Desk }
import ./profile { Profile }
import ./samples { ios }

const opening_keys = "banner motd ^\r".size

// This router reads that key as Enter.
fn cutting_at(key: Int) -> Desk {
  var desk = Desk.new(Profile { ..ios(), can_redraw: each(true, false) })
  desk.router.misread[key] = '\r'
  desk.latency = each(3ms, 200ms)
  desk
}

fn may_have_run(line: Int, keys: Str) -> Text {
  "stopped before line {line}: the router may have run \"{keys}\""
}

test "if the router runs half a line, the paste stops, and /resume types that line afresh" {
  var desk = cutting_at("no vlan 1".size)
  desk.paste(["no vlan 1-5", "vlan 20"])
  desk.run()
  stop = may_have_run(1, "no vlan 1")
  expect desk.router.entered == ["no vlan 1"] and desk.stops() == [stop]
  expect desk.account()[..3]
    == [stop, "line 1 not entered: no vlan 1-5", "line 2 not entered: vlan 20"]

  expect desk.say("/resume")
  desk.run()
  expect desk.router.entered == ["no vlan 1", "no vlan 1-5", "vlan 20"]
  expect desk.account()[..3] == [stop, "line 1 ok: no vlan 1-5", "line 2 ok: vlan 20"]
}

test "a prompt that is shown again with its keys doesn't stop it" {
  var desk = Desk.new()
  desk.paste(["no vlan 1-5", "vlan 20"])
  desk.run(until_keys: "no vlan 1".size)
  desk.stalls[each(log, "R1#", "no vlan 1")] = each(0s, 900ms)
  desk.print("\r\n{log}\r\nR1#no vlan 1")
  desk.run()
  expect desk.router.entered == ["no vlan 1-5", "vlan 20"] and desk.stops().is_empty()
}

test "a bare line end in a banner's line stops it too" {
  kept = each("Keep", "")
  var desk = cutting_at(opening_keys + kept.size)
  desk.paste(["banner motd ^", "Keep-out", "^"])
  desk.run()
  expect desk.stops() == [may_have_run(2, kept)] and desk.keys().count("\r") == 1

  expect desk.say("/resume")
  desk.run()
  expect desk.router.entered == ["banner motd ^", kept, "Keep-out", "^"]
}
