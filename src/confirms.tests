// A confirm takes any key for its answer, so it must get none that the engineer didn't give.
import /demo/fake_router { proceed }
import ./desk { Desk }

// This router prints a line end after `reload`, and its confirm 2.5 s later.
fn slow_to_confirm() -> Desk {
  var desk = Desk.new()
  desk.router.asks["reload"] = [proceed]
  desk.stalls[proceed] = 2.5s
  desk
}

fn no_prompt(place: Str, row: Str) -> Text {
  "stopped {place}: there's no prompt, and the router shows \"{row}\""
}

test "a paste sends nothing while a line that she typed may yet bring a confirm" {
  var desk = slow_to_confirm()
  desk.latency = each(3ms, 200ms, 1300ms)
  desk.send("/type reload")
  desk.paste(["vlan 20"])
  desk.run()
  expect desk.keys() == "reload\r" and desk.stops() == [no_prompt("before line 1", proceed)]

  desk.send("/key n")
  expect desk.say("/resume")
  desk.run()
  expect desk.router.answers == [(proceed, "n")] and desk.router.entered == ["reload", "vlan 20"]
}

test "nor does one that is resumed past a line that is still running" {
  var desk = slow_to_confirm()
  desk.paste(["reload", "vlan 10"])
  desk.run(until_keys: "reload\r".size)
  desk.run_for(each(0s, 500ms))
  expect desk.say("/pause") and desk.say("/resume 2")
  desk.run()
  expect desk.keys() == "reload\r" and desk.stops().last() == no_prompt("before line 2", proceed)
}

test "/abort erases nothing at a confirm that came after a redial" {
  var desk = slow_to_confirm()
  desk.paste(["reload"])
  desk.run(until_keys: "reload\r".size)
  desk.redial()
  desk.run_for(each(1s, 3s))
  expect desk.say("/abort")
  desk.run()
  expect desk.keys() == "reload\r"
}

test "/resume doesn't ask for the row if a silent redial has hidden a confirm" {
  var desk = slow_to_confirm()
  desk.paste(["reload", "vlan 10"])
  desk.run()
  desk.redial()
  expect desk.say("/resume 2")
  desk.run()
  expect desk.keys() == "reload\r" and desk.stops().last() == no_prompt("before line 2", "")
}

test "/abort doesn't erase her key for one confirm at the next" {
  var desk = Desk.new()
  desk.router.asks["erase flash:"] = ["Erase flash? [confirm]", "Are you sure? [confirm]"]
  desk.paste(["erase flash:", "vlan 10"])
  desk.run()
  desk.send("/key y")
  expect desk.say("/resume")
  desk.run()
  expect desk.stops().size == 2 and desk.say("/abort")
  desk.run()
  expect desk.keys() == "erase flash:\ry"
}
