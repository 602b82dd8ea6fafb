// The Enter of /type isn't checked, so it must never enter keys that the router was already
// holding.
import /demo/fake_router { log }
import ./desk { Desk }
import ./profile { Profile }
import ./samples { ios }

const refusal = "refused the router may be holding part of a line, so /erase it first"

fn Desk.lose_keys(edit self, count: Size) {
  for key in 0..count { @router.mishaps[@router.keys.size + key] = :dropped }
}

fn Desk.expect_refusal(edit self) {
  expect not @say("/type show clock") and @news.last() == refusal and not @keys().has('\r')
}

fn Desk.erase_and_type(edit self) {
  @router.mishaps.clear()
  @send("/erase")
  @run()
  @send("/type show clock")
  expect @router.entered == ["show clock"]
}

test "/type is refused if an erasure was lost behind a log message" {
  var desk = Desk.new(Profile { ..ios(), can_redraw: each(true, false) })
  desk.paste(["no vlan 7000"])
  desk.run(until_keys: "no vlan 7".size)
  expect desk.say("/pause")
  desk.print("\r\n{log}")
  desk.run()
  desk.lose_keys(9)
  expect desk.say("/abort")
  desk.run_for(1500ms)
  desk.expect_refusal()
  desk.erase_and_type()
}

test "/type is refused while the echo of a /key is on its way" {
  var desk = Desk.new()
  desk.latency = each(200ms, 1300ms)
  desk.send("/key q")
  desk.expect_refusal()
  desk.erase_and_type()
}
