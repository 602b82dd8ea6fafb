// Output that comes late mustn't let a wrong line be entered.
import ./desk { Desk }
import ./profile { Profile }
import ./samples { ios }

test "a line isn't entered on the echo of an earlier try" {
  can_redraw = each(true, false)
  var desk = Desk.new(Profile { ..ios(), can_redraw })
  if each(true, false) {
    desk.latency = 1.3s
  } else {
    (desk.busy_until, desk.key_time) = (desk.now + 1.3s, 100ms)
  }

  erasure = if can_redraw { "\x15\x15\x15\x12" } else { "\x15\x15\x15" }
  desk.router.misread[1 + erasure.size] = 'x'
  desk.paste(["!"])
  desk.run()
  expect desk.keys().starts_with("!{erasure}!")
  expect desk.router.entered == ["!"] and desk.account()[0].starts_with("line 1 ok")
}
