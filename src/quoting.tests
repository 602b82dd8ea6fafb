// A typist at a router that takes "?" as a call for help, unless Ctrl-V comes just before it.
import /demo/fake_router
import ./bench { Bench }
import ./profile { Profile }
import ./samples { ios }

fn Bench.has_had_help(self) -> Bool { @events.has(:heard(:output(fake_router.help.bytes))) }

test "a question mark that isn't quoted gets help on every try, and its line is never entered" {
  var bench = Bench.new(profile: Profile { ..ios(), quoted: "" })
  bench.paste([each("why?", "a?b")])
  expect bench.has_had_help() and bench.typist.stop?.reason is some(:damaged(_))
  expect bench.router.entered.is_empty()
}
