// An error stops the paste, however it comes, and nothing more is sent without the engineer's say.
import /demo/fake_router { Framing, Mishap }
import ./bench { Bench }
import ./paste { Stop }
import ./profile { Profile }
import ./rig { Rig }
import ./samples { error_reason, ios, plain_router, whole_framings }

test "an error stops the paste at its line" {
  framing = each(whole_framings)
  mishap: Mishap = each(:log_before(framing), :log_after(framing))
  var bench = Bench.new([(each(0.."exit\rbad\r".size), mishap)])
  bench.paste(["exit", "bad", "reload"])
  expect bench.keys() == "exit\rbad\r"
  expect bench.typist.stop == Stop { next: 2, pending: 1, reason: error_reason() }
  expect bench.events.has(:rejected(1))
  expect not bench.events.has(:accepted(1))
}

// The reply to "bad" has its error from this byte on.
const error_start = "bad\r\n   ^\r\n".size

test "an error stops the paste, at whichever of its bytes a log message falls" {
  var bench = Bench.new(profile: Profile { ..ios(), can_redraw: each(true, false) })
  at = each("bad".size..error_start + "{fake_router.error}\r\n\r\n".size)
  bench.router.interruptions[at] = each(Framing.all)
  bench.paste(["bad", "reload"])
  expect bench.keys() == "bad\r" and bench.events.has(:rejected(0))
}

test "an error is recognized if two log messages cut up the words that mark it" {
  var bench = Bench.new()
  mark = "% Invalid ".size
  first = each(0..mark)
  bench.router.interruptions[error_start + first] = each(Framing.all)
  bench.router.interruptions[error_start + each(first + 1..=mark)] = each(Framing.all)
  bench.paste(["bad", "reload"])
  expect bench.keys() == "bad\r" and bench.events.has(:rejected(0))
}

test "no key follows an error that comes late, even while a line is being typed or erased" {
  var bench = Bench.new([("exit\rvla".size, :dropped)], plain_router(:backspace))
  bench.start(["exit", "vlan 10"])
  keys = each(1..=25)  // This is every key of the paste.
  bench.run(until_keys: keys)
  bench.link.print("{each("", "\r\n")}{fake_router.error}{each("\r\n", "\r\nR1#", "")}")
  bench.run()
  expect bench.router.keys.size == keys
  expect bench.typist.stop?.reason == error_reason()
}

test "after an error, the engineer chooses where the paste goes on" {
  var bench = Bench.new()
  bench.paste(["bad", "vlan 10", "exit"])
  expect bench.start(["vlan 20"]) fails :paste_is_stopped
  expect bench.typist.resume(4, bench.now()) fails :no_such_line
  (from, entered): (Size?, List<Text>) = each(
    (none, ["bad", "vlan 10", "exit"]),
    (0, ["bad", "bad"]),
    (2, ["bad", "exit"]),
    (3, ["bad"]),
  )
  bench.resume(from)
  expect bench.router.entered == entered
}

test "an error that comes during a pause becomes the reason for the stop" {
  var bench = Bench.new()
  bench.start(["bad", "exit"])
  bench.run(until_keys: "bad\r".size)
  bench.typist.pause()
  bench.run()
  expect bench.typist.stop == Stop { next: 1, pending: 0, reason: error_reason() }
}
