import /demo/fake_router { Framing, Mishap }
import ./bench { Bench }

test "a paste is typed a line at a time" {
  var bench = Bench.new()
  bench.paste(["show version", "", " vlan 10 "])
  expect bench.keys() == "show version\r\r vlan 10 \r"
  expect bench.events == [
    :entered(0),
    :heard(:output("IOS 12.1".bytes)),
    :accepted(0),
    :entered(1),
    :accepted(1),
    :entered(2),
    :accepted(2),
    :finished,
  ]
}

test "a damaged line isn't entered" {
  mishap: Mishap = each(:dropped, :garbled, :doubled, :echo_lost)
  var bench = Bench.new([(each(0..7), mishap)])
  bench.paste(["vlan 10", "exit"])
  expect bench.router.entered.is_empty()
  expect bench.typist.stop?.reason is some(:damaged(_))
}

test "a stray character just after an exact echo holds back Enter" {
  var bench = Bench.new()
  bench.start(["vlan 10"])
  bench.run(until_keys: 7)
  bench.router.buffer.add("0")
  bench.print("0", delay: 40ms)
  bench.run()
  expect not bench.router.entered.has("vlan 100")
}

test "a log message at any key changes nothing that is sent" {
  framing = each(Framing.all)
  mishap: Mishap = each(:log_before(framing), :log_after(framing))
  var bench = Bench.new([(each(0..13), mishap)])
  bench.paste(["vlan 10", "exit"])
  expect bench.keys() == "vlan 10\rexit\r" and bench.has_finished()
  expect bench.events.filter(event => event is :heard(_)).has(:heard(:log(fake_router.log.bytes)))
}

test "log messages may hold the echo up for much longer than its timeout" {
  var bench = Bench.new()
  bench.start(["vlan 10"])
  bench.run(until_keys: 3)
  for piece in "\r\n{fake_router.log}\r\n".repeat(2).bytes.chunks(10) {
    bench.print(piece.utf8_lossy(), delay: 900ms)
  }

  bench.run()
  expect bench.keys() == "vlan 10\r" and bench.has_finished()
}

test "log messages that never pause stop the paste" {
  var bench = Bench.new()
  bench.start(["vlan 10"])
  bench.run(until_keys: 7)
  for _ in 0..600 { bench.print(bench.router.print_log(:own_line), delay: 40ms) }
  bench.run()
  expect bench.keys() == "vlan 10" and bench.typist.stop?.reason == :unsettled
}

test "only a few keys are sent ahead of their echo" {
  var bench = Bench.new()
  bench.latency = 500ms
  bench.start(["description a long way away"])
  started_at = bench.now
  bench.run(until_keys: 2)
  expect bench.now - started_at > 500ms
  bench.run(until_keys: 9)
  expect bench.now - started_at < 1s
  bench.run(until_keys: 10)
  expect bench.now - started_at > 1s
}

// If the first one was only slow, a second could confirm a reload.
test "Enter is never repeated" {
  line = each("reload", "")
  var bench = Bench.new([(line.size, :dropped)])
  bench.paste([line, "exit"])
  expect bench.keys() == "{line}\r"
  expect bench.typist.stop
    == Stop { next: 1, is_unanswered: true, reason: :no_prompt("R1#{line}".bytes) }
}
