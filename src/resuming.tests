// A paste that is paused, or whose Enter is lost, neither skips a line nor repeats one.
import ./bench { Bench }
import ./paste { ByHand, Event, Stop }
import ./profile { EraseKey }
import ./rig { Rig }
import ./samples { plain_router }

test "a paste that is paused at any key goes on without losing or repeating a line" {
  var bench = Bench.new([("vl".size, :dropped)], plain_router(each(EraseKey.all)))
  bench.start(["vlan 10", "exit"])
  keys = each(0.."vlan\x15\x15\x15vlan 10\rexit\r".size)
  bench.run(until_keys: keys)
  bench.typist.pause()
  bench.run()
  expect bench.router.keys.size == keys
  bench.resume()
  expect bench.router.entered == ["vlan 10", "exit"] and bench.has_finished()
}

test "a line gets its verdict even if the paste was paused or aborted before the reply came" {
  (line, verdict) = each(("bad", Event.rejected(0)), ("end", :accepted(0)))
  var bench = Bench.new()
  bench.start([line, "exit"])
  bench.run(until_keys: "{line}\r".size)
  if each(true, false) { bench.typist.abort() } else { bench.typist.pause() }
  bench.run()
  expect bench.events.has(verdict) and bench.keys() == "{line}\r"
}

// If the first one was only slow, a second could confirm a reload.
test "Enter is never repeated" {
  line = each("reload", "")
  var bench = Bench.new([(line.size, :dropped)])
  bench.paste([line, "exit"])
  expect bench.keys() == "{line}\r"
  expect bench.typist.stop == Stop { next: 1, pending: 0, reason: :no_prompt("R1#{line}".bytes) }
}

test "a log message isn't taken for the reply to a blank line" {
  line = each("", " ")
  var bench = Bench.new([(line.size, :dropped)])
  bench.start([line, "exit"])
  bench.run(until_keys: line.size + 1)
  bench.link.print(
    each("\r", bench.router.print_log(:after_echo), bench.router.print_log(:own_line))
  )
  bench.run()
  expect bench.keys() == "{line}\r" and not bench.events.has(:accepted(0))
}

test "a line whose Enter was lost isn't passed over, and is retyped if the engineer asks" {
  var bench = Bench.new([("vlan 10".size, :dropped)])
  bench.paste(["vlan 10", "exit"])
  bench.resume()
  expect bench.keys() == "vlan 10\r"
  bench.resume(0)
  expect bench.router.entered == ["vlan 10", "exit"]
}

test "a line whose Enter was lost isn't passed over after a redial, a /key or an /erase" {
  var bench = Bench.new([("interface Serial1".size, :dropped)])
  bench.paste(["interface Serial1", "shutdown"])
  match each(none, ByHand.erase, ByHand.key('y')) {
    some(keys) => bench.type_by_hand(keys)
    none => bench.typist.lose_console()
  }

  expect bench.typist.resume(none, bench.now()) fails :line_in_doubt
  bench.type_by_hand(:erase)
  bench.resume(0)
  expect bench.router.entered == ["interface Serial1", "shutdown"]
}
