import /demo/fake_router { Mishap }
import ./bench { Bench }
import ./paste { Damage, Reason, Stop }
import ./profile { EraseKey, Profile }
import ./rig { Rig }
import ./samples { drops, ios, plain_router }

test "a paste is typed a line at a time" {
  var bench = Bench.new()
  bench.paste(["show version", "", " vlan 10 "])
  expect bench.keys() == "show version\r\r vlan 10 \r"
  expect bench.events == [
    :entered(0),
    :heard(:output("IOS 12.1".bytes)),
    :accepted(0),
    :entered(1),
    :accepted(1),
    :entered(2),
    :accepted(2),
    :finished,
    :shown("R1#".bytes),
  ]
}

test "a damaged line is erased and retyped more slowly" {
  (mishap, damage) =
    each((Mishap.dropped, Damage.dropped), (:garbled, :garbled), (:doubled, :garbled))
  var bench = Bench.new([(each(0.."vlan 10".size), mishap)], plain_router(each(EraseKey.all)))
  bench.paste(["vlan 10"])
  expect bench.router.entered == ["vlan 10"] and bench.has_finished()
  expect bench.damage() == [damage] and bench.typist.pace.gap == 40ms
}

test "a garbled line is retyped when the echo's timeout is long" {
  var bench = Bench.new([("vla".size, :garbled)], Profile { ..ios(), echo_timeout_ms: 4000 })
  bench.paste(["vlan 10"])
  expect bench.router.entered == ["vlan 10"]
}

test "a key whose echo was lost isn't left in the line" {
  at = each(0.."vlan 10".size)
  var bench = Bench.new([(at, :echo_lost)], plain_router(each(EraseKey.all)))
  bench.paste(["vlan 10"])

  // The erasure's echo is one longer than the line's was, so it runs into the prompt.
  expect bench.typist.stop?.reason == :no_prompt("R1".bytes)
  expect bench.router.entered.is_empty() and bench.router.buffer == ""
}

// The line's last key is dropped, and so are the four after it.
test "an erasure that is dropped is repeated" {
  dropped = drops("vlan 1".size, 5)
  var bench = Bench.new(dropped, plain_router(each(EraseKey.all)))
  bench.paste(["vlan 10"])
  expect bench.router.entered == ["vlan 10"]
}

test "a router that ignores the erase key stops the paste" {
  var bench = Bench.new(drops("vlan 1".size, 99), plain_router())
  bench.paste(["vlan 10"])
  expect bench.typist.stop?.reason == :not_erased("R1#vlan 1".bytes)
  expect not bench.router.keys.has('\r')
}

test "text that was left at the prompt is erased first" {
  var bench = Bench.new(profile: plain_router(each(EraseKey.all)))
  for key in "no#".bytes { bench.link.print(bench.router.press(key, bench.now())) }
  bench.run()
  bench.paste(["shutdown"])
  expect bench.router.entered == ["shutdown"]
}

test "a line that is never echoed is given up on" {
  var bench = Bench.new(drops(0, 99), plain_router())
  bench.paste(["secret"])
  expect bench.keys().replace("\x15", "") == "ssssss"
  expect bench.typist.stop == Stop { next: 0, pending: none, reason: :damaged("R1#".bytes) }
}

test "a hopeless line leaves the pace that earlier lines taught, however often it was resumed" {
  var bench = Bench.new([("vla".size, :dropped)])
  bench.router.ignored_key = '?'
  bench.paste(["vlan 10"])
  learned = copy bench.typist.pace
  bench.paste(["why?", "exit"])
  for _ in 0..each(0..=2) {
    bench.typist.resume(each(none, Size(0)), bench.now())
    expect bench.typist.pace.gap == 250ms
    bench.run(until_keys: bench.router.keys.size + each(9, 999))  // some tries, or all
    if bench.typist.is_pasting() { bench.typist.pause() }
  }

  match each("fix", "fix another", "skip", "abort") {
    "fix" => bench.typist.fix(0, "why?".bytes, bench.now())
    "fix another" => bench.typist.fix(1, "end".bytes, bench.now())
    "skip" => bench.typist.resume(1, bench.now())
    else => bench.typist.abort()
  }

  expect bench.typist.pace == learned and learned.gap == 40ms
}

test "a line isn't retyped at another prompt" {
  is_echoed = each(true, false)
  var bench = Bench.new(if is_echoed { [] } else { [(0, Mishap.dropped)] }, plain_router())
  bench.start(["vlan 10"])
  bench.run(until_keys: if is_echoed { "vlan 10".size } else { 1 })
  bench.router.buffer = ""
  bench.link.print("\r\nR1>")
  bench.run()
  reason: Reason = if is_echoed {
    :may_have_run("vlan 10".bytes)
  } else {
    :prompt_changed("R1>".bytes)
  }

  expect bench.typist.stop?.reason == reason
}

test "a long paste gets through a router that drops fast keys, and few lines are retyped" {
  var bench = Bench.new(profile: plain_router(each(EraseKey.all)))
  bench.router.min_gap = each(5ms, 60ms)
  lines = List.filled_by(200, number => "vlan {number}")
  bench.paste(lines.map(line => line[..]))
  expect bench.router.entered == lines
  expect 1 <= bench.damage().size <= 8
}

test "a stray character just after an exact echo holds back Enter" {
  var bench = Bench.new()
  bench.start(["vlan 10"])
  bench.run(until_keys: "vlan 10".size)
  bench.router.buffer.add("0")
  bench.link.print("0", delay: 40ms)
  bench.run()
  expect bench.router.entered == ["vlan 10"]
}

// The first key's echo is waited for by itself.
test "only a few keys are sent ahead of their echo" {
  var bench = Bench.new()
  bench.link.latency = 500ms
  bench.start(["description a long way away"])
  started_at = bench.now()
  bench.run(until_keys: 2)
  expect bench.now() - started_at > 500ms
  bench.run(until_keys: 1 + screen.max_unechoed_keys)
  expect bench.now() - started_at < 1s
  bench.run(until_keys: 2 + screen.max_unechoed_keys)
  expect bench.now() - started_at > 1s
}

test "a doubled key can't stand in for a last key that is still on its way" {
  var bench = Bench.new([("vlan 1".size, :doubled)], Profile { ..ios(), first_gap_ms: 80 })
  bench.link.latency = 200ms
  bench.paste(["vlan 100"])
  expect bench.router.entered == ["vlan 100"]
}

test "a doubled key can't stand in for a last key, when the line ends in three of that key" {
  var bench = Bench.new([("vlan 1".size, :doubled)], Profile { ..ios(), first_gap_ms: 80 })
  bench.link.latency = 200ms
  bench.paste(["vlan 1000"])
  expect bench.router.entered == ["vlan 1000"]
}
