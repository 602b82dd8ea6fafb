// A log message can hide a part of the row. A redraw shows it again, and without one the line has
// to be erased unseen.
import /demo/fake_router { Framing, Mishap }
import ./bench { Bench }
import ./paste { Damage }
import ./profile { EraseKey, Profile }
import ./rig { Rig }
import ./samples { drops, formats, ios, plain_router, whole_framings }

test "a log message whose line never ends is got past by a redraw" {
  var bench = Bench.new([(each(0.."vlan 10\rexit\r".size), :log_after(:unended))])
  bench.paste(["vlan 10", "exit"])
  expect bench.keys().replace("\x12", "") == "vlan 10\rexit\r" and bench.has_finished()
  expect bench.events.any(event => event is :heard(:log(_)))
}

test "without a redraw, a log message whose line never ends stops the paste, but isn't damage" {
  var bench = Bench.new([(each(0.."vlan 10".size), :log_after(:unended))], plain_router())
  bench.paste(["vlan 10"])
  expect bench.typist.stop?.reason is some(:unreadable(_)) and bench.damage().is_empty()
}

test "a key whose echo ran into the end of a log message isn't called dropped" {
  can_redraw = each(true, false)
  var bench = Bench.new(profile: Profile { ..ios(), can_redraw })
  bench.link.latency = 100ms
  at = each(1.."vlan 1".size)
  bench.router.interruptions = Map.of_pairs([(at, Framing.unended), (at + 1, each(whole_framings))])
  bench.paste(["vlan 10"])
  expect bench.damage().all(damage => damage is :doubtful) and bench.typist.pace.gap <= 20ms
  expect not can_redraw or bench.router.entered == ["vlan 10"]
}

// Any run of the erase keys may be dropped too.
test "without a redraw, a line isn't retyped over keys whose echo a log message swallowed" {
  first = each(0..10)
  dropped = drops("show run".size + first, each(0..=14))
  var bench = Bench.new(dropped, plain_router(each(EraseKey.all)))
  bench.link.latency = 41ms
  bench.router.interruptions =
    Map.of_pairs([("show r".size, Framing.unended), ("show ru".size, :own_line)])
  bench.paste(["show run"])
  expect bench.router.entered.all(line => line == "show run")
  if dropped.is_empty() or (first == 0 and dropped.size <= 3) { expect bench.has_finished() }
}

// The message comes after "up", which it ends like, and the space is dropped. The first erasure is
// of the 4 keys and the others of the 8 that a message can hide, each with 2 to spare.
test "an erasure that can't be seen to be complete is done five times" {
  var bench = Bench.new([(1, :log_after(:after_echo)), (2, :dropped)], plain_router(:backspace))
  bench.paste(["up 1"])
  expect bench.keys() == "up 1{"\x08".repeat(6 + 4 * 10)}up 1\r"
}

test "keys that could all be a log message's aren't taken as erased if the erase key does nothing" {
  erase = each(EraseKey.all)
  profile = Profile { ..plain_router(erase), logs: formats([`{digits}: %{any}`]) }
  var bench = Bench.new([(1, :log_after(:after_echo))], profile)
  bench.router.message = "000123: %SYS-5-CONFIG_I"
  bench.router.ignored_key = erase.byte
  bench.paste(["10"])
  expect bench.router.entered.is_empty() and bench.typist.stop?.reason == :not_erased("R1#10".bytes)
}

test "a line gets six tries though messages end like its keys, and leaves no mark when given up" {
  first_logged = each(0, 5)
  var bench = Bench.new(profile: plain_router(each(EraseKey.all)))
  bench.router.ignored_key = '?'
  bench.start(["up?"])
  for tries in 0..paste.max_tries {
    while not bench.router.buffer.is_empty() { bench.run(until_keys: bench.router.keys.size + 1) }
    while bench.router.buffer != "up" { bench.run(until_keys: bench.router.keys.size + 1) }
    if tries >= first_logged { bench.link.print(bench.router.print_log(:after_echo)) }
  }

  bench.run()
  expect bench.damage()
    == List.filled(5, if first_logged == 0 { Damage.doubtful } else { :dropped })
  expect bench.typist.stop?.reason == :unreadable("R1#up".bytes)
  bench.typist.abort()
  expect bench.typist.pace.gap == 20ms
}

test "without a redraw, a line is retyped though a log message ended like one of its keys" {
  lines: [Str] = [" ip address 10.1.1.100 255.255.255.0", "exit"]
  mishaps: [(Int, Mishap)] = [(" i".size, :log_after(:after_echo)), (" ip address ".size, :dropped)]
  var bench = Bench.new(mishaps, plain_router(each(EraseKey.all)))
  bench.router.message = "*Mar  1 00:07:12.345: {fake_router.log_text}"
  bench.link.latency = 50ms
  for at in 0..500 { bench.link.stalls[:byte(at)] = 1ms }  // This is 9600 baud.
  bench.paste(lines)
  expect bench.router.entered.join("\n") == lines.join("\n") and bench.has_finished()
  expect bench.events.count(event => event is :accepted(_)) == 2
}

test "a doubled key can't hide behind a log message that swallows one of its echoes" {
  at = each(0.."vlan 10".size)
  var bench = Bench.new([(at, :doubled)])
  bench.link.latency = each(3ms, 21ms, 201ms)
  lost = at + each(0, 1)
  bench.router.interruptions =
    Map.of_pairs([(lost, Framing.unended), (lost + 1, each(whole_framings))])
  bench.paste(["vlan 10"])
  expect bench.router.entered == ["vlan 10"]
}

// The "d" is doubled, and the first message follows the echo of "e". A generated test found the key
// and the byte of the other two, which fall in the erasure and after it.
test "a row that may lack a key isn't entered, even if the redraws have been used up" {
  var bench = Bench.new([(2, :doubled), (6, :log_after(:after_echo))])
  bench.link.latency = 151ms
  bench.router.interruptions = Map.of_pairs([(1, Framing.unended), (39, :unended)])
  bench.paste(["end"])
  expect bench.router.entered == ["end"]
}

// The first redraw ends the message's line, and the second shows the row with no message near it.
test "on a slow link, each redraw is waited for" {
  var bench = Bench.new()
  bench.link.latency = 151ms
  bench.router.interruptions[1] = :unended
  bench.paste(["bad"])
  expect bench.keys() == "bad\x12\x12\r"
}

test "a line isn't entered if a log message may have swallowed a key of every redraw" {
  mishaps = List.filled_by(99, key => (key + 1, Mishap.log_after(:after_echo)))
  var bench = Bench.new(mishaps)
  bench.paste(["up"])  // That is also how the message ends.
  expect bench.router.entered.is_empty() and bench.damage().all(damage => damage is :doubtful)
}

// The message at byte 0 calls for the redraw, which the other two cut.
test "a log message may fall at any byte of a redraw" {
  var bench = Bench.new()
  first = each(1..8)
  for (at, framing) in [
    (0, Framing.unended),
    (first, each(Framing.all)),
    (first + 2, Framing.own_line),
  ] {
    bench.router.interruptions[at] = framing
  }

  line = each("vlan", "R1#")
  bench.paste([line])
  expect bench.router.entered == [line] and bench.damage().is_empty()
}

test "an error's words in a redraw that is cut aren't an error" {
  var bench = Bench.new()
  line = "x % Invalid input"
  bench.router.interruptions = Map.of_pairs([
    (line.size - 1, Framing.unended),
    (line.size + 2, :with_redraw),
    (line.size + 3, :own_line),
  ])
  bench.paste([line])
  expect bench.router.entered == [line] and bench.has_finished()
}

// The message at byte 4 calls for a redraw, and the other two enclose its prompt.
test "a redraw whose prompt is swallowed isn't taken for a shorter echo" {
  var bench = Bench.new()
  line = each("R1#show", "R1#R1#")
  bench.router.interruptions =
    Map.of_pairs([(4, Framing.unended), (7, :unended), (10, :after_echo)])
  bench.paste([line])
  expect bench.router.entered == [line] and bench.damage().is_empty()
}

// The message at byte 2 calls for a redraw, and the other two enclose its start.
test "the end of a redraw whose start is swallowed can't stand in for a dropped key" {
  var bench = Bench.new([(1, :dropped)])
  bench.router.interruptions = Map.of_pairs([(2, Framing.unended), (5, :unended), (9, :own_line)])
  bench.paste(["100 a"])
  expect bench.router.entered == ["100 a"]
}

test "a redraw gets past a lost echo, or a message in no declared format" {
  mishap: Mishap = each(:echo_lost, :log_after(:own_line))
  var bench = Bench.new([(each(0.."vlan 10".size), mishap)], Profile { ..ios(), logs: [] })
  bench.paste(["vlan 10"])
  expect bench.router.entered == ["vlan 10"]
}

test "a console that has shown nothing yet is asked for its prompt, but never with Enter" {
  can_redraw = each(true, false)
  var bench = Bench.new(profile: Profile { ..ios(), can_redraw })
  bench.typist.lose_console()
  bench.router.buffer = "no router bgp 1"
  bench.paste(["exit"])
  expect bench.router.entered == if can_redraw { ["exit"] } else { [] }
}
