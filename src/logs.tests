// Log messages that fall in an echo, a prompt or a command's output, or that look like keys.
import /demo/fake_router { Framing, Mishap }
import ./bench { Bench, Chatter }
import ./paste { Damage }
import ./profile { Profile }
import ./rig { Rig }
import ./samples { formats, ios, plain_router, whole_framings }

test "a log message at any key changes nothing that is sent" {
  framing = each(whole_framings)
  mishap: Mishap = each(:log_before(framing), :log_after(framing))
  var bench = Bench.new([(each(0.."vlan 10\rexit\r".size), mishap)])
  bench.paste(["vlan 10", "exit"])
  expect bench.keys() == "vlan 10\rexit\r" and bench.has_finished()
  expect bench.events.filter(event => event is :heard(_)).has(:heard(:log(fake_router.log.bytes)))
}

test "a log message with no mark before its date takes no letters from the echo" {
  profile = Profile { ..ios(), can_redraw: each(true, false) }
  var bench = Bench.new([("vla".size, :log_before(:after_echo))], profile)
  bench.router.message = "Mar  1 10:00:01.123: {fake_router.log_text}"
  bench.paste(["vlan 10"])
  expect bench.keys() == "vlan 10\r" and bench.typist.pace.gap <= 20ms
  expect bench.events.has(:heard(:log(bench.router.message.bytes)))
}

test "a prompt that a log message cut in two is still known when the row is shown again" {
  is_dropping = each(false, true)
  var bench = Bench.new(if is_dropping { [("configure\rvlan".size, Mishap.dropped)] } else { [] })
  prompt_start = "configure\r\n".size
  bench.router.interruptions[prompt_start + each(0..="R1(config)#".size)] = each(whole_framings)
  bench.router.interruptions[prompt_start + "R1(config)#".size + each(1.."vlan 10".size)] =
    :with_redraw
  bench.paste(["configure", "vlan 10", "exit"])
  expect bench.router.entered == ["configure", "vlan 10", "exit"] and bench.has_finished()
  expect bench.damage() == if is_dropping { [Damage.dropped] } else { [] }
}

test "a prompt that was cut in two is known again, though another message follows it" {
  enter = "configure".size
  mishaps: [(Int, Mishap)] = [
    (enter, :log_after(:after_echo)),
    (enter + 1, :log_after(:with_redraw)),
  ]
  var bench = Bench.new(mishaps, plain_router())
  bench.router.interruptions["configure\r\nR".size] = each(whole_framings)
  if each(false, true) {
    bench.router.interruptions["configure\r\nR1(config)".size] = :after_echo
  }

  bench.paste(["configure", "exit"])
  expect bench.keys() == "configure\rexit\r"
}

test "a line at a prompt that was cut in two isn't an error when it's shown again after Enter" {
  var bench = Bench.new([("configure\r% Invalid input".size, :log_before(:with_redraw))])
  bench.router.interruptions["configure\r\nR".size] = :own_line
  bench.paste(["configure", "% Invalid input"])
  expect bench.has_finished()
}

test "blank lines get through, though each of their prompts is cut in two" {
  var bench = Bench.new([(1, :log_before(:with_redraw))], plain_router())
  for at in ["\r\nR".size, "\r\nR1#\r\n".size, "\r\nR1#\r\nR1".size] {
    bench.router.interruptions[at] = :after_echo
  }

  bench.paste(["", ""])
  expect bench.has_finished()
}

test "a prompt that was cut in two at one line is read whole at the next" {
  enter = "configure\rwrite".size
  mishaps: [(Int, Mishap)] = [(enter, :log_after(:own_line)), (enter + 1, :log_after(:with_redraw))]
  var bench = Bench.new(mishaps, plain_router())
  bench.router.interruptions["configure\r\nR".size] = :after_echo
  bench.chatter = Chatter { framing: :own_line, interval: 130ms, next_at: bench.now() }
  bench.paste(["configure", "write", "exit"])
  expect bench.keys() == "configure\rwrite\rexit\r"
}

test "a prompt or a pager that is cut in two is known, though a message came just before it" {
  (line, output, row) =
    each(("show version", "IOS 12.1", "R1#"), ("show run", "hostname R1", fake_router.pager))
  start = "{line}\r\n{output}\r\n".size
  var bench = Bench.new(profile: plain_router())
  bench.router.interruptions[start] = each(whole_framings)
  bench.router.interruptions[start + each(1..row.size)] = each(whole_framings)
  bench.paste([line, "exit"])
  expect bench.router.entered == [line, "exit"] and bench.has_finished()
}

test "a prompt that lost a byte to a log message doesn't make the echo garbled" {
  var bench = Bench.new(profile: plain_router())
  at = "\r\nR".size
  bench.router.interruptions =
    Map.of_pairs([(at, Framing.unended), (at + 1, :after_echo), (at + 2, :with_redraw)])
  bench.paste(["", "exit"])
  expect bench.damage() == [:doubtful] and bench.router.entered == [""]
}

test "a prompt that only ends like the one that a line was begun at is another prompt" {
  var bench = Bench.new([(each(0.."vlan 1".size), :log_after(:own_line))], plain_router())
  bench.start(["vlan 10"])
  bench.run(until_keys: "vlan 10".size)
  bench.router.prompt = "standby-R1#"
  bench.link.print(bench.router.print_log(:with_redraw))
  bench.run()
  expect bench.router.entered.is_empty()
}

test "log messages may hold the echo up for much longer than its timeout" {
  var bench = Bench.new(profile: plain_router())
  bench.start(["vlan 10"])
  bench.run(until_keys: "vla".size)
  for piece in "\r\n{fake_router.log}\r\n".repeat(2).bytes.chunks(10) {
    bench.link.print(piece.utf8_lossy(), delay: 900ms)
  }

  bench.run()
  expect bench.keys() == "vlan 10\r" and bench.has_finished()
}

// They go on for 24 s, which is past the prompt's timeout.
test "log messages that never pause stop the paste" {
  var bench = Bench.new()
  bench.start(["vlan 10"])
  bench.run(until_keys: "vlan 10".size)
  for _ in 0..600 {
    bench.link.print(bench.router.print_log(:own_line), delay: 40ms)
  }

  bench.run()
  expect bench.keys() == "vlan 10" and bench.typist.stop?.reason is some(:unreadable(_))
}

test "a damaged line is retyped even if log messages never leave a long silence" {
  (key, mishap, damage) = each<(Int, Mishap, Damage)>(
    ("vl".size, Mishap.dropped, Damage.dropped),
    ("vl".size, :garbled, :garbled),
    ("vlan 1".size, :dropped, :doubtful),  // The last key may only have been held up.
  )
  var bench = Bench.new([(key, mishap)], plain_router())
  bench.chatter = Chatter { framing: each(whole_framings), interval: 300ms, next_at: bench.now() }
  bench.paste(["vlan 10"])
  expect bench.router.entered == ["vlan 10"] and bench.damage() == [damage]
}

test "all of a command's output is passed on once, at whichever of its bytes log messages fall" {
  var bench = Bench.new()
  start = "show version\r\n".size
  size = "IOS 12.1".size
  first = each(0..=size)
  bench.router.interruptions[start + first] = each(Framing.after_echo, :own_line)
  bench.router.interruptions[start + each(first..=size)] = each(Framing.after_echo, :own_line)
  bench.paste(["show version"])
  pieces =
    bench.events.filter_map(event => if event is :heard(:output(text)) { text } else { none })
  expect pieces.flat_map(piece => piece) == "IOS 12.1".bytes
}

test "a log message can't stand in for a dropped key" {
  can_redraw = each(true, false)
  var bench = Bench.new([("vlan 1".size, :dropped)], Profile {
    ..ios(),
    logs: formats([`{digits}: %{any}`]),
    can_redraw,
  })

  bench.start(["vlan 10"])
  bench.run(until_keys: "vlan 10".size)
  bench.link.print("000123: %SYS-5-CONFIG_I\r\n")
  bench.run()
  expect bench.router.entered == ["vlan 10"]
  expect bench.damage() == [if can_redraw { :dropped } else { :doubtful }]
}

test "a log message that begins like the next key isn't blamed on the router" {
  logs = formats([`{digits}: %{word}-{digits}-{word}: {any}`])
  var bench = Bench.new([("vlan 1".size, :log_before(:after_echo))], Profile { ..ios(), logs })
  bench.router.message = "000123: {fake_router.log_text}"
  bench.paste(["vlan 10"])
  expect bench.router.entered == ["vlan 10"]
  expect bench.damage().is_empty() and bench.typist.pace.gap <= 20ms
}

test "a log message that begins like a dropped key doesn't pass for its echo" {
  logs = formats([`{digits}: %{word}-{digits}-{word}: {any}`])
  var bench = Bench.new([("vlan 1".size, :dropped)], Profile { ..ios(), logs })
  bench.start(["vlan 10"])
  bench.run(until_keys: "vlan 10".size)
  bench.link.print("000123: {fake_router.log_text}\r\n")
  bench.run()
  expect bench.router.entered == ["vlan 10"] and bench.keys().count("\r") == 1
}

// The message at byte 0 calls for a redraw, and the last one follows that redraw's prompt.
test "a redraw isn't called garbled if a log message could begin with its prompt" {
  var bench = Bench.new(profile: Profile { ..ios(), logs: formats([`{any}%UP`]) })
  bench.router.message = "0 a%UP"
  bench.router.interruptions =
    Map.of_pairs([(0, Framing.unended), (1, :with_redraw), (5, :after_echo)])
  bench.paste(["1"])
  expect bench.router.entered == ["1"] and bench.damage().is_empty()
}

test "a line that log messages keep in doubt is given up on, but not as damaged" {
  var bench = Bench.new(profile: Profile { ..plain_router(), logs: formats([`{digits}: %{any}`]) })
  bench.start(["vlan 10"])
  for _ in 0..paste.max_tries {
    while not bench.router.buffer.is_empty() { bench.run(until_keys: bench.router.keys.size + 1) }
    while bench.router.buffer != "vlan 10" { bench.run(until_keys: bench.router.keys.size + 1) }
    bench.link.print("123: %SYS-5-CONFIG_I\r\n")
  }

  bench.run()
  expect bench.damage() == List.filled(5, Damage.doubtful)
  expect bench.typist.stop?.reason is some(:unreadable(_))
}
