// A banner's lines have no prompt, so there's less on the row to check them by.
import /demo/fake_router { Framing, Mishap }
import ./bench { Bench }
import ./profile { EraseKey, Profile }
import ./rig { Rig }
import ./samples {
  drops, error_reason, formats, ios, opening_keys, opening_output, plain_router, whole_framings,
}

test "a banner's lines have no prompt, and are checked like any others" {
  lines: [Str] = ["banner motd ^", "Keep out", "", "####", "% Invalid input", "^", "exit"]
  mishap: Mishap = each(:dropped, :log_before(:own_line), :log_before(:after_echo))
  var bench = Bench.new([(opening_keys + each(0.."Keep out".size), mishap)], Profile {
    ..ios(),
    can_redraw: each(true, false),
  })

  bench.paste(lines)
  expect bench.router.entered.join("\n") == lines.join("\n") and bench.has_finished()
}

test "in a banner, a redraw after a log message isn't garbling" {
  // After just one key, the redraw is the same as that key doubled, so the line is retyped.
  (typed, keys) = each((1, "R1\x15\x15\x15R1#x"), (2, "R1#x"))
  key = opening_keys + typed
  mishaps: [(Int, Mishap)] = [(key, :log_before(:with_redraw)), (key + 1, :log_before(:own_line))]
  var bench = Bench.new(mishaps, plain_router())
  bench.paste(["banner motd ^", "R1#x", "^"])
  expect bench.keys() == "banner motd ^\r{keys}\r^\r" and bench.has_finished()
  expect bench.damage().all(damage => damage is :doubtful)
}

test "in a banner, a redraw can't stand in for a dropped key" {
  can_redraw = each(true, false)
  var bench = Bench.new([(opening_keys + 1, :dropped)], Profile { ..ios(), can_redraw })
  bench.start(["banner motd ^", "##"])
  bench.run(until_keys: opening_keys + "##".size)
  bench.link.print(bench.router.print_log(:with_redraw))
  bench.run()
  expect bench.router.entered[1..] == if can_redraw { ["##"] } else { [] }
}

test "in a banner, a doubled key after a log message doesn't pass for a redraw" {
  profile = Profile { ..ios(), can_redraw: each(true, false) }
  var bench =
    Bench.new([(opening_keys, :log_after(:own_line)), (opening_keys + 1, :doubled)], profile)
  bench.paste(["banner motd ^", "** Keep out", "^"])
  expect bench.router.entered == ["banner motd ^", "** Keep out", "^"]
}

test "in a banner, a doubled first key can't hide in a log message that another one follows" {
  var bench = Bench.new([(opening_keys, :doubled)])
  bench.router.interruptions =
    Map.of_pairs([(opening_output, Framing.unended), (opening_output + 1, :own_line)])
  bench.paste(["banner motd ^", "x", "^"])
  expect bench.router.entered == ["banner motd ^", "x", "^"]
}

test "in a banner, a log message's first byte can't pass for a redraw without a doubled key" {
  var bench =
    Bench.new([(opening_keys, :doubled)], Profile { ..ios(), can_redraw: each(true, false) })
  bench.start(["banner motd ^", "*", "^"])
  bench.run(until_keys: opening_keys + 1)
  bench.link.print(bench.router.print_log(:own_line))
  bench.run()
  expect not bench.router.entered.has("**")
}

test "in a banner, a sequence number can't swallow a doubled key, with or without a redraw before it" {
  var bench = Bench.new([(opening_keys, :doubled)], plain_router())
  bench.router.message = "000123: {fake_router.log_text}"
  bench.router.interruptions =
    Map.of_pairs([(opening_output + 1, each(whole_framings)), (opening_output + 2, :after_echo)])
  key = each("0", "1")
  bench.paste(["banner motd ^", "{key}x", "^"])
  expect not bench.router.entered.has("{key}{key}x")
}

test "in a banner, a byte that a stamp lent to the row can't make a doubled key look like a redraw" {
  var bench = Bench.new([(opening_keys, :doubled)], plain_router())
  bench.router.interruptions[opening_output + 1] = :after_echo
  bench.link.stalls[:byte(opening_output + 1)] = 30ms
  bench.paste(["banner motd ^", "p*x", "^"])
  expect not bench.router.entered.has("pp*x")
}

// The first message follows the echo of two keys, and calls for a redraw. The second cuts that
// after its "0".
test "in a banner, a stamp that cuts a redraw can't stand in for a dropped key" {
  var bench = Bench.new([(opening_keys + 1, :dropped)], Profile { ..ios(), first_gap_ms: 1 })
  bench.router.interruptions =
    Map.of_pairs([(opening_output + 2, Framing.unended), (opening_output + 6, :after_echo)])
  bench.paste(["banner motd ^", "0**x", "^"])
  expect not bench.router.entered.has("0*x")
}

test "a paste that is paused in a banner's line goes on" {
  line = each("Keep out", "#####")
  var bench = Bench.new()
  bench.start(["banner motd ^", line, "^"])
  bench.run(until_keys: opening_keys + 2)
  bench.typist.pause()
  bench.run()
  bench.resume()
  expect bench.router.entered == ["banner motd ^", line, "^"]
}

test "a banner's line that is garbled is retyped" {
  var bench = Bench.new([(opening_keys + "Ke".size, :garbled)])
  bench.paste(["banner motd ^", "Keep out", "^"])
  expect bench.router.entered == ["banner motd ^", "Keep out", "^"] and bench.damage() == [:garbled]
}

// One key of the line is dropped, and then the first five of its erasure.
test "what an erasure leaves of a banner's line isn't taken for a prompt" {
  dropped = drops(opening_keys + "##".size, 1) + drops(opening_keys + "####x".size, 5)
  var bench = Bench.new(dropped, plain_router(:backspace))
  bench.paste(["banner motd ^", "####x", "^"])
  if bench.typist.stop is not none { bench.typist.resume(none, bench.now()) }
  bench.run()
  expect bench.router.entered == ["banner motd ^", "####x", "^"]
}

test "a banner's line whose Enter was lost isn't taken for a prompt" {
  var bench = Bench.new([(opening_keys + "##".size, :dropped)])
  bench.start(["banner motd ^", "##", "x", "^"])
  bench.run(until_keys: opening_keys + "##\r".size)
  bench.link.print(bench.router.print_log(:with_redraw))
  bench.run()
  expect bench.router.entered == ["banner motd ^"] and not bench.events.has(:accepted(1))
}

test "a banner's line isn't retyped after an erasure that couldn't be seen" {
  typed = opening_keys + "Kee".size
  var bench = Bench.new(drops(typed, "\x15\x15\x15".size), plain_router())
  bench.start(["banner motd ^", "Keep out", "^"])
  bench.run(until_keys: typed)
  bench.link.print("\r\n{each("Message from bo", fake_router.error)}\r\n")
  bench.typist.pause()
  bench.run()
  bench.resume()
  expect bench.router.entered == ["banner motd ^"]
  bench.type_by_hand(:erase)
  bench.resume()
  expect bench.router.entered == ["banner motd ^"]

  // She ends the banner, and starts it again.
  bench.type_by_hand(:erase)
  bench.type_by_hand(:line("^".bytes))
  bench.resume(0)
  expect bench.router.entered == ["banner motd ^", "^", "banner motd ^", "Keep out", "^"]
}

test "a banner's line isn't retyped after a log message has been taken to begin with its keys" {
  line = "%SYS-5-CONFIG_I: xyz"
  key = opening_keys + "%SYS-5-CONFIG_I: x".size
  mishaps: [(Int, Mishap)] = [
    (key, :doubled),
    (key + 1, :log_before(:after_echo)),
    (key + 2, :dropped),
    (key + 3, :dropped),
  ]
  var bench = Bench.new(mishaps, Profile { ..plain_router(:backspace), first_gap_ms: 1 })
  bench.link.latency = 2ms
  bench.paste(["banner motd ^", line, "^"])
  if bench.typist.stop is not none { bench.typist.resume(none, bench.now()) }
  bench.run()
  expect bench.router.entered == ["banner motd ^"]
}

// The message's line break could be the reply to Enter, or come before the message in its place.
test "after a log message between a banner's lines, the engineer can always take the paste on" {
  can_redraw = each(true, false)
  var bench = Bench.new([(opening_keys + "Keep out".size, :log_after(:after_echo))], Profile {
    ..ios(),
    can_redraw,
  })

  bench.paste(["banner motd ^", "Keep out", "Really", "^"])
  expect bench.type_by_hand(:line("Really".bytes)) fails :has_input
  if not can_redraw {
    bench.type_by_hand(:erase)
    bench.type_by_hand(:line("Really".bytes))
  }

  bench.typist.resume(if can_redraw { 2 } else { 3 }, bench.now())
  bench.run()
  expect bench.router.entered == ["banner motd ^", "Keep out", "Really", "^"]
}

// This is the way that README.md gives.
// The 76 bytes are the announcement and the echo of the banner's lines.
test "wherever a log message stops a banner, the engineer can end it by hand and paste it again" {
  lines: [Str] = ["banner motd ^", "** Keep up", "Really", "^", "exit"]
  profile = Profile { ..ios(), erase: each(EraseKey.all), can_redraw: each(true, false) }
  var bench = Bench.new(profile: profile)
  start = "banner motd ^\r\n".size
  framing = if profile.can_redraw { each(Framing.all) } else { each(whole_framings) }
  bench.router.interruptions[start + each(0..76)] = framing
  bench.paste(lines)
  if bench.typist.stop is not none {
    bench.type_by_hand(:erase)
    bench.type_by_hand(:line("^".bytes))
    bench.resume(0)
  }

  expect bench.router.entered.last_items(5).join("\n") == lines.join("\n") and bench.has_finished()
}

test "an error that follows the echo of a banner's line stops the paste" {
  var bench = Bench.new()
  bench.start(["banner motd ^", "Keep out", "^"])
  typed = opening_keys + "Keep".size
  bench.run(until_keys: typed)
  bench.link.print("{fake_router.error}\r\n")
  bench.run()
  expect bench.router.keys.size == typed and bench.typist.stop?.reason == error_reason()
}

test "an error or a log message isn't the echo of a banner's line that happens to have its letters" {
  profile = Profile { ..plain_router(), errors: formats(["ERROR"]), logs: formats(["link up"]) }
  line = "EVERY USER OR OPERATOR: all lines need keys, as you type"
  var bench = Bench.new(profile: profile)
  bench.start(["banner motd ^", line, "^"])
  bench.run(until_keys: opening_keys + line.size)
  bench.link.print("\r\nlink up\r\n")
  bench.run(until_keys: opening_keys + line.size + 1)
  expect bench.damage().is_empty()
  bench.link.print("ERROR\r\n")
  bench.run()
  expect bench.events.has(:rejected(1))
}

test "a banner's line that looks like a pager gets no space" {
  var bench = Bench.new()
  bench.link.latency = 100ms
  bench.paste(["banner motd ^", fake_router.pager, "^"])
  expect bench.keys() == "banner motd ^\r{fake_router.pager}\r^\r"
}

test "a blank row isn't taken for a prompt unless a text was announced" {
  var bench = Bench.new(profile: Profile { ..ios(), text_openers: [] })
  bench.paste(["banner motd ^", "Keep out"])
  expect bench.keys() == "banner motd ^\r"
}
