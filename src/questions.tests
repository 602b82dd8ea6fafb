// A typist at a router that asks questions.
import /demo/fake_router { Framing, Mishap, bits, proceed, save }
import ./bench { Bench, Chatter, asking }
import ./paste { Damage, Line, Reason, Stop }
import ./profile { Profile }
import ./rig { Rig }
import ./samples { any_profile, formats, ios, whole_framings }

// This is how much is typed and printed before the first question of `asking`.
const asking_keys = "x\r".size
const question_start = "x\r\n".size

fn Bench.reason(self) -> Reason? { @typist.stop?.reason }

fn asks(question: Str) -> Reason { :asks(question.bytes) }

test "a question with no answer stops the paste after the echo's timeout" {
  question = each(save, proceed, bits, "Destination filename [startup-config]? ")
  var bench = asking([question])
  bench.start(["x", "exit"])
  bench.run(until_keys: asking_keys)
  entered_at = bench.now()
  bench.run()
  expect bench.typist.stop == Stop { next: 1, pending: 0, reason: asks(question) }
  expect bench.keys() == "x\r" and bench.now() - entered_at == 1s + bench.link.latency
}

test "a log message is picked out of a question, wherever it falls" {
  question = each(save, proceed, bits)
  var bench = asking([question], Profile { ..ios(), can_redraw: each(true, false) })
  framing = each(whole_framings)
  at = each(0..=question_start + question.size)
  bench.router.interruptions[at] = framing
  bench.start(["x"])
  bench.run(until_keys: asking_keys)
  if at == question_start + question.size { bench.link.print(bench.router.print_log(framing)) }
  bench.run()
  expect bench.keys() == "x\r" and bench.reason() == asks(question)
}

test "a line of output isn't joined to a question by a log message between them" {
  (question, framing) = each((proceed, each(whole_framings)), ("erase? [confirm]", :own_line))
  var bench = asking(["Building configuration...\r\n{question}"])
  start = question_start + "Building configuration...\r\n".size
  bench.router.interruptions[start] = framing
  if each(true, false) {
    bench.router.interruptions[start + each(1..9)] = each(whole_framings)
  }

  bench.paste(["x"])
  expect bench.reason() == asks(question)
}

test "a question isn't joined by a log message to another that has replaced it" {
  var bench = asking([save])
  bench.start(["x"])
  bench.run(until_keys: asking_keys)
  bench.link.print("{bench.router.print_log(each(Framing.after_echo, :own_line))}erase? [confirm]")
  bench.run()
  expect bench.reason() == asks("erase? [confirm]")
}

test "a question that a log message hides is shown again, unless it may be a confirm" {
  both = Profile { ..ios(), questions: formats([`{any}]`, `{any}]: `]) }
  (question, keys) = each((save, "x\r\x12"), (proceed, "x\r"), ("Erase [a]: [confirm]", "x\r"))
  var bench = asking([question], both)
  bench.start(["x"])
  if question.starts_with("Erase") {
    bench.router.interruptions[question_start + "Erase [a]: ".size] = :unended
  } else {
    bench.run(until_keys: asking_keys)
    bench.link.print(bench.router.print_log(:unended))
  }

  bench.run()
  expect bench.keys() == keys and (bench.reason() == asks(question)) == (question == save)
}

test "a question is still named if log messages leave no long silence" {
  var bench = asking([proceed])
  bench.chatter = Chatter { framing: each(whole_framings), interval: 300ms, next_at: bench.now() }
  bench.paste(["x"])
  expect bench.keys() == "x\r" and bench.reason() == asks(proceed)
}

test "a line whose Enter was lost isn't a question, though it ends like one" {
  line = "description Go [confirm]"
  var bench = Bench.new([(line.size, :dropped)])
  bench.start([line])
  bench.run(until_keys: line.size + 1)
  bench.link.print(each("\x07", bench.router.print_log(each(whole_framings))))
  bench.run()
  expect bench.reason() == :no_prompt("R1#{line}".bytes)
}

test "a log message, a row in a banner, or one that no pasted line brought isn't a question" {
  var bench = asking(["{fake_router.log} [confirm]"])
  match each("log", "banner", "by hand") {
    "log" => bench.start(["x"])
    "banner" => {
      bench.start(["banner motd ^", "^"])
      bench.run(until_keys: "banner motd ^\r".size)
      bench.link.print(proceed)
    }
    else => {
      bench.type_by_hand(:line("reload in 10".bytes))
      bench.start(["exit"])
    }
  }

  bench.run()
  expect bench.reason() is some(:no_prompt(_)) and bench.keys().count("\r") == 1
}

test "an error that follows a question directly fails its line, though a log message cuts it" {
  var bench = asking([each(save, proceed)])
  bench.paste(["x"])
  bench.link.print(
    "% Inv{each("", bench.router.print_log(each(Framing.own_line, :unended)))}alid input\r\n"
  )
  bench.run()
  expect bench.events.has(:rejected(0)) and bench.reason() is some(:error(_))
}

test "the engineer can reply to questions by /type" {
  var bench = Bench.new()
  bench.paste(["reload in 10", "exit"])
  for text in ["no", ""] { bench.type_by_hand(:line(text.bytes)) }

  bench.resume()
  expect bench.keys() == "reload in 10\rno\r\rexit\r" and not bench.events.has(:accepted(0))
}

fn Bench.answers(self) -> List<Text> { @router.answers.map(answer => answer.1) }

test "a confirm gets its answer's one character, or else Enter" {
  (text, key) = each(("", "\r"), (" y", "y"), ("  ", " "))
  var bench = asking([proceed])
  bench.paste(["x", "/when reload =>{text}", "exit"])
  expect bench.keys() == "x\r{key}exit\r"
    and bench.events.has(:accepted(0))
    and bench.has_finished()
  expect not bench.events.any(event => event is :heard(_))
}

test "an answer of more than one key stops the paste at a confirm" {
  var bench = asking([proceed])
  bench.paste(["x", "/when reload => yes", "/when reload => y"])
  expect bench.keys() == "x\r" and bench.reason() == :answer_too_long(proceed.bytes, 1)
}

test "a question takes its own line's first unused answer that has its exact words" {
  var bench = asking([proceed, "Erase? [confirm]", proceed, proceed])
  bench.paste([
    "exit",
    "/when Proceed => 1",
    "x",
    "/when proceed => 2",
    "/when Erase => 3",
    "/when confirm => 4",
    "/when Proceed => 5",
    "exit",
    "/when Proceed => 6",
  ])
  expect bench.answers() == ["4", "3", "5"] and bench.reason() == asks(proceed)
}

test "a log message at any byte changes no key that confirms get" {
  (text, key) = each(("", "\r"), ("y", "y"))
  var bench = asking([proceed, "erase? [confirm]\r\nErase? [confirm]"])
  bench.router.interruptions[each(0..80)] = each(whole_framings)  // past both confirms
  bench.paste(["x", "/when Proceed with reload => {text}", "/when Erase? => {text}", "exit"])
  expect bench.keys() == "x\r{key}{key}exit\r" and bench.has_finished()
}

test "a confirm's key is never repeated, though a log message has the confirm shown again" {
  (text, key) = each(("", "\r"), ("y", "y"))
  var bench = asking([proceed])
  bench.router.mishaps[asking_keys] = :dropped
  bench.start(["x", "/when reload => {text}", "/when reload => {text}", "exit"])
  bench.run(until_keys: asking_keys + 1)
  for _ in 0..each(0..=2) { bench.link.print(bench.router.print_log(each(Framing.all))) }
  bench.run()
  bench.resume(each(none, Size(0), Size(3)))
  expect bench.keys() == "x\r{key}" and bench.typist.stop is not none
  expect not bench.events.has(:accepted(0))
}

test "a confirm that has read its key isn't brought back by a log message" {
  var bench = asking([proceed])
  bench.router.interruptions[question_start + "{proceed}\r\n".size] =
    each(Framing.after_echo, :own_line)
  bench.link.stalls[
    :byte(question_start + "{proceed}\r\n{fake_router.log}\r\n".size + each(0, 2))
  ] = 3s
  bench.paste(["x", "/when reload =>", "/when reload =>"])
  expect bench.keys() == "x\r\r" and bench.has_finished()
}

test "an error fails the asking line, even straight after a confirm's echo" {
  var bench = asking([proceed])
  bench.router.mishaps[asking_keys] = :dropped
  bench.start(["x", "/when reload => y", "exit"])
  bench.run(until_keys: asking_keys + 1)
  bench.link.print("{each("y", "")}{each("\r\n", "")}{fake_router.error}\r\nR1#")
  bench.run()
  expect bench.keys() == "x\ry" and bench.events.has(:rejected(0))
}

test "a confirm that stays for less than the time to settle isn't answered" {
  var bench = asking([proceed])
  bench.start(["x", "/when reload => y", "exit"])
  bench.run(until_keys: asking_keys)
  bench.link.print(bench.router.time_out(), delay: 49ms)
  bench.run()
  expect bench.keys() == "x\rexit\r"
}

test "unused answers survive a pause, and a used one stays used" {
  var bench = asking([proceed, proceed])
  bench.start(["x", "/when reload => a", "/when reload => b", "exit"])
  bench.run(until_keys: asking_keys + each(0, 1))
  bench.typist.pause()
  bench.run()
  bench.resume()
  expect bench.keys() == "x\rabexit\r" and bench.events.has(:accepted(0))
}

test "unused answers lapse at a prompt, an error or a lost console, and when the engineer cuts in" {
  var bench = asking([proceed])
  bench.router.ignored_key = 'k'
  bench.start(["x", "/when reload => y", "exit"])
  bench.run(until_keys: asking_keys)
  bench.typist.pause()
  bench.run()
  cause = each("prompt", "error", "console", "key", "line", "abort")
  match cause {
    "prompt" => bench.link.print("\r\nR1#")
    "error" => bench.link.print("\r\n{fake_router.error}")
    "console" => bench.typist.lose_console()
    "key" => bench.typist.type_by_hand(:key('k'), bench.now())
    else => {}
  }

  bench.run()
  bench.link.print("\r\n{proceed}")
  bench.run()
  if cause == "abort" {
    bench.typist.abort()
    bench.paste(["exit", "/when reload => y"])
  } else {
    bench.resume(if cause is "line" | "console" { 2 } else { none })
  }

  expect bench.keys().trim_suffix("k") == "x\r" and bench.reason() == :no_prompt(proceed.bytes)
}

test "a line that is entered again has all its answers afresh" {
  var bench = asking([proceed])
  bench.paste(["x", "/when reload => y", "bad"])
  if each(true, false) { bench.typist.fix(0, "x".bytes, bench.now()) } else { bench.resume(0) }
  bench.run()
  expect bench.keys() == "x\rybad\rx\rybad\r"
}

test "an answer is typed and entered as a line is, whatever it looks like" {
  text = each("2048", "", " ", "R1#", "a]: ", "a [confirm]", "% Invalid input")
  var bench = asking([bits, bits])
  bench.paste(["x", "/when modulus => {text}", "/when modulus => 1", "exit"])
  expect bench.keys() == "x\r{text}\r1\rexit\r" and bench.has_finished()
}

test "a damaged answer is erased and retyped more slowly" {
  (mishap, damage) =
    each((Mishap.dropped, Damage.dropped), (:garbled, :garbled), (:doubled, :garbled))
  var bench = asking([bits], any_profile())
  bench.router.mishaps[asking_keys + each(0.."2048".size)] = mishap
  bench.paste(["x", "/when modulus => 2048"])
  expect bench.answers() == ["2048"] and bench.has_finished()
  expect bench.damage() == [damage] and bench.typist.pace.gap == 34998us
}

test "a log message at any byte of a question or its answer changes no key" {
  var bench = asking([save, bits], Profile { ..ios(), can_redraw: each(true, false) })
  bench.router.interruptions[each(0..110)] = each(whole_framings)  // past both answers
  bench.paste(["x", "/when Save? => no", "/when bits in the modulus => 2048", "exit"])
  expect bench.keys() == "x\rno\r2048\rexit\r" and bench.has_finished()
}

test "an answer's Enter is never repeated, and its row isn't taken for a question or a prompt" {
  text = each("2048", "", " ", "a]: ")
  var bench = asking([bits])
  bench.router.mishaps[asking_keys + text.size] = :dropped
  bench.start(["x", "/when modulus => {text}", "/when modulus => {text}", "exit"])
  bench.run(until_keys: asking_keys + text.size + 1)
  bench.link.print(each("", bench.router.print_log(each(Framing.all))))
  bench.run()
  expect bench.keys() == "x\r{text}\r" and not bench.events.has(:accepted(0))
}

test "if the question goes away, the paste stops, and the answer gets nowhere else" {
  next = each("", proceed, save)
  var bench = asking(if next == "" { [bits] } else { [bits, next] }, any_profile())
  bench.router.mishaps[asking_keys + 1] = :dropped
  bench.start(["x", "/when modulus => 2048", "exit"])
  keys = asking_keys + each(1..="2048\x15\x15\x15".size)  // It's being typed or erased.
  bench.run(until_keys: keys)
  output = bench.router.time_out()
  log = bench.router.print_log(each(Framing.after_echo, :own_line))
  bench.link.print(each(output, "{log}{output.trim_start()}"))
  bench.run()
  expect bench.router.keys.size == keys
  expect bench.reason() == :question_gone((if next == "" { "R1#" } else { next }).bytes)
  expect next != proceed or not bench.typist.has_keys_to_erase()

  bench.resume()
  expect bench.answers().is_empty()
  expect bench.router.entered == if next == "" { ["x", "exit"] } else { ["x"] }
}

test "no redraw or erasure is sent once other output has ended the answer's row" {
  var bench = asking([bits], any_profile())
  bench.router.mishaps[asking_keys + 1] = :dropped
  bench.start(["x", "/when modulus => 2048"])
  keys = asking_keys + each(1..="2048\x15\x15\x15".size)
  bench.run(until_keys: keys)
  bench.link.print("\r\n{each("", "Timed out", "Timed out\r\n")}")
  bench.link.print("\r\n{proceed}", delay: 10s)
  bench.run()
  expect bench.router.keys.size == keys and bench.reason() == :question_gone(proceed.bytes)
}

test "a log message whose line never ends is got past by a redraw of the answer" {
  var bench = asking([bits])
  bench.router.mishaps[asking_keys + each(0.."2048".size)] = :log_after(:unended)
  bench.paste(["x", "/when modulus => 2048"])
  expect bench.keys().replace("\x12", "") == "x\r2048\r" and bench.has_finished()
}

test "keys of an answer that reach the prompt are erased before the next line" {
  var bench = asking([bits], any_profile())
  bench.link.latency = 70ms
  bench.start(["x", "/when modulus => 2048", each("", "exit")])
  bench.run(until_keys: asking_keys + "20".size)
  bench.link.print(bench.router.time_out())
  bench.run()
  expect bench.reason() == :question_gone("R1#48".bytes) and bench.events.has(:accepted(0))
  bench.resume()
  expect bench.router.entered == ["x", bench.typist.lines.value[2].utf8_lossy()]
}

test "an answer that is paused at any key is given once" {
  var bench = asking([bits], any_profile())
  bench.router.mishaps[asking_keys + 1] = :dropped
  bench.start(["x", "/when modulus => 2048", "/when modulus => 1024", "exit"])
  bench.run(until_keys: asking_keys + each(0..13))  // This spans both tries.
  bench.typist.pause()
  if each(true, false) { bench.run() }
  bench.resume()
  expect bench.answers() == ["2048"] and bench.router.entered == ["x", "exit"]
}

test "half of an answer isn't entered with her line, or with one that she names" {
  var bench = asking([bits], any_profile())
  bench.start(["x", "/when modulus => 2048", "exit"])
  bench.run(until_keys: asking_keys + "20".size)
  bench.typist.pause()
  bench.run()
  expect bench.typist.type_by_hand(:line([]), bench.now()) fails :has_input
  if each(true, false) {
    bench.resume(2)
    expect bench.reason() == :no_prompt(bits.bytes)
  } else {
    bench.type_by_hand(:erase)
  }

  bench.type_by_hand(:line("512".bytes))
  bench.resume()
  expect bench.answers() == ["512"] and bench.router.entered == ["x", "exit"]
}

test "an answer that is given up after its six tries leaves no mark on the pace" {
  var bench = asking([bits])
  bench.router.ignored_key = '?'
  bench.start(["x", "/when modulus => 2?", "exit"])
  bench.run(until_keys: asking_keys)
  learned = copy bench.typist.pace
  bench.run()
  if each(true, false) { bench.resume() }
  expect bench.typist.stop == Stop { next: 2, pending: 0, reason: :damaged("{bits}2".bytes) }
  expect bench.typist.pace.gap == 250ms
  match each("fix", "name the next", "abort", "lapse") {
    "fix" => bench.typist.fix(0, "x".bytes, bench.now())
    "name the next" => bench.typist.resume(2, bench.now())
    "abort" => bench.typist.abort()
    else => {
      bench.link.print(bench.router.time_out())
      bench.run()
      bench.typist.resume(none, bench.now())
    }
  }

  expect bench.typist.pace == learned
}

fn Bench.answer(edit self, text: Str) {
  @typist.give_answer(Line(text.bytes), @now())
  @run()
}

test "the engineer's answer is checked as a pasted one is, and the pasted ones go on after it" {
  var bench = Bench.new([("reload in 10\rn".size, :dropped)])
  bench.paste(["reload in 10", "/when Proceed =>", "exit"])
  bench.link.print(each("", bench.router.print_log(each(Framing.all))))
  bench.run()
  bench.answer("no")
  expect bench.answers() == ["no", ""] and bench.damage() == [:dropped] and bench.has_finished()
}

test "the engineer can answer a confirm whose pasted answer was too long" {
  var bench = asking([proceed])
  bench.paste(["x", "/when reload => yes", "exit"])
  expect bench.answer("yes") fails :more_than_a_key
  bench.answer("y")
  expect bench.keys() == "x\ryexit\r"
}

test "/answer is refused unless the question that stopped the paste is still waiting" {
  var bench = asking([save, proceed])
  bench.start(["x", "exit"])
  expect bench.answer("") fails :no_question
  bench.run()
  match each("another", "prompt", "error", "console", "by hand", "abort", "resume") {
    "another" => bench.link.print(bench.router.time_out())
    "prompt" => bench.link.print("\r\nR1#")
    "error" => bench.link.print("\r\n{fake_router.error}\r\n{save}")
    "console" => {
      bench.typist.lose_console()
      bench.link.print(save)
    }
    "by hand" => bench.typist.type_by_hand(:erase, bench.now())
    "abort" => bench.typist.abort()
    else => {
      bench.typist.resume(none, bench.now())
      bench.typist.pause()
    }
  }

  bench.run()
  expect bench.answer("") fails :no_question
}

test "/answer doesn't go to a question that replaces its own before it's sent" {
  var bench = asking([proceed, "Erase? [confirm]"])
  bench.paste(["x"])
  bench.typist.give_answer([], bench.now())
  bench.typist.hear(bench.router.time_out(), bench.now())
  bench.run()
  expect bench.keys() == "x\r" and bench.reason() == :question_gone("Erase? [confirm]".bytes)
}

test "an answer doesn't take its words from a line whose end a log message swallowed" {
  var bench = asking(["No reload is due.\r\n{save}"], any_profile())
  bench.router.interruptions[question_start + each(0..="No reload is due.".size)] =
    each(Framing.all)
  bench.paste(["x", "/when reload => yes"])
  expect bench.keys() == "x\r" and bench.reason() is some(:asks(_))
}

// These are the same bytes as that question, cut in two by log messages.
test "a question is joined to the line above if a log message swallows its capital" {
  var bench = asking(["Reload it.\r\nName [a]? "])
  logs = [
    ("Reload", Framing.unended),
    ("Reload it.\r\n", :unended),
    ("Reload it.\r\nN", :after_echo),
  ]
  for (before, framing) in logs {
    bench.router.interruptions[question_start + before.size] = framing
  }

  bench.paste(["x"])
  expect bench.reason() == asks("Reloadame [a]? ")
}

test "an answer that ends like the prompt isn't taken for it, even if its Enter is lost" {
  question = each(bits, "Name?")
  var bench =
    asking([question, proceed], Profile { ..ios(), questions: formats([`{any}]: `, `Name?`]) })
  is_lost = each(true, false)
  bench.router.mishaps["x\rR1#".size] = if is_lost { :dropped } else { :log_before(:own_line) }
  bench.start(["x", "/when {question.trim()} => R1#", "/when reload => y", "exit"])
  bench.run(until_keys: "x\rR1#\r".size)
  if is_lost {
    bench.link.print(bench.router.print_log(each(whole_framings)))
  }

  bench.run()
  expect bench.keys() == if is_lost { "x\rR1#\r" } else { "x\rR1#\ryexit\r" }
}
