// The rules for answers, tried on generated pastes and routers. They're judged by what the router
// read at each question and ran at each prompt.
import /demo/fake_router { Framing, Mishap }
import ./bench { Bench }
import ./rig { Rig }
import ./setup { Setup }

table Ask | row: Str                   | words: Str | is_confirm: Bool {
  save    | "Save it? [yes/no]: "      | "Save it"  | false
  name    | "File name [a]? "          | "name ["   | false
  reload  | "Reload it now? [confirm]" | "Reload"   | true
  erase   | "Erase it? [confirm]"      | " it"      | true
}

// These look like the things that the relay watches for.
table Reply | text: Str {
  empty     | ""
  yes       | "y"
  number    | "1000"
  prompt    | "R1#"
  question  | "a]: "
  confirm   | "[confirm]"
  help      | "?"
  query     | "a?b?"
}

const output_line = "Reload, Save it."

type Asks = List<Ask> where it.size <= 3
type Whens = List<(Ask, Reply)> where it.size <= 3

// The router asks `asks`, perhaps after a line of output that has other questions' words. The paste
// has `whens`, and then an answer for each question if `is_provided`.
data Command { asks: Asks, has_output: Bool, whens: Whens, is_provided: Bool }

type Paste = List<Command> where 1 <= it.size <= 3
type KeyNumber = Int where 0 <= it < 40
type Mishaps = List<(KeyNumber, Mishap)> where it.size <= 6
type ByteNumber = Int where 0 <= it < 200
type Interruptions = List<(ByteNumber, Framing)> where it.size <= 8

fn Command.answers(self) -> List<(Ask, Reply)> {
  if @is_provided { @whens + @asks.map(ask => (ask, Reply.yes)) } else { @whens }
}

// What the router ought to read, in order, if the engineer answers "n" wherever it stops.
fn expected_input(paste: [Command]) -> List<(Text, Text)> {
  var input = List<(Text, Text)>()
  for number, command in paste {
    input.push((fake_router.prompt, "c{number}"))
    var unused = command.answers()
    for ask in command.asks {
      at = unused.find_where(when => ask.row.contains(when.0.words))
      text = if at is some(found) and (unused[found].1.text.size <= 1 or not ask.is_confirm) {
        unused.remove(found).1.text
      } else {
        "n"
      }

      input.push((ask.row, text))
    }
  }

  input
}

fn start(paste: [Command], setup: Setup) -> Bench {
  var bench = setup.bench()
  var lines = List<Text>()
  for number, command in paste {
    output = if command.has_output { "{output_line}\r\n" } else { "" }
    bench.router.asks["c{number}"] = command.asks.map(ask => "{output}{ask.row}")
    lines.push("c{number}")
    for (ask, reply) in command.answers() { lines.push("/when {ask.words} => {reply.text}") }
  }

  bench.start(lines.map(line => line[..]))
  bench
}

// Sends one key, and adds whatever that had the router run or read. Returns false if none was sent.
fn Bench.send_key(edit self, edit input: List<(Text, Text)>) -> Bool {
  (keys, entered, answers) = (@router.keys.size, @router.entered.size, @router.answers.size)

  // A confirm's key acts before it can be checked.
  is_at_confirm = @router.question() is some(row) and row.ends_with("[confirm]")
  if is_at_confirm and @router.mishaps.get(keys) is some(:garbled | :doubled) {
    _ = @router.mishaps.swap_remove(keys)
  }

  @run(until_keys: keys + 1)
  for line in @router.entered[entered..] { input.push((fake_router.prompt, line)) }
  input.extend(@router.answers[answers..])
  @router.keys.size > keys
}

// Commands ran in order, and each answer went once, to its own line's question with its words. If
// `may_join`, the line of output above a question may count as its beginning.
fn check_places(paste: [Command], input: [(Text, Text)], may_join: Bool = false) {
  var entered = 0, unused = List<(Ask, Reply)>()
  for (row, text) in input {
    if row == fake_router.prompt {
      expect text == "c{entered}"
      unused = paste[entered].answers()
      entered += 1
    } else {
      question = if may_join and paste[entered - 1].has_output { "{output_line}{row}" } else { row }
      fits = unused.find_where(when => row.contains(when.0.words) and when.1.text == text)
      at = fits
        else unused.find_where(when => question.contains(when.0.words) and when.1.text == text)
      _ = unused.remove(at else panic("{row} read {text}"))
    }
  }
}

test "with log messages anywhere, every question gets the answer that is due, and nothing is blamed" (
  paste: Paste,
  interruptions: Interruptions,
  pauses: List<KeyNumber>,
  setup: Setup,
) {
  var bench = start(paste, setup), input = List<(Text, Text)>()
  bench.router.message = fake_router.log
  for (at, framing) in interruptions {
    if framing is not :unended { bench.router.interruptions[at] = framing }
  }

  expected = expected_input(paste)
  while not bench.has_finished() {
    if bench.send_key(edit input) {
      if pauses.any(key => key == bench.router.keys.size) {
        bench.typist.pause()
        bench.typist.resume(none, bench.now())
      }
    } else if not bench.has_finished() {
      // If a message comes between a confirm and its twin, she's asked in case the key was lost.
      (row, text) = expected[input.size]
      may_be_lost = input.last() is some(last) and last.0 == row and not interruptions.is_empty()
      if text != "n" and may_be_lost { return }
      expect text == "n"
      bench.typist.give_answer("n".bytes, bench.now())
    }

    expect input == expected.first_items(input.size)
  }

  expect input == expected and bench.damage().all(damage => damage is :doubtful)
  expect bench.events.count(event => event is :accepted(_)) == paste.size
}

fn framing_of(mishap: Mishap) -> Framing? {
  if mishap is :log_before(framing) | :log_after(framing) { framing } else { none }
}

// A lost echo is left out, as in rules.tests, and so is a swallowed one that nothing would show.
test "whatever goes wrong, the router reads only what is due, and no key is lost or repeated unseen" (
  paste: Paste,
  mishaps: Mishaps,
  interruptions: Interruptions,
  setup: Setup,
) {
  var bench = start(paste, setup), input = List<(Text, Text)>()
  for (at, framing) in interruptions { bench.router.interruptions[at] = framing }
  for (key, mishap) in mishaps {
    if mishap is :echo_lost or (mishap is :doubled and not setup.can_redraw) { continue }
    bench.router.mishaps[key] = mishap
  }

  while bench.send_key(edit input) {}

  // What is printed between an unended message and the next one passes for more of the first. If
  // that hides an answer's words, a later answer may be the first that fits. If it hides a
  // question's capital, the rest is joined to the line above, as NOTES.md says.
  framings = interruptions.map(log => log.1) + mishaps.filter_map(mishap => framing_of(mishap.1))
  may_swallow = framings.size >= 2 and framings.has(:unended)
  check_places(paste, input, may_join: may_swallow)
  if not may_swallow {
    expect input == expected_input(paste).first_items(input.size)
    expect bench.typist.stop is not none or input == expected_input(paste)
  } else {
    expect bench.typist.stop is not none or input.size == expected_input(paste).size
  }

  // All that it read is told, and at most the last answer that is told went unread.
  told = bench.events.filter_map(event => if event is :answered(given) {
    given.text.utf8_lossy()
  } else {
    none
  })

  read = bench.router.answers.map(answer => answer.1)
  expect told.first_items(read.size) == read and told.size <= read.size + 1
}

test "whenever a question times out, no answer is run, and no command is read as an answer" (
  paste: Paste,
  mishaps: Mishaps,
  timeouts: List<KeyNumber>,
  setup: Setup,
) {
  var bench = start(paste, setup), input = List<(Text, Text)>()
  bench.link.latency = 3ms  // Nothing can hold back a key that is on its way as the question goes.
  for (key, mishap) in mishaps {
    if mishap is :dropped | :garbled { bench.router.mishaps[key] = mishap }
  }

  for _ in 0..8 {
    while bench.send_key(edit input) {
      if timeouts.any(key => key == bench.router.keys.size)
          and bench.router.question() is not none {
        bench.link.print(bench.router.time_out())
      }
    }

    bench.typist.resume(none, bench.now()) catch _ { break }
  }

  check_places(paste, input)
}
