// The rules in NOTES.md, tried on generated pastes and routers. They're judged by what the router
// ran and was sent, and not by what the relay believes.
import /demo/fake_router { Framing, Mishap }
import ./bench { Bench, Chatter }
import ./profile { EraseKey, Profile }
import ./rig { Rig }
import ./samples { formats, ios, opening_keys, opening_output, stamps, starred_ios }
import ./setup { Setup }

// Lines are made of these, which look like the things that the relay watches for.
table Word | text: Str {
  vlan     | "vlan 100"
  zero     | "0"
  space    | " "
  star     | "*"
  prompt   | "R1#"
  log      | "%SYS-5-CONFIG_I: x"
  error    | "% Invalid input"
  pager    | " --More-- "
  help     | "?"
}

type Words = List<Word> where it.size <= 3
type Command = plain(Words) | listing | bad | new_prompt | one_word_reply
type Paste = List<Command> where it.size <= 5
type KeyNumber = Int where 0 <= it < 60
type Mishaps = List<(KeyNumber, Mishap)> where it.size <= 12
type ByteNumber = Int where 0 <= it < 150
type Interruptions = List<(ByteNumber, Framing)> where it.size <= 20
type Banner = List<Words> where it.size <= 3
type Drops = List<KeyNumber> where it.size <= 3

// A prompt or an exact echo that stays for `settle_ms` can't be told from one that is final.
type Stall = Int where 0 <= it < 50
type Stalls = List<(ByteNumber, Stall)> where it.size <= 4

type Gap = Int where 1 <= it <= 250

data Timing { first_gap: Gap, stalls: Stalls }

fn text_of(paste: [Command]) -> List<Text> {
  paste.map(command => match command {
    :plain(words) => words.map(word => word.text).join("")
    :listing => "show run"
    :bad => "bad"
    :new_prompt => "configure"
    :one_word_reply => "write"
  })
}

fn bench_for(
  setup: Setup,
  timing: Timing,
  mishaps: [(Int, Mishap)],
  interruptions: [(ByteNumber, Framing)],
  base: Profile = ios(),
) -> Bench {
  var bench = setup.bench(mishaps, Profile { ..base, first_gap_ms: timing.first_gap })
  for (at, framing) in interruptions { bench.router.interruptions[at] = framing }
  for (at, stall) in timing.stalls { bench.link.stalls[:byte(at)] = Duration.from_ms(stall) }
  bench
}

// A lost echo is tried in typist.tests. Together with a doubled key, it can't be seen at all.
test "whatever goes wrong, the router runs just the pasted lines, in order, up to the first error" (
  paste: Paste,
  mishaps: Mishaps,
  interruptions: Interruptions,
  setup: Setup,
  timing: Timing,
) {
  // A log message whose line doesn't end can swallow an echo too, which only a redraw then shows.
  has_unended = interruptions.any(log => log.1 is :unended)
    or mishaps.any(mishap => mishap.1 is :log_before(:unended) | :log_after(:unended))
  is_blind = has_unended and not setup.can_redraw and mishaps.any(mishap => mishap.1 is :doubled)
  var bench = bench_for(
    setup,
    timing,
    mishaps.filter_map(((key, mishap)) => if mishap is :echo_lost {
      none
    } else {
      (Int(key), mishap)
    }),
    if is_blind { [] } else { interruptions },
  )

  lines = text_of(paste)
  bench.paste(lines.map(line => line[..]))

  entered = bench.router.entered
  expect entered == lines.first_items(entered.size)
  if entered.find("bad") is some(at) {
    expect entered.size == at + 1
    expect bench.keys().count("\r") == at + 1 and bench.keys().ends_with("\r")
    expect bench.typist.stop?.next == at + 1
  }

  // A line is called ok only if it ran, and the paste either finishes or says where it stopped.
  expect bench.events.all(
    event => event is not :accepted(line) or (line < entered.size and entered[line] != "bad")
  )
  if bench.typist.stop is some(stop) {
    expect stop.next == entered.size or (stop.pending is not none and stop.next == entered.size + 1)
  } else {
    expect entered == lines and bench.has_finished()
  }
}

// With two letters, a key's echo often looks like that of another key, which may be on its way.
test "one damaged key never changes a short line, at any pace and on any link" {
  letters = each(1..32).to_radix(2, 1)
  line = letters[1..]
  mishap = each(Mishap.dropped, :garbled, :doubled)
  gap = each(20, 80, 250)
  latency = each(3ms, 200ms, 600ms)
  for at in 0..line.size {
    var bench = Bench.new([(at, mishap)], Profile { ..ios(), first_gap_ms: gap })
    bench.link.latency = latency
    bench.paste([line])
    expect bench.router.entered == [line]
  }
}

test "a paste with no quoted character is sent the same keys as if the profile had none" (
  paste: Paste,
  mishaps: Mishaps,
  interruptions: Interruptions,
  setup: Setup,
  timing: Timing,
) {
  lines = text_of(paste).map(line => line.replace("?", ""))
  keys = [ios(), Profile { ..ios(), quoted: "" }].map(profile => {
    var bench = bench_for(
      setup,
      timing,
      mishaps.map(((key, mishap)) => (Int(key), mishap)),
      interruptions,
      profile,
    )
    bench.paste(lines.map(line => line[..]))
    bench.keys()
  })

  expect keys[0] == keys[1] and not keys[0].contains("\x16")
}

type Timeout = Int where 200 <= it <= 60_000  // Two of these exceed max_gap_ms, as a profile needs.

test "one damaged key is mended whatever the timeouts are" (echo: Timeout, extra: Timeout) {
  profile = Profile { ..ios(), echo_timeout_ms: echo, prompt_timeout_ms: echo + extra }
  var bench = Bench.new([(each(0..4), each(Mishap.dropped, :garbled, :doubled))], profile)
  bench.paste(["exit"])
  expect bench.router.entered == ["exit"]
}

// The first message calls for a redraw. The second swallows any part of that, up to the third.
test "a redraw that is partly swallowed never hides a dropped key" {
  line = each("100 a", "1010", "0001")
  dropped = each(0..4)
  first = each(1..4)
  for second in first + 1..first + 10 {
    for third in second + 1..first + 12 {
      var bench = Bench.new([(dropped, :dropped)])
      bench.router.interruptions =
        Map.of_pairs([(first, Framing.unended), (second, :unended), (third, :own_line)])
      bench.paste([line])
      expect bench.router.entered.all(entered => entered == line)
    }
  }
}

// Each line begins or ends like a stamp, and the message comes before or after any key.
test "a log message with any stamp never stops a paste, or is blamed on the router" {
  set_time_limit(120s)
  lines: [Str] = ["10 a.", "* 2", ".M", "0 *x"]
  profile = Profile {
    ..ios(),
    erase: each(EraseKey.ctrl_u, :backspace),
    can_redraw: each(true, false),
  }

  message = "{each(stamps())}{fake_router.log_text}"
  framing = each(Framing.after_echo, :own_line, :with_redraw)
  for key in 0..lines.sum(line => line.size + 1) {
    for mishap in [Mishap.log_before(framing), :log_after(framing)] {
      var bench = Bench.new([(key, mishap)], profile)
      bench.router.message = message
      bench.paste(lines)
      expect (key, mishap, bench.typist.stop) == (key, mishap, none)
      expect bench.router.entered.join("\n") == lines.join("\n")
      expect bench.damage().all(damage => damage is :doubtful) and bench.typist.pace.gap <= 20ms
      if framing is not :after_echo { expect bench.events.has(:heard(:log(message.bytes))) }
    }
  }
}

test "a damaged key beside a log message with any stamp never changes a line" {
  line = each("a.", "a*", "10", ".", "aM")
  profile = Profile {
    ..ios(),
    erase: each(EraseKey.ctrl_u, :backspace),
    can_redraw: each(true, false),
  }

  message = "{each(stamps())}{fake_router.log_text}"
  for mishap in [Mishap.dropped, :doubled] {
    for at in 0..=line.size {
      var bench = Bench.new([(line.size - 1, mishap)], profile)
      bench.router.message = message
      bench.start([line])
      bench.run(until_keys: at)
      bench.link.print(bench.router.print_log(:after_echo))
      bench.run()
      expect bench.router.entered.all(entered => entered == line)
    }
  }
}

test "log messages alone never cause a retype or a stop" (
  paste: Paste,
  logs: List<(KeyNumber, Bool, Framing)>,
  interruptions: Interruptions,
  chatter: Framing?,
  setup: Setup,
  timing: Timing,
  has_any_stamp: Bool,
) {
  // Only a redraw gets past a message whose line doesn't end. A stamp straight after the echo could
  // begin with keys, unless it's sure to begin at its "*". The next test tries both of those.
  framings = [Framing.own_line, :with_redraw, :after_echo][..if has_any_stamp { 2 } else { 3 }]
  lines = text_of(paste.filter(command => command is not :bad))
  base = if not has_any_stamp and lines.any(line => line.has('*')) { starred_ios() } else { ios() }
  mishaps = logs.filter(log => framings.has(log.2)).map(((key, is_before, framing)) => {
    (Int(key), if is_before { Mishap.log_before(framing) } else { :log_after(framing) })
  })

  var bench =
    bench_for(setup, timing, mishaps, interruptions.filter(log => framings.has(log.1)), base)
  if not has_any_stamp { bench.router.message = fake_router.log }
  if chatter is some(framing) and framings.has(framing) {
    bench.chatter = Chatter { framing, interval: 130ms, next_at: bench.now() }
  }

  bench.paste(lines.map(line => line[..]))
  expect bench.router.entered == lines and bench.has_finished()
  expect bench.damage().is_empty() and bench.typist.pace.gap.ms() <= timing.first_gap
}

// A paste may stop at such a message, if it hides a prompt or the router can't redraw.
test "log messages whose lines don't end are never taken for damage" (
  paste: Paste,
  interruptions: Interruptions,
  setup: Setup,
  timing: Timing,
) {
  var bench = bench_for(setup, timing, [], interruptions)
  lines = text_of(paste.filter(command => command is not :bad))
  bench.paste(lines.map(line => line[..]))
  expect bench.damage().all(damage => damage is :doubtful)
    and bench.typist.pace.gap.ms() <= timing.first_gap
  expect bench.router.entered == lines.first_items(bench.router.entered.size)
  expect bench.has_finished() or bench.typist.stop is not none
}

// Each of these messages could begin at several bytes, and its first bytes could be keys.
table Lookalike | format: Str         | message: Str {
  number        | `{digits}: %{any}`  | "0010: %UP"
  name          | `{letters}: %{any}` | "aab: %UP"
  word          | `{word} %UP`        | "0a*b %UP"
  anything      | `{any}%UP`          | "0 a%UP"
}

table Key | text: Str {
  zero    | "0"
  one     | "1"
  a       | "a"
  b       | "b"
  space   | " "
  help    | "?"
}

type Keys = List<Key> where it.size <= 8
type KeysPaste = List<Keys> where it.size <= 2
type EarlyByte = Int where 0 <= it < 30
type EarlyInterruptions = List<(EarlyByte, Framing)> where it.size <= 5

test "a log message that begins like the keys around it is never taken for damage" (
  paste: KeysPaste,
  lookalike: Lookalike,
  interruptions: EarlyInterruptions,
  setup: Setup,
  timing: Timing,
) {
  profile = Profile { ..ios(), logs: formats([lookalike.format]) }
  var bench = bench_for(
    setup,
    timing,
    [],
    interruptions.map(((at, framing)) => (ByteNumber(at), framing)),
    profile,
  )
  bench.router.message = lookalike.message
  lines = paste.map(keys => keys.map(key => key.text).join(""))
  bench.paste(lines.map(line => line[..]))
  expect bench.damage().all(damage => damage is :doubtful)
    and bench.typist.pace.gap.ms() <= timing.first_gap
  expect bench.router.entered == lines.first_items(bench.router.entered.size)
}

// Any key may be a quoted one here, so a log message's first bytes can be those that Ctrl-V is for.
test "whichever characters are quoted, the router runs just the pasted lines, however it's paused" (
  paste: KeysPaste,
  quoted: Keys,
  mishaps: Mishaps,
  interruptions: EarlyInterruptions,
  pauses: Pauses,
  setup: Setup,
  timing: Timing,
) {
  // As above, a lost echo is left out, and so is a swallowed one that nothing would show.
  var bench = bench_for(
    setup,
    timing,
    mishaps
      .filter(mishap => mishap.1 is not :echo_lost)
      .filter(
        mishap => setup.can_redraw or mishap.1 is not :log_before(:unended) | :log_after(:unended)
      )
      .map(((key, mishap)) => (Int(key) / 3, mishap)),
    interruptions
      .filter(log => setup.can_redraw or log.1 is not :unended)
      .map(((at, framing)) => (ByteNumber(at), framing)),
    Profile { ..ios(), quoted: "?{quoted.map(key => key.text).join("")}" },
  )

  // A blank line's lost Enter can't always be seen, so each line begins with a letter.
  lines = paste.map(keys => "a{keys.map(key => key.text).join("")}")
  bench.start(lines.map(line => line[..]))
  for keys in pauses.sorted().map(key => Int(key) / 3) {
    bench.run(until_keys: keys)
    if not bench.typist.is_pasting() { break }
    bench.typist.pause()
    bench.typist.resume(none, bench.now())
  }

  bench.run()
  expect bench.router.entered == lines.first_items(bench.router.entered.size)
  if mishaps.is_empty() {
    expect bench.damage().all(damage => damage is :doubtful)
    expect bench.router.entered == lines or not interruptions.is_empty()
  }
}

// The line has the first and last bytes of each message, so that any of them could be a key.
test "a log message and a damaged key never stop a line that can be erased" {
  set_time_limit(120s)
  line = "up 0a0b UP"
  lookalike = each(none, Lookalike.number, Lookalike.name)
  logs = if lookalike is some(kind) { formats([kind.format]) } else { ios().logs }
  profile = Profile { ..ios(), logs, erase: each(EraseKey.all), can_redraw: each(true, false) }
  damage = each(Mishap.dropped, :garbled, :doubled)
  framing = each(Framing.after_echo, :own_line, :with_redraw)
  for damaged in 0..line.size {
    for logged in 0..line.size {
      var bench = Bench.new([(damaged, damage), (logged, :log_before(framing))], profile)
      bench.router.message = lookalike?.message else fake_router.log
      bench.link.latency = 50ms
      bench.paste([line])
      expect (damaged, logged, bench.router.entered) == (damaged, logged, [line])
    }
  }
}

// A log message between a banner's lines may stop the paste.
test "a banner's lines are entered exactly, and log messages in them are never taken for damage" (
  text: Banner,
  dropped: Drops,
  interruptions: Interruptions,
  setup: Setup,
  timing: Timing,
) {
  var bench = bench_for(setup, timing, dropped.map(key => (Int(key), Mishap.dropped)), [])
  for (at, framing) in interruptions { bench.router.interruptions[opening_output + at] = framing }
  var lines: List<Text> = ["banner motd ^"]
  lines.append(text_of(text.map(words => Command.plain(words))))
  lines.append(["^", "exit"])
  bench.paste(lines.map(line => line[..]))
  expect bench.router.entered == lines.first_items(bench.router.entered.size)
  if dropped.is_empty() { expect bench.damage().all(damage => damage is :doubtful) }
}

test "one damaged key and one log message never change a short line of a banner" {
  letters = each(2..16).to_radix(2, 1)
  lines: List<Text> = ["banner motd ^", letters[1..], "^"]
  mishap = each(Mishap.dropped, :garbled, :doubled)
  framing = each(Framing.all)
  profile = Profile { ..ios(), can_redraw: framing is :unended or each(true, false) }
  for key in 0..lines[1].size {
    for at in 0..=lines[1].size {
      var bench = Bench.new([(opening_keys + key, mishap)], profile)
      bench.router.interruptions[opening_output + at] = framing
      bench.paste(lines.map(line => line[..]))
      expect bench.router.entered == lines.first_items(bench.router.entered.size)
    }
  }
}

test "a damaged key never changes a banner's line, beside a message whose stamp begins like it" {
  (stamp, keys) = each(
    ("*Mar  1 00:04:12: ", "*"),
    (".Mar  1 00:04:12: ", "."),
    ("000123: ", "00"),
    ("10:00:01: ", "10"),
  )
  lines: List<Text> = ["banner motd ^", keys + each("", "x"), "^"]
  mishap = each(Mishap.dropped, :garbled, :doubled)
  framing = each(Framing.all)
  profile = Profile { ..ios(), can_redraw: framing is :unended or each(true, false) }
  for key in 0..lines[1].size {
    for typed in 1..=lines[1].size {
      var bench = Bench.new([(opening_keys + key, mishap)], profile)
      bench.router.message = "{stamp}{fake_router.log_text}"
      bench.start(lines.map(line => line[..]))
      bench.run(until_keys: opening_keys + typed)
      bench.link.print(bench.router.print_log(framing))
      bench.run()
      expect bench.router.entered == lines.first_items(bench.router.entered.size)
    }
  }
}

// These are like the ends of a log message.
table StampKey | text: Str {
  zero         | "0"
  one          | "1"
  dot          | "."
  star         | "*"
  p            | "p"
  space        | " "
}

type StampKeys = List<StampKey> where it.size <= 5
type FirstByte = Int where 0 <= it < 8
type FirstInterruptions = List<(FirstByte, Framing)> where it.size <= 3

test "a damaged key and several log messages never change a banner's line, a byte at a time" (
  keys: StampKeys,
  damaged: FirstByte,
  is_doubled: Bool,
  interruptions: FirstInterruptions,
  setup: Setup,
  timing: Timing,
) {
  lines: List<Text> = ["banner motd ^", "{keys.map(key => key.text).join("")}x", "^"]
  var bench = bench_for(
    setup,
    timing,
    [(opening_keys + damaged, if is_doubled { :doubled } else { :dropped })],
    [],
  )
  for at in opening_output..opening_output + 300 { bench.link.stalls[:byte(at)] = 1ms }
  for (at, framing) in interruptions {
    // As above, a swallowed echo that nothing would show is left out.
    if framing is :unended and is_doubled and not setup.can_redraw { continue }
    bench.router.interruptions[opening_output + at] = framing
  }

  bench.paste(lines.map(line => line[..]))
  expect bench.router.entered == lines.first_items(bench.router.entered.size)
}

test "with a redraw, no run of log messages hides a banner's damaged key" {
  before = List.filled_by(each(0..=1), _ => each(Framing.all))
  after = List.filled_by(each(0..=2), _ => each(Framing.all))
  lines: List<Text> = ["banner motd ^", each("x", "xy"), "^"]
  key = each(0..lines[1].size)
  var bench = Bench.new([(opening_keys + key, :dropped)])
  bench.start(lines.map(line => line[..]))
  bench.run(until_keys: opening_keys + key + 1)

  // The router takes that key late, and up to twice, with messages on each side of the first echo.
  times = each(0..=2)
  for turn, framings in [before, after] {
    for framing in framings { bench.link.print(bench.router.print_log(framing)) }
    if turn < times {
      bench.link.print(bench.router.press(lines[1][key], bench.now()))
    }
  }

  bench.run()
  expect bench.router.entered == lines.first_items(bench.router.entered.size)
}

test "other output in a banner's line never gets it changed, however much of an erasure is dropped" {
  lines: List<Text> = ["banner motd ^", "Keep", "^"]
  var bench = Bench.new(profile: Profile {
    ..ios(),
    erase: each(EraseKey.all),
    can_redraw: each(true, false),
  })

  keys = opening_keys + each(1..=4)
  for key in keys..keys + each(0..10) { bench.router.mishaps[key] = :dropped }
  bench.start(lines.map(line => line[..]))
  bench.run(until_keys: keys)
  bench.link.print(each("", "\r\n") + each("Message from bo", fake_router.error) + each("", "\r\n"))
  bench.run(until_keys: keys + each(0, 99))
  for _ in 0..2 {
    if bench.typist.is_pasting() { bench.typist.pause() }
    if bench.typist.stop is not none { bench.typist.resume(none, bench.now()) }
    bench.run()
  }

  expect bench.router.entered == lines.first_items(bench.router.entered.size)
}

type BannerKey = Int where opening_keys <= it < 50
type BannerMishaps = List<(BannerKey, Mishap)> where it.size <= 8
type Pauses = List<KeyNumber> where it.size <= 2

test "whatever goes wrong in a banner, and however often it's resumed, just its lines are run" (
  text: Banner,
  mishaps: BannerMishaps,
  pauses: Pauses,
  setup: Setup,
  timing: Timing,
) {
  // As above, a lost echo is left out, and so is a swallowed one that nothing would show.
  var bench = bench_for(
    setup,
    timing,
    mishaps
      .filter(mishap => mishap.1 is not :echo_lost)
      .filter(
        mishap => setup.can_redraw or mishap.1 is not :log_before(:unended) | :log_after(:unended)
      )
      .map(((key, mishap)) => (Int(key), mishap)),
    [],
  )

  // A blank line's lost Enter can't always be seen, so each line ends in a letter.
  lines = ["banner motd ^"]
    + text.map(words => "{words.map(word => word.text).join("")}x")
    + ["^", "exit"]
  bench.start(lines.map(line => line[..]))
  for keys in pauses.sorted().map(key => Int(key)) + [999, 999] {
    bench.run(until_keys: keys)
    if bench.typist.is_pasting() { bench.typist.pause() }
    if bench.typist.stop is not none { bench.typist.resume(none, bench.now()) }
  }

  expect bench.router.entered == lines.first_items(bench.router.entered.size)

  // If a line looks like a log message or an error, its damaged echo can't be told from one.
  is_lookalike = text.any(words => words.has(:log) or words.has(:error))
  has_one_slip = mishaps.size == 1 and mishaps[0].1 is :garbled | :doubled
  if mishaps.is_empty() or (has_one_slip and not is_lookalike) {
    expect bench.router.entered == lines
  }
}
