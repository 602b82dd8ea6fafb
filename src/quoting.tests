// Pastes at a router that takes "?" as a call for help, unless Ctrl-V comes just before it.
import /demo/fake_router { Framing, Mishap, bits, proceed }
import ./bench { Bench, asking }
import ./desk { Desk }
import ./paste { Line }
import ./profile { EraseKey, Profile }
import ./rig { Rig }
import ./samples { any_profile, ctrl_v, ios, stamps }
import ./setup { Letters, Millis }

// Runs until the router has had a Ctrl-V, and not yet the character that it's for.
fn Bench.run_to_ctrl_v(edit self) {
  while not @router.is_quoting {
    expect @typist.is_pasting()
    @run(until_keys: @router.keys.size + 1)
  }
}

fn Bench.has_had_help(self) -> Bool { @events.has(:heard(:output(fake_router.help.bytes))) }

test "a question mark that isn't quoted gets help on every try, and its line is never entered" {
  var bench = Bench.new(profile: Profile { ..ios(), quoted: "" })
  bench.paste([each("why?", "a?b")])
  expect bench.has_had_help() and bench.typist.stop?.reason is some(:damaged(_))
  expect bench.router.entered.is_empty()
}

test "Ctrl-V keeps to the pace, and doesn't count toward a line's size" {
  var bench = Bench.new(profile: Profile { ..ios(), min_gap_ms: 20 })
  bench.router.min_gap = 20ms
  line = "a?".repeat(paste.max_line_size / 2)
  bench.paste([line])
  expect bench.keys() == "{line.replace("?", "{ctrl_v}?")}\r" and bench.router.entered == [line]
}

test "a confirm and a pager get just their one key, even if it's a quoted one" {
  var bench = asking([proceed], Profile { ..ios(), quoted: " ?" })
  bench.paste(["x", "/when reload => ?", "show run"])
  expect bench.keys() == "x\r?show{ctrl_v} run\r       " and bench.has_finished()
}

test "a line is retyped if any one key is damaged, be it a Ctrl-V or the character after one" {
  line = each("?", "??", "a?", "?a", "a??b")
  key = each(0..line.size + line.count("?"))
  mishap = each(Mishap.dropped, :garbled, :doubled)
  var bench = Bench.new([(key, mishap)], any_profile())
  bench.link.latency = each(3ms, 200ms)
  bench.paste([line, ""])
  expect bench.router.entered == [line, ""] and bench.has_finished()

  // A question mark's double only gets help, which leaves the line as it should be.
  expect bench.damage().size == 1 or (mishap is :doubled and bench.has_had_help())
}

test "an answer is retyped if any one key is damaged, be it a Ctrl-V or the character after one" {
  var bench = asking([bits], any_profile())
  bench.router.mishaps["x\r".size + each(0.."{ctrl_v}?a{ctrl_v}?".size)] =
    each(Mishap.dropped, :garbled)
  bench.paste(["x", "/when bits => ?a?", "exit"])
  expect bench.router.answers == [(bits, "?a?")] and bench.router.entered == ["x", "exit"]
}

// After "vlan 1", some stamps leave the row in doubt, which would otherwise call for a redraw.
test "a log message after a Ctrl-V never keeps it from its character, and isn't blamed" {
  line = each("?", "vlan 1?", "a.?b")
  var bench = Bench.new(profile: Profile { ..ios(), can_redraw: each(true, false) })
  bench.router.message = "{each(stamps())}{fake_router.log_text}"
  bench.start([line])
  bench.run_to_ctrl_v()
  bench.link.print(bench.router.print_log(each(Framing.after_echo, :own_line, :with_redraw)))
  bench.run()
  expect bench.keys().count(ctrl_v) == bench.keys().count("{ctrl_v}?")
  expect bench.router.entered == [line] and not bench.has_had_help()
  expect bench.damage().all(damage => damage is :doubtful) and bench.typist.pace.gap <= 20ms
}

test "a log message that stalls, or whose line doesn't end, never keeps a Ctrl-V from its character" {
  var bench = asking([bits])
  bench.start(each(["a?b"][..], ["x", "/when bits => a?b"]))
  bench.run_to_ctrl_v()
  bench.link.stalls[:byte(bench.link.printed + 9)] = each(0s, 500ms)
  bench.link.print(bench.router.print_log(each(Framing.own_line, :unended)))
  bench.run()
  expect bench.keys().count(ctrl_v) == 1 and bench.keys().contains("a{ctrl_v}?")
  expect bench.has_finished() and bench.damage().is_empty()
}

// This router takes "$" even without Ctrl-V, so that row looks exact.
test "a damaged Ctrl-V is seen even if a log message swallows its echo" {
  (mishap, echo) = each((Mishap.doubled, "a^V"), (:garbled, "a~"))
  var bench = Bench.new([(1, mishap)], Profile { ..ios(), quoted: "$?" })
  bench.router.interruptions =
    Map.of_pairs([("a".size, Framing.unended), (echo.size, each(Framing.after_echo, :own_line))])
  line = each("a$", "a?")
  bench.paste([line])
  expect bench.router.entered == [line]
}

// The "?" is dropped, so the first erase key is taken as text, and a message swallows its echo.
// Then the rest of the erasure is dropped, and so is the redraw.
test "an erase key that was taken as text is never left on a row that looks empty" {
  var bench = Bench.new([1, 3, 4, 5, 6].map(key => (key, Mishap.dropped)))
  bench.router.interruptions[0] = :unended
  bench.start(["?"])
  bench.run(until_keys: 3)
  bench.link.print(bench.router.print_log(:own_line))
  bench.run()
  expect bench.router.entered == ["?"]
}

test "a log message just before a question mark costs no key" {
  var bench = Bench.new([(1, :log_after(each(Framing.after_echo, :own_line, :with_redraw)))])
  bench.paste(["a?"])
  expect bench.keys() == "a{ctrl_v}?\r"
}

// Stops the paste just after a Ctrl-V, and checks that not even its character follows.
fn Bench.stop_after_ctrl_v(edit self) {
  @run_to_ctrl_v()
  keys = @keys()
  match each("pause", "error", "console") {
    "pause" => @typist.pause()
    "error" => @link.print("\r\n{fake_router.error}\r\n{fake_router.prompt}{@router.buffer}")
    else => {
      @typist.lose_console()
      @link.print("\r\n{fake_router.prompt}{@router.buffer}")
    }
  }

  @run()
  expect @keys() == keys and @typist.stop is not none
}

test "a Ctrl-V that a stop leaves behind is erased before any other line, though it can't be seen" {
  line = each("?", "a?")
  var bench = Bench.new(profile: any_profile())
  bench.start([line])
  bench.stop_after_ctrl_v()
  expect bench.typist.type_by_hand(:line([]), bench.now()) fails :has_input
  next = each(line, "", "exit")
  match each("go on", "new paste", "by hand") {
    "go on" if next == line => bench.typist.resume(none, bench.now())
    "go on" => bench.typist.fix(0, Line(next.bytes), bench.now())
    "new paste" => {
      bench.typist.abort()
      expect bench.typist.has_keys_to_erase()
      bench.start([next])
    }
    else => {
      bench.type_by_hand(:erase)
      expect bench.router.buffer == "" and not bench.router.is_quoting
      bench.typist.fix(0, Line(next.bytes), bench.now())
    }
  }

  bench.run()
  expect bench.router.entered == [next] and bench.damage().is_empty() and not bench.has_had_help()
}

test "an erasure after a Ctrl-V has two keys to spare, as any other does" {
  var bench = Bench.new(profile: any_profile())
  bench.start(["a?"])
  bench.run_to_ctrl_v()
  for key in 0..2 {
    bench.router.mishaps[bench.router.keys.size + key] = :dropped
  }

  bench.typist.pause()
  bench.type_by_hand(:erase)
  expect bench.router.buffer == "" and not bench.router.is_quoting
}

test "an answer that is paused after a Ctrl-V is erased and typed again" {
  text = each("?", "a?")
  var bench = asking([bits], any_profile())
  bench.start(["x", "/when bits => {text}"])
  bench.run_to_ctrl_v()
  bench.typist.pause()
  bench.resume()
  expect bench.router.answers == [(bits, text)] and bench.damage().is_empty()
}

// The row looks empty all along, until the "^U" or "^H" comes with a log message inside it.
test "on a slow link, the echo of an erase key that was taken as text isn't blamed on the next try" {
  var bench = asking([bits], Profile { ..any_profile(), first_gap_ms: each(20, 51) })
  bench.link.latency = 256ms
  bench.start(each(["?"][..], ["x", "/when bits => ?"]))
  bench.run_to_ctrl_v()
  bench.router.interruptions[bench.router.printed + 1] = :after_echo
  bench.typist.pause()
  bench.resume()
  expect bench.has_finished() and bench.damage().is_empty()
}

test "a quoted character is held back if its question goes away after the Ctrl-V" {
  var bench = asking([bits, "Wait.\r\n{proceed}"][..each(1, 2)], any_profile())
  bench.start(["x", "/when bits => {each("?", "a?")}", "/when reload => y", ""])
  bench.run_to_ctrl_v()
  bench.link.stalls[:byte(bench.link.printed + "\r\nWait.\r\n".size)] = each(0s, 500ms)
  bench.link.print(bench.router.time_out())
  bench.run()
  expect bench.keys().ends_with(ctrl_v) and bench.typist.stop?.reason is some(:question_gone(_))
  bench.resume()
  expect bench.router.answers.all(answer => answer == (proceed, "y"))
  expect bench.router.entered == ["x", ""]
}

const help_start = "\r\n{fake_router.help}"

test "a last question mark whose Ctrl-V was lost is retyped, though its help is slow to begin" {
  var desk = Desk.new()
  desk.router.mishaps["description why".size] = :dropped
  desk.link.stalls[:text(help_start)] = each(80ms, 200ms, 800ms)
  desk.paste(["description why?"])
  desk.run()
  expect desk.router.entered == ["description why?"]
  expect desk.account()[0] == "line 1 ok after 1 retype: description why?"
}

type KeyNumber = Int where 0 <= it < 16
type HelpDelay = Int where 0 <= it < 1000
type Drops = List<KeyNumber> where it.size <= 2

test "whichever Ctrl-V is lost, help that begins within the echo's timeout costs no question mark" (
  letters: Letters,
  is_answer: Bool,
  dropped: Drops,
  logged: (KeyNumber, Framing)?,
  delay: HelpDelay,
  latency: Millis,
  erase: EraseKey,
  can_redraw: Bool,
) {
  var desk = Desk.new(Profile { ..ios(), erase, can_redraw })
  text = letters.map(is_a => if is_a { "a" } else { "?" }).join("")
  desk.router.asks["ask"] = [bits]
  desk.paste(if is_answer { ["ask", "/when bits => {text}"][..] } else { [text[..]][..] })
  if is_answer { desk.run(until_keys: "ask\r".size) }

  first_key = desk.router.keys.size
  if logged is some((key, framing)) {
    desk.router.mishaps[first_key + key / 3] = :log_before(framing)
  }

  for key in dropped { desk.router.mishaps[first_key + key / 3] = :dropped }
  desk.link.stalls[:text(help_start)] = Duration.from_ms(delay)
  desk.link.latency = Duration.from_ms(latency)
  desk.run()
  read = if is_answer { desk.router.answers.map(answer => answer.1) } else { desk.router.entered }
  expect read.all(line => line == text)

  // A lost Enter isn't repeated, and a log message may stop the paste.
  has_lost_enter = dropped.any(key => desk.router.keys.get(first_key + key / 3) == '\r')
  if logged is none and not has_lost_enter { expect read == [text] }
}

test "only a line that ends in a quoted character waits for help" {
  (line, is_slow) = each(("why?", true), ("a?b", false), ("why? ", false))
  var desk = Desk.new()
  desk.paste([line])
  desk.run_for(500ms)
  expect desk.router.entered.is_empty() == is_slow
}

test "the wait for help doesn't count toward the prompt's timeout" {
  var desk = Desk.new(Profile { ..ios(), prompt_timeout_ms: 1001 })
  desk.link.latency = 200ms
  desk.paste(["why?"])
  desk.run()
  expect desk.is_done()
}
