import ./samples { formats, ios, link_log, starred_ios }

// A screen on which `keys` have been typed at the prompt, and nothing has been echoed yet.
fn after_typing(keys: Str, profile: Profile = ios(), prompt: Str = "R1#") -> Screen {
  var screen = Screen.new(Frozen.of(profile))
  _ = screen.hear("\r\n{prompt}")
  screen.begin_typing(prompt)
  for key in keys.bytes { screen.expect_key(key) }
  screen
}

fn echo_of(keys: Str, output: Str, profile: Profile = ios()) -> Echo {
  var screen = after_typing(keys, profile)
  _ = screen.hear(output)
  screen.echo()
}

test "an echo is compared with what was typed" {
  expect echo_of("vlan 10", "vlan 10") == :exact
  expect echo_of("vlan 10", "vlan ") == :behind(2)
  expect echo_of("vlan 10", "vlan 0") == :gapped
  expect echo_of("vlan 10", each("vlan 100", "vlan 1O", "vlan 10\x08", "vlan 10\r\n")) == :strange
}

test "a log message is picked out of the echo, wherever it falls and however it's framed" {
  keys = each("interface Serial0", "description *100% down: %LINK", "R1#show R1#")
  at = each(0..=keys.size)
  (before, after) = each(
    ("", "\r\n"),
    ("\r\n", "\r\n"),
    ("\n\r", "\n\r"),
    ("\r\n\r\n", "\r\n{link_log}\r\n"),
    ("\r\n", "\r\nR1#{keys[..at]}"),
    ("\r", "\r\n\rR1#{keys[..at]}"),
  )

  // Next to a "*", the message could also be one whose date has no mark.
  is_beside_star = (before == "" or after.contains(link_log))
    and (keys[..at].ends_with("*") or keys[at..].starts_with("*"))
  var screen = after_typing(keys, if is_beside_star { starred_ios() } else { ios() })
  var heard = List<Heard>()
  output = "{keys[..at]}{before}{link_log}{after}{keys[at..]}"
  for piece in output.bytes.chunks(each(1, 4096)) { heard.append(screen.hear(piece)) }
  expect screen.echo() == :exact
  expect not heard.is_empty() and heard.all(line => line == :log(link_log.bytes))
}

test "a log message doesn't hide a dropped key" {
  before = each("", "\r\n")
  expect echo_of("vlan 10", "vlan {before}{link_log}\r\n0") == :gapped
  expect echo_of("a*", "a{before}{link_log}\r\n", starred_ios()) == :behind(1)
  expect echo_of("a*", "a{before}{link_log}\r\n")
    == if before == "" { :doubtful } else { :behind(1) }
  expect echo_of("vlan 10", "vlan 1{before}{link_log}\r\nR1#vlan 1") == :behind(1)
}

test "a pasted line may look like a log message" {
  keys = "description {link_log}"
  expect echo_of(keys, "{keys}{each("", "\r\n")}{link_log}\r\n") == :exact
}

test "a line may be on the row still, behind an unended log message that looks like its echo" {
  line = "%SYS-5-CONFIG_I: xyz"
  var screen = after_typing(line, ios(), "")
  _ = screen.hear(line)
  screen.end_typing()
  _ = screen.hear("\r\n%SYS-5-CONFIG_I: x")
  expect screen.row_behind_log().text != line and screen.holds_last_line()
}

test "a log message that could be lending the echo a key leaves it in doubt until it's shown again" {
  profile = Profile { ..ios(), logs: formats([`{digits}: %{any}`]) }
  var screen = after_typing("vlan 10", profile)
  _ = screen.hear("vlan 1000123: %SYS-5-CONFIG_I\r\n")
  expect screen.echo() == :doubtful
  _ = screen.hear("\r\n000124: %SYS-5-CONFIG_I\r\n")
  expect screen.echo() == :doubtful
  _ = screen.hear("\r\nR1#vlan 1")
  expect screen.echo() == :behind(1)
}

test "output that a log message follows directly is still passed on" {
  var screen = after_typing("")
  expect screen.hear("\r\nip route 10.1{link_log}\r\n.0.0\r\n")
    == [:output("ip route 10.1".bytes), :log(link_log.bytes), :output(".0.0".bytes)]
}

test "a line that fits no log format isn't picked out" {
  var screen = after_typing("vlan 10")
  expect screen.hear("vlan\r\nhello\r\n 10") == [:output("hello".bytes)]
  expect screen.echo() == :strange
}

test "a line that never ends is broken" {
  var screen = Screen.new(Frozen.of(ios()))
  expect screen.hear("x".repeat(2 * max_raw_size + 1)).size == 2
  expect screen.row().text == "x"
}

test "a log message that could begin at too many places leaves the echo neither exact nor blamed" {
  var screen = after_typing("vlan 10")
  _ = screen.hear(
    "{each("vlan 10", "vlan 1", "vlan 10\r\n")}{"%".repeat(2000)}SYS-5-CONFIG_I: x\r\n"
  )
  expect screen.echo() == :doubtful and screen.may_be_misread()
  _ = screen.hear("\r\nR1#vlan 10")
  expect screen.echo() == :exact and not screen.may_be_misread()
}

test "what comes before each log message doesn't pile up on the row" {
  var screen = after_typing("")
  for number in 0..300 {
    _ = screen.hear("{number}: Jan  9 00:04:12: %SYS-5-CONFIG_I: x\r\n")
  }

  expect screen.row().text.size < 4096
}

test "an error is recognized once, however it meets the echo and log messages" {
  output = each(
    "vlan\r\n% Invalid input\r\n",
    "vlan% Invalid input\r\n",
    "vlan\r\n{link_log}\r\n% Invalid input\r\n",
    "vlan\r\n% Inv\r\n{link_log}\r\nalid input\r\n",
    "vlan\r\n% Invalid input{link_log}\r\n",
    "vlan\r\n{link_log}% Invalid input\r\n",
    "vlan\r\n\x1b[31m% Invalid input\x1b[0m\r\n",
  )
  var screen = after_typing("vlan")
  if each(true, false) { screen.end_typing() }
  heard = screen.hear("{output}\r\n{link_log}\r\n")
  expect heard.filter(line => line is :error(_)) == [:error("% Invalid input".bytes)]
  expect not screen.shows_error()
}

// The line is made of the same characters as the error and the message, but never holds either.
test "an error or a log message is known after any part of the echo of a line with no prompt" {
  digits = each(2..64).to_radix(2, 1)
  profile = Profile { ..ios(), errors: formats(["0 1"]), logs: formats(["1 0"]) }
  line = "x {digits[1..].replace("0", "0- ").replace("1", "1- ")}"
  (output, heard) = each(("0 1", Heard.error("0 1".bytes)), ("1 0", :log("1 0".bytes)))
  for at in 0..=line.size {
    for gap in ["", "\r\n"] {
      var screen = after_typing(line, profile, "")
      expect screen.hear("{line[..at]}{gap}{output}\r\n") == [heard]
    }
  }
}

test "an error may quote a log message" {
  var screen = after_typing("", Profile { ..ios(), errors: formats([`Refused "{any}"`]) })
  quoted = "Refused \"{link_log}\""
  expect screen.hear("\r\n{quoted}\r\n").last() == :error(quoted.bytes)
}

test "a log message that could begin at any byte doesn't hide the error that it cuts" {
  var screen = after_typing("", Profile { ..ios(), logs: formats([`{any}%LINK{any}`]) })
  error = "% Invalid input"
  at = each(0..=error.size)
  heard = screen.hear("\r\n\r\n{error[..at]}{link_log}{each("", "\r\n")}{error[at..]}\r\n")
  expect heard.count(line => line is :error(_)) == 1
}

test "output that only begins like an error isn't one, and nor are two lines that would make one" {
  output = each(
    "% In\r\n{link_log}\r\nterface is up\r\n",
    "% In\r\n{link_log}terface is up\r\n",
    "% In\r\nvalid input\r\n",
    "% In\r\n{link_log}\r\nva\r\nlid input\r\n",
  )
  var screen = after_typing("")
  expect screen.hear("\r\n{output}").all(line => line is not :error(_))
}

test "a line that fits a log format and an error format is both" {
  var screen = after_typing("vlan", Profile { ..ios(), errors: formats([`{any}-3-{any}`]) })
  expect screen.hear("vl\r\n{link_log}\r\nan") == [:log(link_log.bytes), :error(link_log.bytes)]
  expect screen.echo() == :exact
}

test "an error's words in a pasted line or inside other output aren't an error" {
  keys = "description % Invalid input"
  var screen = after_typing(keys)
  heard_in_echo = screen.hear("description {link_log}\r\n% Invalid input{link_log}\r\n")
  expect heard_in_echo.all(line => line is :log(_)) and not screen.shows_error()
  screen.end_typing()
  heard = screen.hear("\r\n{link_log}\r\n {keys}\r\n")
  expect heard == [:log(link_log.bytes), :output(" {keys}".bytes)]
}

test "an error's words in a line whose echo then goes wrong aren't an error, and don't hide one" {
  keys = "description % Invalid input"
  var screen = after_typing(keys)
  heard = screen.hear("{keys}t{each("", "\r\n{link_log}\r\n")}")
  expect heard.all(line => line is not :error(_)) and not screen.shows_error()
  expect screen.hear("% Unknown command\r\n") == [:error("% Unknown command".bytes)]
}

test "a redrawn prompt isn't taken for the echo of a line that holds the prompt" {
  var screen = after_typing("R1#")
  _ = screen.hear("{each("", "\r\n{link_log}\r\n")}R1#")
  screen.end_typing()
  expect screen.sight() == :input("R1#".bytes)
  _ = screen.hear("\r\nR1#\r\n{link_log}\r\nR1#")
  expect screen.sight() == :prompt("R1#".bytes)

  screen.begin_typing("R1#")
  for key in "R1#".bytes { screen.expect_key(key) }
  expect screen.echo() == :behind(3)
}

type Piece = text(List<u8>) | log | error | prompt | line_break | erasure | key(u8) | enter

test "any output can be heard, and in whatever pieces it comes" (pieces: List<Piece>) {
  set_time_limit(120s)
  var whole = after_typing(""), bytewise = after_typing("")
  for piece in pieces {
    output: List<u8> = match piece {
      :text(bytes) => bytes
      :log => link_log.bytes
      :error => "% Invalid input".bytes
      :prompt => "R1#".bytes
      :line_break => "\r\n".bytes
      :erasure => "\x08 \x08".bytes
      :key(key) => {
        whole.expect_key(key)
        bytewise.expect_key(key)
        [key]
      }
      :enter => {
        whole.end_typing()
        bytewise.end_typing()
        []
      }
    }

    var heard = List<Heard>()
    for byte in output { heard.append(bytewise.hear([byte])) }
    expect whole.hear(output) == heard
    expect whole.sight() == bytewise.sight() and whole.echo() == bytewise.echo()
  }
}

test "the bell shows that no key is held, but only erased columns clear an interrupted row" {
  (reply, is_cleared) = each(("\x07", false), ("\x1b[4D\x1b[K", true))
  var screen = after_typing("vlan")
  _ = screen.hear("vlan\r\n{link_log}\r\n")
  screen.await_erasure()
  _ = screen.hear(reply)
  expect screen.erased_columns() >= 4 and screen.shows_cleared_line() == is_cleared
}
