// Runs the built relay on real sockets, with many consoles at once and with the largest pastes.
import codec
import exec
import io
import net
import settings
import system
import tasks
import server/listener
import /demo/fake_router { Mishap, Router }

const console_count = 20

fn check(is_true: Bool, what: Str) {
  if not is_true { panic("failed: {what}") }
}

fn token(name: Str) -> Text { "a-long-enough-token-for-{name}" }

fn tokens(names: [Text]) -> Text { names.map(name => "{name}:{token(name)}").join(",") }

fn main() {
  program = Env.get("PROGRAM") else panic("PROGRAM isn't set")
  port = settings.port("PORT") else panic("PORT isn't set")
  ports = Ports { engineers: port, consoles: net.Port(port + 1) }
  names = List.filled_by(console_count, number => "r{number}")
  io.save("profiles.json", profiles(names))

  command = exec.any_program(program, [
    "--engineers",
    "127.0.0.1:{ports.engineers}",
    "--consoles",
    "127.0.0.1:{ports.consoles}",
    "--profiles",
    "profiles.json",
  ])
  start = exec.Start {
    output: :pipe,
    error: :inherit,
    settings: [
      exec.EnvVar { name: "CONSOLE_TOKENS", value: system.any_setting(tokens(names)) },
      exec.EnvVar { name: "ENGINEER_TOKENS", value: system.any_setting(tokens(["ann"])) },
    ],
  }

  :started(relay) = exec.start(command, start) else panic("the relay didn't start")
  var banner = List<u8>()
  while banner.count(byte => byte == '\n') < 2 {
    banner.append(Exec.stream(relay, :output)?.next() else panic("the relay didn't start"))
  }

  _ = tasks.map(names, name => paste_through_mishaps(ports, name))
  hold_back_enter_while_busy(ports, "r2")
  read_longest_lines(ports, "r3")
  paste_the_largest(ports, "r0", 100_000, "x".repeat(83))
  paste_the_largest(ports, "r1", 8192, "x".repeat(1024))
  paste_the_largest(ports, "r6", 8192, "?".repeat(1024))
  answer_from_the_most(ports, "r4", 99_999, 70)
  answer_from_the_most(ports, "r5", 8191, 1000)
  check(exec.stop(relay, :term, 10s) is :exited(0), "the relay stops cleanly")
}

data Ports { engineers: net.Port, consoles: net.Port }

fn profiles(names: [Text]) -> Text {
  """
    [\{
      "consoles": [{names.map(name => "\"{name}\"").join(", ")}],
      "prompts": ["R1#"], "errors": ["% \{any}"], "pagers": [" --More-- "],
      "questions": ["\{any}]: "], "confirms": ["\{any}[confirm]"], "quoted": "?",
      "logs": ["*Mar \{any}", "\{any}%SLOW\{any}"],
      "min_gap_ms": 0, "first_gap_ms": 0, "max_gap_ms": 2, "settle_ms": 5, "prompt_timeout_ms": 60000
    }]
    """
}

fn dial_in(ports: Ports, name: Str) -> net.Conn {
  console = net.connect("127.0.0.1", ports.consoles)
  console.add("console {token(name)}\n{fake_router.prompt}".bytes)
  console
}

// Plays the router while the engineer does her work, and returns the lines that it ran.
fn with_console(ports: Ports, name: Str, take router: Router, work: concurrent fn()) -> List<Text> {
  console = dial_in(ports, name)
  var played = router

  // It fails when it's canceled.
  tasks.cancel_when(() => play(console, edit played) catch _ {}, work)
  played.entered
}

fn play(console: net.Conn, edit router: Router) {
  while console.next() is some(keys) {
    console.add(keys.map(key => router.press(key, Clock.monotonic())).join("").bytes)
  }
}

// Sends the commands, and returns the news up to the first line that begins with `last`.
fn ask(edit engineer: listener.Connection, commands: Str, last: Str) -> List<Text> {
  engineer.send(commands)
  var news = List<Text>()
  loop {
    line = engineer.read_line(1 << 20).utf8_lossy()
    news.push(line)
    if line.starts_with(last) { return news }
    check(
      not ["refused", "stopped", "console disconnected"].any(bad => line.starts_with(bad)),
      line,
    )
  }
}

fn as_engineer(
  ports: Ports,
  name: Str,
  work: fn(edit listener.Connection) fails listener.EndReason,
) {
  socket = net.connect("127.0.0.1", ports.engineers) catch e { panic("{e}") }
  var engineer = listener.wrap_outgoing(socket.id(), 60s)
  {
    _ = ask(edit engineer, "/attach {name} {token("ann")}\n", "screen R1#")
    work(edit engineer)
  } catch e {
    panic("{name}: {e}")
  }
}

fn paste_through_mishaps(ports: Ports, name: Str) {
  lines = List.filled_by(40, number => if number == 20 {
    "show run"
  } else {
    "description {name}/{number}"
  })

  mishaps: [(Int, Mishap)] = [
    (5, :dropped),
    (90, :log_before(:own_line)),
    (200, :log_after(:with_redraw)),
  ]
  entered = with_console(ports, name, Router { mishaps: Map.of_pairs(mishaps) }, () => {
    as_engineer(ports, name, engineer => {
      news = ask(edit engineer, "/paste\n{lines.join("\n")}\n/end\n", "done: 40 ok")
      check(news.count(line => line.starts_with("log ")) == 2, "the log messages are picked out")
    })
  })

  check(entered == lines, "{name} ran its own lines")
}

// Returns a log message of that many bytes. It's slow to read, since it could begin at any of them.
fn slow_log(size: Size) -> Text { "%SLOW\r\n".pad_start(size, 'y') }

// The router never falls silent, though each message takes the relay longer than `settle_ms`. Its
// reads are likely to end where a message does, with an exact echo on the row.
fn hold_back_enter_while_busy(ports: Ports, name: Str) {
  console = dial_in(ports, name)
  as_engineer(ports, name, engineer => {
    _ = ask(edit engineer, "/paste\nx\n/end\n", "pasting")
    start = "x\r\n{fake_router.log}\r\n"
    logs = slow_log(1024 - start.size) + slow_log(1024).repeat(31)
    {
      check(console.next() is some(['x']), "the line is typed")
      console.add("{start}{logs}{fake_router.error}\r\n".bytes)
    } catch e {
      panic("{e}")
    }

    stop = ask(edit engineer, "", "stopped").last() else panic("that line is the last")
    check(stop.starts_with("stopped before line 1"), "no Enter is sent, but it {stop}")
  })
}

// These are text, the pieces of each kind of format, and each kind of code that draws a row.
const units: [Str] = [
  "y", " ", "*Mar ", "%SLOW", "% ", "R1#", " --More-- ", "\x00", "\x08", "\r", "\x1b[2K",
  "\x1b[99C",
]

// Every other console waits while one's output is read, so no line may take long, whatever it
// holds.
fn read_longest_lines(ports: Ports, name: Str) {
  console = dial_in(ports, name)
  as_engineer(ports, name, engineer => {
    for first, unit in units {
      for other in units[first..] {
        line = "{unit}{other}".repeat(32_000 / (unit.size + other.size))
        started_at = Clock.monotonic()
        console.add("R1#{fake_router.log}\r\n{line}%SLOW\r\n\r\nthe end\r\n".bytes) catch e {
          panic("{e}")
        }

        _ = ask(edit engineer, "", "out the end")
        took = Clock.monotonic() - started_at
        check(took < 3s, "a line of {codec.hex(unit + other)} is read in time, but it took {took}")
      }
    }
  })
}

// Typing all of it would take minutes, so its first line fails, and the engineer skips to its last.
fn paste_the_largest(ports: Ports, name: Str, count: Size, line: Str) {
  entered = with_console(ports, name, Router {}, () => {
    as_engineer(ports, name, engineer => {
      _ = ask(
        edit engineer,
        "/paste\nbad\n{"{line}\n".repeat(count - 1)}/end\n",
        "stopped at line 1",
      )
      _ = ask(edit engineer, "/resume {count}\n", "done: 1 ok, 1 failed")
      account = ask(edit engineer, "/report\n", "account total")
      check(account.count(news => news.ends_with(line)) == count - 1, "the account has every line")
    })
  })

  check(entered == ["bad", line], "the router ran the first and last lines")
}

// The question is as long as a row can be, and nearly has each answer's words. Only the last fits.
fn answer_from_the_most(ports: Ports, name: Str, count: Size, size: Size) {
  var router = Router {}
  router.asks["x"] = ["{"a".repeat(32_000)} Save? [no]: "]
  misfits = "/when {"a".repeat(size)}b => no\n".repeat(count - 1)
  entered = with_console(ports, name, router, () => {
    as_engineer(ports, name, engineer => {
      _ = ask(edit engineer, "/paste\nx\n{misfits}/when Save? => yes\n/end\n", "pasting 1 line")
      started_at = Clock.monotonic()
      news = ask(edit engineer, "", "done: 1 ok")
      took = Clock.monotonic() - started_at
      check(took < 3s, "the answer is found in time, but it took {took}")
      check(news.any(line => line.ends_with(`with "yes"`)), "the last answer is given")
      account = ask(edit engineer, "/report\n", "account total")
      check(account.count(line => line.contains(" not used: ")) == count - 1, "the rest are unused")
    })
  })

  check(entered == ["x"], "the router ran no answer")
}
