// These tests run the real main on a simulated network and clock.
import tasks
import server/scenarios { checkpoint, close, connect_to, send_sigterm, wait, write_bytes }
import /demo/fake_router { Router, bits, proceed, save }
import ./samples { ctrl_v }

with scenarios

const console_port = 7001

fn with_relay(scene: fn()) { with_profiles(samples.profiles_json, scene) }

const usual_tokens: [Str] = [
  "CONSOLE_TOKENS=edge:token-of-the-console-edge,core:token-of-the-console-core",
  "ENGINEER_TOKENS=ann:token-of-the-engineer-ann,bo:token-of-the-engineer-bo",
]

fn with_profiles(
  profiles: [u8],
  scene: fn(),
  autostart: Bool = true,
  tokens: [Str] = usual_tokens,
) {
  scenarios.run(
    main,
    autostart,
    settings: [
      "--engineers",
      "127.0.0.1:8090",
      "--consoles",
      "127.0.0.1:{console_port}",
      "--profiles",
      "profiles.json",
      tokens[0],
      tokens[1],
    ],
    files: [("profiles.json", profiles)],
    scene,
  )
}

// Sends text on the named connection, which stays open, and returns what arrives within a second.
fn send(connection: Str, text: Str) -> Text {
  write_bytes(connection, text, 1s).bytes().utf8_lossy()
}

fn receive(connection: Str) -> Text { send(connection, "") }

fn attach(engineer: Str, console: Str) -> Text {
  send(engineer, "/attach {console} token-of-the-engineer-{engineer}\n")
}

fn dial_in(console: Str) {
  connect_to(console, console_port)
  expect send(console, "console token-of-the-console-{console}\n") == ""
}

// Has the console "edge" show a prompt, and attaches Ann to it.
fn sit_down() {
  dial_in("edge")
  expect send("edge", fake_router.prompt) == ""
  expect attach("ann", "edge").ends_with("screen R1#\n")
}

// Plays the console until it has been sent nothing for two seconds.
fn play(edit router: Router, console: Str = "edge") {
  var output = ""
  loop {
    keys = write_bytes(console, output, 2s).bytes()
    if keys.is_empty() { return }
    output = keys.map(key => router.press(key, Clock.monotonic())).join("")
  }
}

// Sends Ann's commands while playing the console, and returns all the news that follows.
fn ann_says(commands: Str, edit router: Router) -> Text {
  (_, news) = tasks.all(() => play(edit router), () => send("ann", commands))
  news + receive("ann")
}

test "an engineer is told when her console comes and goes" {
  with_relay(() => {
    expect attach("ann", "edge").starts_with("status console disconnected")
    dial_in("core")
    dial_in("edge")
    expect receive("ann") == "console connected\n"
    wait(5m)
    expect send("ann", "/status\n").starts_with("status console connected")
    close("edge")
    expect receive("ann") == "console disconnected\n"
  })
}

test "a wrong token or console is refused" {
  with_relay(() => {
    expect send("a", "/attach edge token-of-the-console-edge\n/status\n") == "bye wrong token\n"
    expect attach("ann", "nowhere") == "bye no such console\n"
  })
}

test "a console that is refused, or dials the wrong port, is sent nothing" {
  with_relay(() => {
    if each(true, false) { connect_to("edge", console_port) }
    reply = write_bytes("edge", each("console token-of-the-engineer-ann\n", "Router>\r\n"), 1s)
    expect reply.bytes().is_empty() and reply.is_closed()
  })
}

test "of two engineers who attach at once, only one gets the console" {
  with_relay(() => {
    replies = simulate(only: [], () => tasks.map(["ann", "bo"], name => attach(name, "edge")))
    expect replies.count(reply => reply.starts_with("status")) == 1
    expect replies.count(reply => reply.ends_with("is attached to that console\n")) == 1
  })
}

test "a newer connection takes over from an older one" {
  with_relay(() => {
    dial_in("edge")
    _ = attach("ann", "edge")
    expect send("laptop", "/attach edge token-of-the-engineer-ann\n").starts_with("status")
    expect receive("ann").starts_with("bye you attached again")

    connect_to("redialed", console_port)
    _ = send("redialed", "console token-of-the-console-edge\n")
    expect write_bytes("edge", "", 1s).is_closed()
    expect receive("laptop") == "console disconnected\nconsole connected\n"

    expect send("laptop", "/quit\n") == "bye\n"
    expect attach("bo", "edge").starts_with("status console connected")
  })
}

test "an order that races with a takeover is typed only if it came first" {
  with_relay(() => {
    sit_down()
    (_, laptop) = simulate(
      only: [],
      () => tasks.all(
        () => send("ann", "/paste\nx\n/end\n"),
        () => send("laptop", "/attach edge token-of-the-engineer-ann\n"),
      ),
    )
    came_first = laptop.contains("0 of 1 lines entered")
    expect came_first or laptop.contains("no paste under way")
    expect receive("edge").starts_with("x") == came_first
  })
}

test "a shutdown says how far a paste got, and sends nothing to the console" {
  with_relay(() => {
    sit_down()
    _ = send("ann", "/paste\nx\ny\n/end\n")
    expect receive("edge") == "x" and send("edge", "x") == "\r"
    expect receive("console at the wrong port") == ""  // This connects, and says nothing.
    since = checkpoint()
    send_sigterm()
    expect since.exit_codes() == [0]
    expect checkpoint().at - since.at < 1000
    expect since.was_logged("its paste stopped before line 2")

    news = receive("ann")
    expect news.contains("1 of 2 lines entered") or news.contains("stopped at line 1")
    expect news.ends_with("bye the relay is shutting down\n")
    expect receive("edge") == "" and receive("console at the wrong port") == ""
  })
}

test "a paste reaches the router, and the engineer hears of each line and log message" {
  with_relay(() => {
    sit_down()
    var router = Router { mishaps: Map.of_pairs([("sho".size, :log_before(:own_line))]) }
    expect ann_says("/paste\r\nshow version\r\n/status\r\n/end\r\n", edit router).lines() == [
      "pasting 2 lines",
      "log {fake_router.log}",
      "out IOS 12.1",
      "line 1 ok: show version",
      "line 2 ok: /status",
      "done: 2 ok, 0 failed, 0 unconfirmed, 0 not entered",
      "screen R1#",
    ]
    expect router.entered == ["show version", "/status"]
  })
}

test "output is drawn as a terminal would, and any other byte is escaped" {
  with_relay(() => {
    sit_down()
    _ = send("ann", "/paste\nshow version\n/end\n")
    var keys = receive("edge")
    while not keys.ends_with("\r") { keys = send("edge", keys) }
    expect send("edge", "\r\ncafé\x1b[A\r\n\x1b[1mIOS\x1b[0m\r\nR1#") == ""
    expect receive("ann").lines()[..3]
      == [`out caf\xc3\xa9\x1b[A`, "out IOS", "line 1 ok: show version"]
  })
}

test "before any paste, the account is empty, and orders about one are refused" {
  with_relay(() => {
    sit_down()
    for (command, reply) in [
      ("/report", "account total: 0 ok, 0 failed, 0 unconfirmed, 0 not entered"),
      ("/pause", "refused no paste is running"),
      ("/abort", "refused no paste is running"),
      ("/fix 1 a", "refused no paste is stopped"),
      ("/paste\n/end", "refused the paste is empty"),
      ("/key ab", "refused that isn't a command"),
    ] {
      expect send("ann", "{command}\n") == "{reply}\n"
    }

    expect receive("edge") == ""
  })
}

test "nothing is typed of a paste that is refused, unfinished or not announced" {
  with_relay(() => {
    sit_down()
    expect send("ann", "/paste\na\n\tb\n/quit\n/end\n").starts_with("refused line 2 has a tab")
    expect send("ann", "/paste\n{"x".repeat(5000)}\n/end\n").starts_with("refused line 1 has more")
    expect send("ann", "/paste\na\n/abort\n") == "refused the paste was aborted\n"
    expect send("ann", "vlan 10\n") == "refused that isn't a command\n"
    expect send("ann", "/paste\nvlan 10\n") == ""
    close("ann")
    expect receive("edge") == ""

    _ = attach("bo", "core")
    expect send("bo", "/paste\na\n/end\n") == "refused the console isn't connected\n"
  })
}

test "a paste goes on without the engineer, and a second one can't cut in" {
  with_relay(() => {
    sit_down()
    var router = Router {}
    (_, news) = tasks.all(
      () => play(edit router),
      () => send("ann", "/paste\nvlan 10\n/end\n/paste\nvlan 20\n/end\n/quit\n"),
    )
    expect news == "pasting 1 line\nrefused the relay is still typing\nbye\n"
    expect router.entered == ["vlan 10"]
    _ = attach("bo", "edge")
    expect send("bo", "/report\n").starts_with("account line 1 ok: vlan 10\n")
  })
}

test "a paste stops when its console is lost, and stays stopped when it's back" {
  with_relay(() => {
    sit_down()
    _ = send("ann", "/paste\nvlan 10\n/end\n")
    close("edge")
    expect receive("ann")
      == "console disconnected\nstopped before line 1: the console disconnected\n"
    dial_in("edge")
    expect send("edge", fake_router.prompt) == ""
  })
}

test "what an aborted paste left while its console was away is erased by the next paste" {
  with_relay(() => {
    sit_down()
    var router = Router {}, echo = ""
    _ = send("ann", "/paste\nno vlan 7000\n/end\n")
    while router.buffer != "no vlan 7" {
      keys = send("edge", echo).bytes.first_items("no vlan 7".size - router.buffer.size)
      echo = keys.map(key => router.press(key, Clock.monotonic())).join("")
    }

    close("edge")
    _ = receive("ann")
    expect send("ann", "/abort\n") == "aborted\n"
    dial_in("edge")
    expect send("edge", "R1#no vlan 7") == ""
    _ = receive("ann")
    expect send("ann", "/report\n").lines() == [
      "account stopped before line 1: the console disconnected",
      "account aborted",
      "account line 1 not entered: no vlan 7000",
      "account total: 0 ok, 0 failed, 0 unconfirmed, 1 not entered",
    ]

    router.keys.clear()
    _ = ann_says("/paste\nvlan 20\n/end\n", edit router)
    expect router.keys == "\x15\x15\x15\x12vlan 20\r" and router.entered == ["vlan 20"]
  })
}

test "the pace and the account outlast the console's connection and the engineer's" {
  with_relay(() => {
    sit_down()
    var router = Router { mishaps: Map.of_pairs([("vla".size, :dropped)]) }
    expect ann_says("/paste\nvlan 10\n/end\n", edit router).contains(done(1))
    close("edge")
    dial_in("edge")
    expect send("ann", "/quit\n").ends_with("bye\n")
    expect attach("bo", "edge")
      .starts_with("status console connected, 40ms between keys, no paste under way\n")
    expect send("bo", "/report\n").starts_with("account line 1 ok after 1 retype: vlan 10\n")
  })
}

test "an error holds the paste until the engineer fixes the line" {
  with_relay(() => {
    sit_down()
    var router = Router {}
    expect ann_says("/paste\nbad vlan\nexit\n/end\n", edit router).lines() == [
      "pasting 2 lines",
      "out    ^",
      "error {fake_router.error}",
      "line 1 failed: bad vlan",
      "stopped at line 1: the router said \"{fake_router.error}\"",
      "screen R1#",
    ]

    // Neither time nor a new connection is her say.
    wait(5m)
    close("ann")
    expect attach("bo", "edge").contains("stopped at line 1")
    close("bo")
    _ = attach("ann", "edge")
    expect receive("edge") == ""

    expect ann_says("/fix 1 vlan 10\n", edit router).starts_with("resuming before line 1\n")
    expect router.entered == ["bad vlan", "vlan 10", "exit"]
    expect send("ann", "/report\n").lines() == [
      "account line 1 failed: bad vlan",
      "account stopped at line 1: the router said \"{fake_router.error}\"",
      "account line 1 ok: vlan 10",
      "account line 2 ok: exit",
      "account total: 2 ok, 0 failed, 0 unconfirmed, 0 not entered",
    ]
    expect send("ann", "/resume\n") == "refused no paste is stopped\n"
  })
}

test "a line can be fixed to a blank one" {
  with_relay(() => {
    sit_down()
    var router = Router {}
    _ = ann_says("/paste\nbad\nvlan 10\n/end\n", edit router)
    news = ann_says("/fix 1 \n", edit router)
    expect router.keys == "bad\r\rvlan 10\r"
    expect news.contains("\nline 1 ok: \n") and news.contains(done(2))
  })
}

// Has Ann paste two lines, of which the first fails, and returns the router.
fn stop_at_an_error() -> Router {
  sit_down()
  var router = Router {}
  expect ann_says("/paste\nbad\nexit\n/end\n", edit router).contains("stopped at line 1")
  router.keys.clear()
  router
}

test "after an error, a question or a refused command isn't the engineer's say" {
  with_relay(() => {
    var router = stop_at_an_error()
    command = each(
      "/status",
      "/report",
      "/pause",
      "",
      "exit",
      "resume",
      "/resume 4",
      "/fix 3 exit",
      "/key enter",
      "/answer",
      "/paste\nexit\n/end",
      "/paste\n/resume\n/abort",
      "/paste\n/resume\n\t\n/end",
    )
    _ = ann_says("{command}\n", edit router)
    wait(1m)
    expect router.keys.is_empty() and receive("edge") == ""
    expect send("ann", "/status\n").contains("stopped at line 1")
  })
}

test "after an error, each kind of say sends just its own keys" {
  with_relay(() => {
    var router = stop_at_an_error()
    (command, keys, progress) = each(
      ("/resume", "exit\r", "no paste under way"),
      ("/resume 3", "", "no paste under way"),
      ("/fix 2 end", "end\r", "no paste under way"),
      ("/abort", "", "no paste under way"),
      ("/type end", "end\r", "stopped at line 1"),
      ("/type", "\r", "stopped at line 1"),
      ("/key y", "y", "stopped at line 1"),
      ("/key space", " ", "stopped at line 1"),
      ("/erase", "\x15\x15\x15\x12", "stopped at line 1"),
    )
    _ = ann_says("{command}\n", edit router)
    expect router.keys == keys
    expect send("ann", "/status\n").contains(progress)
  })
}

test "an order that is given while the console is away isn't kept for its return" {
  with_relay(() => {
    _ = stop_at_an_error()
    close("edge")
    _ = receive("ann")
    command = each("/resume", "/fix 1 end", "/answer", "/type end", "/key y", "/erase")
    expect send("ann", "{command}\n") == "refused the console isn't connected\n"
    dial_in("edge")
    expect send("edge", fake_router.prompt) == ""
  })
}

test "a paste that is aborted makes way for another" {
  with_relay(() => {
    sit_down()
    var router = Router {}
    _ = ann_says("/paste\nbad\nreload\n/end\n", edit router)
    expect ann_says("/abort\n", edit router) == "aborted\n"
    _ = ann_says("/paste\nexit\n/end\n", edit router)
    expect router.entered == ["bad", "exit"]
    expect not send("ann", "/report\n").contains("bad")
  })
}

test "the engineer types by hand, and sees what the router shows" {
  with_relay(() => {
    sit_down()
    var router = Router {}
    expect ann_says("/type enable\n", edit router).ends_with("screen Password: \n")
    expect ann_says("/type secret\n", edit router) == "sent\nout Password: \nscreen R1#\n"
    expect router.entered == ["enable", "secret"]
  })
}

test "an error of the engineer's own line isn't added to the last paste's account" {
  with_relay(() => {
    sit_down()
    var router = Router {}
    _ = ann_says("/paste\nvlan 10\n/end\n", edit router)
    news = ann_says("/type bad\n", edit router)
    expect news.starts_with("sent\n") and news.contains("\nerror {fake_router.error}\n")
    expect send("ann", "/report\n").lines() == [
      "account line 1 ok: vlan 10",
      "account total: 1 ok, 0 failed, 0 unconfirmed, 0 not entered",
    ]
  })
}

test "aborting a paste erases its unfinished line" {
  with_relay(() => {
    sit_down()
    var router = Router {}
    _ = send("ann", "/paste\nvlan 10\n/end\n")
    expect send("ann", "/pause\n") == "stopped before line 1: you paused it\n"
    play(edit router)
    expect router.buffer == "v"
    expect ann_says("/abort\n", edit router).starts_with("screen R1#v\naborted\n")
    expect router.buffer == "" and router.entered.is_empty()
  })
}

// A scene takes 100 ms to echo a key, so the echo is given longer than that.
const quick_profiles = """
  [\{
    "consoles": ["edge", "core"], "prompts": ["R1#"], "logs": [], "errors": [],
    "min_gap_ms": 5, "first_gap_ms": 5, "max_gap_ms": 250, "echo_timeout_ms": 500
  }]
  """

fn shown_gap() -> Text {
  send("ann", "/status\n").words().get(3) else panic("no status")
}

// Has Ann paste two lines, of which the first is never echoed whole, and returns the router.
fn stop_at_a_hopeless_line() -> Router {
  sit_down()
  var router = Router { ignored_key: '?', has_help: false }
  news = ann_says("/paste\na?\nb\n/end\n", edit router)
  expect news.contains("stopped before line 1: it was damaged 6 times") and shown_gap() == "250ms"
  router
}

test "the pace goes back when the engineer leaves a hopeless line" {
  with_profiles(quick_profiles, () => {
    var router = stop_at_a_hopeless_line()
    (command, entered) = each(("/fix 1 a", "a,b"), ("/abort", ""), ("/resume 2", "b"))
    _ = ann_says("{command}\n", edit router)
    expect router.entered.join(",") == entered and shown_gap() == "5ms"
  })
}

test "the slower pace stays after a refused command, and when that line is entered after all" {
  with_profiles(quick_profiles, () => {
    var router = stop_at_a_hopeless_line()
    expect send("ann", "/resume 9\n").starts_with("refused") and shown_gap() == "250ms"
    router.ignored_key = none
    _ = ann_says("/resume\n", edit router)
    expect router.entered == ["a?", "b"] and shown_gap() == "198.439ms"  // Two lines came whole.
  })
}

test "a log message after a prompt is passed on whole with each of IOS's stamps, and the paste goes on" {
  with_relay(() => {
    sit_down()
    stamp = each(
      "Mar  1 10:00:01.123: ",
      ".Mar  1 2027 10:00:01: ",
      "*Mar 11 10:00:01.123 UTC: ",
      "00:01:23: ",
      "1w2d: ",
      "000123: ",
      "000123: Mar  1 10:00:01.123: ",
    )
    var router = Router {
      message: "{stamp}{fake_router.log_text}",
      mishaps: Map.of_pairs([("vlan 10".size, :log_after(:own_line))]),
    }

    expect ann_says("/paste\nvlan 10\nname lab\n/end\n", edit router).lines() == [
      "pasting 2 lines",
      "log {router.message}",
      "line 1 ok: vlan 10",
      "line 2 ok: name lab",
      "done: 2 ok, 0 failed, 0 unconfirmed, 0 not entered",
      "screen R1#",
    ]
  })
}

test "a paste with a malformed answer is refused, naming the line" {
  with_relay(() => {
    sit_down()
    (lines, number) = each(("/when a => b", 1), ("x\n/when a", 2), ("x\n/when   => b", 2))
    expect send("ann", "/paste\n{lines}\n/end\n").starts_with("refused line {number} ")
    expect receive("edge") == ""
  })
}

test "answers are numbered as lines, but aren't typed, counted or named as lines are" {
  with_relay(() => {
    sit_down()
    var router = Router {}
    news =
      ann_says("/paste\nbad\n/when a => b\n/when c =>\nexit\n/when d => e\n/end\n", edit router)
    expect news.starts_with("pasting 2 lines\n") and news.contains("stopped at line 1:")
    for command in ["/resume 2", "/resume 5", "/fix 3 x", "/fix 4 /when a => b"] {
      expect ann_says("{command}\n", edit router).starts_with("refused")
    }

    expect ann_says("/resume\n/status\n", edit router).lines()[..2] == [
      "resuming before line 4",
      "status console connected, 17.499ms between keys, 1 of 2 lines entered",
    ]
    expect router.keys == "bad\rexit\r"
    expect send("ann", "/report\n").lines()[2..] == [
      "account line 4 ok: exit",
      "account line 2 not used: /when a => b",
      "account line 3 not used: /when c =>",
      "account line 5 not used: /when d => e",
      "account total: 1 ok, 1 failed, 0 unconfirmed, 0 not entered",
    ]
  })
}

const reload_paste =
  "/paste\nreload in 10\n/when Save? => no\n/when Proceed with reload =>\nvlan 10\n/end\n"

const key_paste = "/paste\ncrypto key generate rsa\n/when modulus => 2048\n/end\n"
const serial_log = "*Mar  1 00:01:12.345: {fake_router.log_text}"

fn done(count: Int) -> Text { "done: {count} ok, 0 failed, 0 unconfirmed, 0 not entered\n" }

fn asks(line: Int, question: Str) -> Text {
  "stopped at line {line}: the router asks \"{question}\"\n"
}

test "pasted answers go to their questions, and are told and kept in the account" {
  with_relay(() => {
    sit_down()
    var router = Router { message: serial_log }
    if each(false, true) {
      router.mishaps["reload in 10\rno".size] = :log_after(:own_line)
    }

    news = ann_says(reload_paste, edit router)
    expect router.keys == "reload in 10\rno\r\rvlan 10\r"
    expect news.contains("\nanswered \"{save}\" with \"no\"\n") and news.contains(done(2))
    expect send("ann", "/report\n").lines() == [
      "account line 1 ok: reload in 10",
      "account answered \"{save}\" with \"no\"",
      "account answered \"{proceed}\" with \"\"",
      "account line 4 ok: vlan 10",
      "account total: 2 ok, 0 failed, 0 unconfirmed, 0 not entered",
    ]
  })
}

test "an answer doesn't go to a question that a later line asks" {
  with_relay(() => {
    sit_down()
    var router = Router { asks: Map.of_pairs([("reload in 10", [proceed]), ("vlan 10", [save])]) }
    expect ann_says(reload_paste, edit router).contains(asks(4, save))
    expect router.keys == "reload in 10\r\rvlan 10\r"
    expect send("ann", "/report\n").contains("account line 2 not used: /when Save? => no\n")
  })
}

const key_line_size = "crypto key generate rsa\r".size

test "an answer that loses a key is retyped" {
  with_relay(() => {
    sit_down()
    var router = Router { mishaps: Map.of_pairs([(key_line_size + 1, :dropped)]) }
    news = ann_says(key_paste, edit router)
    expect news.contains("retyping line 2: a character was dropped") and news.contains(done(1))
    expect router.answers == [(bits, "2048")]
  })
}

test "a log message in an answer's echo isn't blamed on the router" {
  with_relay(() => {
    sit_down()
    var router = Router { message: serial_log }
    router.mishaps[key_line_size + 1] = :log_after(:own_line)
    news = ann_says(key_paste, edit router)
    expect news.contains(done(1)) and not news.contains("retyping") and shown_gap() == "15.311ms"
    expect router.answers == [(bits, "2048")]
  })
}

test "an answer isn't given again when its question is asked again" {
  with_relay(() => {
    sit_down()
    var router = Router { asks: Map.of_pairs([("crypto key generate rsa", [bits, bits])]) }
    expect ann_says(key_paste, edit router).contains(asks(1, bits))
    expect router.keys == "crypto key generate rsa\r2048\r"
  })
}

test "the engineer answers questions that the paste has no answers for" {
  with_relay(() => {
    sit_down()
    var router = Router {}
    expect ann_says("/paste\nreload in 10\nvlan 10\n/end\n", edit router).contains(asks(1, save))
    expect ann_says("/answer no\n", edit router).contains(asks(1, proceed))
    router.keys.clear()
    expect ann_says("/answer yes\n", edit router) == "refused that question takes one key\n"
    expect ann_says("/answer y\n", edit router).contains(done(2))
    expect ann_says("/answer\n", edit router) == "refused no question is waiting for an answer\n"
    expect router.keys == "yvlan 10\r"
  })
}

test "after an error no question is answered, until its line is entered again" {
  with_relay(() => {
    sit_down()
    var router = Router {}
    router.asks["reload in 10"] = [save, "% Invalid input\r\n{proceed}"]
    router.asks["reload in 20"] = [save, proceed]
    expect ann_says(reload_paste, edit router).contains("line 1 failed: reload in 10\n")
    for command in ["/answer", "/resume 3", "/fix 2 x"] {
      expect ann_says("{command}\n", edit router).starts_with("refused")
    }

    expect router.keys == "reload in 10\rno\r"
    expect send("edge", router.time_out()) == ""
    expect ann_says("/fix 1 reload in 20\n", edit router).contains(done(2))
    expect router.keys == "reload in 10\rno\rreload in 20\rno\r\rvlan 10\r"
  })
}

test "if a confirm's Enter is lost, the paste stops with its line unconfirmed" {
  profiles = samples.profiles_json.replace(`"erase"`, `"prompt_timeout_ms": 3000, "erase"`)
  with_profiles(profiles, () => {
    sit_down()
    var router = Router { mishaps: Map.of_pairs([("reload in 10\rno\r".size, :dropped)]) }
    news = ann_says(reload_paste, edit router) + receive("ann")
    expect news.contains("stopped at line 1: there's no prompt")
    expect router.keys == "reload in 10\rno\r\r" and receive("edge") == ""
    expect send("ann", "/report\n").starts_with("account line 1 unconfirmed: reload in 10\n")
  })
}

test "a question mark is pasted after Ctrl-V, and is told as it was written" {
  with_relay(() => {
    sit_down()
    var router = Router {}
    line = "ip as-path access-list 1 permit ^65000(_[0-9]+)?$"
    expect ann_says("/paste\n{line}\nvlan 10\n/end\n", edit router)
      == "pasting 2 lines\nline 1 ok: {line}\nline 2 ok: vlan 10\n{done(2)}screen R1#\n"
    expect router.keys == "ip as-path access-list 1 permit ^65000(_[0-9]+){ctrl_v}?$\rvlan 10\r"
    expect send("ann", "/report\n").lines() == [
      "account line 1 ok: {line}",
      "account line 2 ok: vlan 10",
      "account total: 2 ok, 0 failed, 0 unconfirmed, 0 not entered",
    ]
  })
}

test "each question mark has its own Ctrl-V" {
  with_relay(() => {
    sit_down()
    var router = Router {}
    expect ann_says("/paste\ndescription ??\n?\n/end\n", edit router).contains(done(2))
    expect router.keys == "description {ctrl_v}?{ctrl_v}?\r{ctrl_v}?\r"
  })
}

test "a question mark has its Ctrl-V on every try" {
  with_profiles(samples.profiles_json.replace("ctrl_u", each("ctrl_u", "backspace")), () => {
    sit_down()
    var router = Router { mishaps: Map.of_pairs([("description spare{ctrl_v}? c".size, :dropped)]) }
    expect not ann_says("/paste\ndescription spare? check\n/end\n", edit router).contains(ctrl_v)
    expect router.keys.ends_with("description spare{ctrl_v}? check\r")
    expect router.entered == ["description spare? check"]
    expect send("ann", "/report\n")
      .starts_with("account line 1 ok after 1 retype: description spare? check\n")
  })
}

test "a banner's own lines get no Ctrl-V" {
  with_relay(() => {
    sit_down()
    var router = Router {}
    _ = ann_says(
      "/paste\nbanner motd ^\nLost? Call us\n^\nbanner login ^Lost?^\n/end\n",
      edit router,
    )
    expect router.keys == "banner motd ^\rLost? Call us\r^\rbanner login ^Lost{ctrl_v}?^\r"
  })
}

test "an answer's question mark gets a Ctrl-V, whether it's pasted or given by /answer" {
  with_relay(() => {
    sit_down()
    question = "Source filename []? "
    var router = Router { asks: Map.of_pairs([("copy http: flash:", [question])]) }
    news = if each(true, false) {
      ann_says("/paste\ncopy http: flash:\n/when filename []? => get?id=7\n/end\n", edit router)
    } else {
      expect ann_says("/paste\ncopy http: flash:\n/end\n", edit router).contains(asks(1, question))
      ann_says("/answer get?id=7\n", edit router)
    }

    expect router.keys == "copy http: flash:\rget{ctrl_v}?id=7\r"
    told = "answered \"{question}\" with \"get?id=7\"\n"
    expect news.contains(told) and send("ann", "/report\n").contains("account {told}")
  })
}

test "/fix gets a Ctrl-V, but /type and /key don't" {
  with_relay(() => {
    sit_down()
    var router = Router {}
    expect ann_says("/paste\nbad line\n/end\n", edit router).contains("stopped at line 1")
    for (command, keys) in [
      ("/fix 1 description why?", "description why{ctrl_v}?\r"),
      ("/type a?", "a?\r"),
      ("/key ?", "?"),
    ] {
      router.keys.clear()
      _ = ann_says("{command}\n", edit router)
      expect router.keys == keys
    }
  })
}

// Returns the shipped profiles, with this in place of their field `quoted`.
fn profiles_with(field: Str) -> List<u8> { samples.profiles_json.replace(`"quoted": "?",`, field) }

test "just the profile's own quoted characters get a Ctrl-V" {
  (field, keys) = each(("", "a?$\r"), (`"quoted": "$?",`, "a{ctrl_v}?{ctrl_v}$\r"))
  with_profiles(profiles_with(field), () => {
    sit_down()
    var router = Router { has_help: false }
    expect ann_says("/paste\na?$\n/end\n", edit router).contains(done(1))
    expect router.keys == keys
  })
}

test "the relay doesn't start if a quoted character isn't printable" {
  with_profiles(profiles_with(`"quoted": "\t",`), () => {
    since = checkpoint()
    scenarios.start([])
    expect since.exit_codes() == [2] and since.was_logged("quoted")
  }, autostart: false)
}

test "the relay doesn't start if a token is shared, or a console has no profile" {
  (consoles, complaint) = each(
    ("edge:token-of-the-engineer-ann", "has a token that is also a console's"),
    ("lab:token-of-the-console-lab", "has to name the console lab in exactly one profile"),
  )
  with_profiles(
    samples.profiles_json,
    () => {
      since = checkpoint()
      scenarios.start([])
      expect since.exit_codes() == [2] and since.was_logged(complaint)
      expect not since.output().contains("listening")
    },
    autostart: false,
    tokens: ["CONSOLE_TOKENS={consoles}", usual_tokens[1]],
  )
}
