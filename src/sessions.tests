// Generated sessions at a station, with stops, fixes, skips and lost consoles. The account and
// the pace are set beside the test's own records, which are kept from the keys that were sent and
// what the router ran.
import /demo/fake_router { Framing, Mishap, Router }
import ./command { Order }
import ./desk { Desk }
import ./paste { Line }
import ./profile { Profile }
import ./rig { Link, Rig }
import ./samples { ios }
import ./setup { Setup }
import ./station { Station }
import ./typist { Move }

table Command | text: Str {
  vlan        | "vlan 100"
  short       | "x"
  blank       | ""
  bad         | "bad"
  listing     | "show run"
  hopeless    | "a?"
  quoted      | "$x$"
}

type Paste = List<Command> where 1 <= it.size <= 4
type LineIndex = Int where 0 <= it <= 4
type KeyCount = Int where 1 <= it <= 12
type KeyNumber = Int where 0 <= it < 40

type Action =
  | let_keys_go(KeyCount)
  | let_it_rest
  | lose_an_enter
  | log(Framing)
  | pause
  | resume
  | resume_from(LineIndex)
  | fix(LineIndex, Command)
  | abort
  | erase
  | type_by_hand(Command)
  | press_x(KeyCount)
  | status
  | redial
  | paste(Paste)

type Actions = List<Action> where it.size <= 14
type Mishaps = List<(KeyNumber, Mishap)> where it.size <= 4

// An Enter that was sent for a pasted line. The verdict is what the engineer was told of it.
data Enter { line: Int, text: Text, has_run: Bool, retypes: Int, verdict: Text = "unconfirmed" }

type Entry = enter(Enter) | note(Text)

data Session {
  desk: Desk,
  checked_news: Size = 0,
  is_last_key: Bool = false,  // She was told `sent` as the key that is due was chosen.
  loses_enter: Bool = false,
  has_redrawn: Bool = false,
  can_redraw: Bool,
  has_unended_log: Bool = false,

  // What ought to be so, from her orders and the keys alone.
  lines: List<Text> = [],
  next: Int = 0,
  is_running: Bool = false,
  is_stopped: Bool = false,
  may_send_keys: Bool = false,   // She has had her say since the last error.
  erasing_since: Int? = none,    // the first key of an /erase that is under way
  is_due_verdict: Bool = false,  // The reply to an Enter is on its way, and nothing has cut in.
  has_lost_line: Bool = false,   // A line's Enter was lost, and she hasn't said where to go on.
  holds_pasted_keys: Bool = false,
  retypes: Int = 0,
  gap_before_line: Text,        // before the very first try at the line `next`
  has_had_tries: Bool = false,  // That line has had its six, and she hasn't left it yet.
  log: List<Entry> = [],
}

fn Session.new(setup: Setup, mishaps: [(Int, Mishap)]) -> Session {
  var desk = setup.desk(Profile { ..ios(), quoted: "?$" })
  (desk.router.ignored_key, desk.router.mishaps) = ('?', Map.of_pairs(mishaps))
  Session { can_redraw: setup.can_redraw, gap_before_line: gap_of(desk.station), desk }
}

// The records are brought up to date, and checked, at each turn of the desk's.
Session is Rig {
  fn link(self) -> read Link { @desk.link }

  fn router(self) -> read Router { @desk.router }

  fn choose(edit self) -> Move {
    move = @desk.choose()
    @is_last_key = @read_news().has("sent")
    if move is :rest and @desk.link.on_its_way.is_empty() { expect not @is_due_verdict }
    move
  }

  fn press(edit self, key: u8) {
    @press_and_record(key)
    if @is_last_key { @check_erasure() }
  }

  fn wait(edit self, time: Duration) {
    @desk.wait(time)
    _ = @read_news()
  }
}

fn gap_of(station: Station) -> Text { station.status().words().get(3) else panic("it has a gap") }

fn Router.holds_keys(self) -> Bool { not @buffer.is_empty() or @is_quoting }

fn Session.act(edit self, action: Action) {
  match action {
    :let_keys_go(count) => @run(@desk.router.keys.size + count)
    :let_it_rest => @run()
    :lose_an_enter => {
      @loses_enter = true
      @run()
      @loses_enter = false
    }
    :log(framing) => {
      @desk.link.print(@desk.router.print_log(framing))
      if framing is :with_redraw { @has_redrawn = true }
      if framing is :unended { @has_unended_log = true }
      if framing is :unended { @is_due_verdict = false }  // It may hide the prompt.
    }
    :pause => _ = @order(:pause)
    :status => _ = @order(:status)
    :resume => @go_on(:resume(none), @next)
    :resume_from(line) => @go_on(:resume(line), line)
    :fix(line, command) => @go_on(:fix(line, Line(command.text.bytes)), line)
    :abort => if @order(:abort) { @may_send_keys = true }
    :erase => if @order(:by_hand(:erase)) {
      @may_send_keys = true
      @erasing_since = @desk.router.keys.size
    }
    :press_x(count) => for pressed in 0..count {
      if pressed > 0 { @run(@desk.router.keys.size + 1) }
      if not @order(:by_hand(:key('x'))) { return }
      @may_send_keys = true
    }
    :type_by_hand(command) => if @order(:by_hand(:line(Line(command.text.bytes)))) {
      @may_send_keys = true
    }
    :redial => {
      @is_due_verdict = false
      @desk.link.on_its_way.clear()
      @desk.redial()
      _ = @read_news()
    }
    :paste(paste) => {
      @desk.paste(paste.map(command => command.text))
      if is_refusal(@read_news()) { return }
      expect not @is_running and not @is_stopped
      @lines = paste.map(command => "{command.text}")
      (@log, @is_due_verdict, @has_lost_line) = ([], false, false)
      @start_at(0)
    }
  }
}

// Returns whether the order was accepted.
fn Session.order(edit self, order: Order) -> Bool {
  gap = gap_of(@desk.station)
  _ = @desk.obey(order)
  is_refused = is_refusal(@read_news())

  // An order changes the pace only by leaving a line that has had its tries.
  leaves_line = not is_refused
    and (order is :fix(_, _) | :abort or (order is :resume(some(line)) and line != @next))
  expect gap_of(@desk.station)
    == if leaves_line and @has_had_tries { @gap_before_line } else { gap }
  if leaves_line { @begin_next_line() }

  if is_refused { return false }
  if order is :by_hand(_) | :resume(some(_)) | :fix(_, _) { @is_due_verdict = false }
  if order is :resume(some(_)) | :fix(_, _) { @has_lost_line = false }
  true
}

fn Session.begin_next_line(edit self) {
  (@gap_before_line, @has_had_tries) = (gap_of(@desk.station), false)
}

fn is_refusal(news: [Text]) -> Bool { news.any(line => line.starts_with("refused")) }

fn Session.go_on(edit self, order: Order, line: Int) {
  if not @order(order) { return }
  expect @is_stopped
  if order is :fix(_, text) { @lines[line] = text.utf8_lossy() }
  @start_at(line)
}

fn Session.start_at(edit self, line: Int) {
  (@next, @retypes) = (line, 0)
  (@is_running, @is_stopped, @may_send_keys) = (true, false, true)
}

fn Session.press_and_record(edit self, key: u8) {
  expect @may_send_keys
  ran_before = @desk.router.entered.size
  if key == '\r' and @is_running and replace(edit @loses_enter, false) {
    @desk.router.mishaps[@desk.router.keys.size] = :dropped
  }

  // Without a redraw, nothing shows a damaged Ctrl-V whose echo a log message has swallowed.
  is_unseen = key == 0x16 and @has_unended_log and not @can_redraw
  if is_unseen and @desk.router.mishaps.get(@desk.router.keys.size) is some(:garbled | :doubled) {
    _ = @desk.router.mishaps.swap_remove(@desk.router.keys.size)
  }

  mishap = @desk.router.mishaps.get(@desk.router.keys.size)
  if mishap is some(:log_before(:unended) | :log_after(:unended)) { @has_unended_log = true }
  if key == 0x12 or mishap is some(:log_before(:with_redraw) | :log_after(:with_redraw)) {
    @has_redrawn = true
  }

  output = @desk.link.press(edit @desk.router, key)
  has_run = @desk.router.entered.size > ran_before
  if has_run and not @is_running { expect not @holds_pasted_keys }
  @holds_pasted_keys = (@holds_pasted_keys or @is_running) and @desk.router.holds_keys()
  if key != '\r' or not @is_running { return }

  // A blank line's lost Enter can't always be seen.
  expect not @has_lost_line
  @has_lost_line = not has_run and @lines[@next] != ""
  expect not has_run or @desk.router.entered.last() == @lines[@next]
  @log.push(:enter(Enter { line: @next, text: @lines[@next], has_run, retypes: @retypes }))
  (@next, @retypes) = (@next + 1, 0)
  @begin_next_line()
  @is_due_verdict = has_run and output.ends_with(fake_router.prompt)
}

// Checks each piece of news against the log, and returns them.
fn Session.read_news(edit self) -> List<Text> {
  news = copy @desk.news[@checked_news..]
  @checked_news += news.size
  for line in news {
    match line.words().list() {
      ["line", ..] => @check_verdict(line)
      ["stopped", ..] => @check_stop(line)
      ["retyping", ..] => @retypes += 1
      ["error", ..] => (@may_send_keys, @erasing_since) = (false, none)
      ["console", "disconnected"] => @erasing_since = none
      ["aborted"] => {
        @log.push(:note("aborted"))
        (@is_running, @is_stopped, @erasing_since) = (false, false, none)
      }
      ["done:", ..] => {
        expect @next == @lines.size and line == "done: {@total()}"
        @is_running = false
      }
      else => {}
    }
  }

  news
}

// An /erase leaves nothing behind, unless its own keys met a mishap or the router doubled a key.
fn Session.check_erasure(edit self) {
  since = @erasing_since.take() else return
  if not @desk.router.mishaps.any((key, mishap) => mishap is :doubled or key >= since) {
    expect not @desk.router.holds_keys()
  }
}

fn Session.check_verdict(edit self, news: Str) {
  at = @log.find_last_where(entry => entry is :enter(_)) else panic("no Enter was sent")
  if edit @log[at] is :enter(enter) {
    // A redraw is byte for byte the reply to a blank line.
    expect enter.has_run or (enter.text == "" and @has_redrawn)
    expect enter.verdict == "unconfirmed"
    @is_due_verdict = false
    enter.verdict = if enter.text == "bad" { "failed" } else { "ok" }
    expect news == "line {enter.line + 1} {enter.verdict}: {enter.text}"
  }
}

fn Session.check_stop(edit self, news: Str) {
  place = news.cut(':').0
  latest = @enters().last()
  may_be_at_line = latest?.line == @next - 1 and latest?.verdict != "ok"
  expect place == "stopped before line {@next + 1}"
    or (may_be_at_line and place == "stopped at line {@next}")

  is_bad_echo = news.contains("it was damaged") or news.contains("kept the echo")
  if is_bad_echo and @retypes == 5 { @has_had_tries = true }
  @log.push(:note(news))
  (@is_running, @is_stopped) = (false, true)
}

fn Session.enters(self) -> List<Enter> {
  @log.filter_map(entry => if entry is :enter(enter) { enter } else { none })
}

fn Session.verdict_of(self, line: Int) -> Text {
  @enters().last_where(enter => enter.line == line)?.verdict else "not entered"
}

fn Session.total(self) -> Text {
  verdicts = List.filled_by(@lines.size, line => @verdict_of(line))
  ["ok", "failed", "unconfirmed", "not entered"]
    .map(verdict => "{verdicts.count(each => each == verdict)} {verdict}")
    .join(", ")
}

fn Session.check_account(self) {
  var expected = @log.map(entry => match entry {
    :enter(Enter { line, text, retypes, verdict, .. }) => {
      effort = if retypes == 0 { "" } else { " after {retypes.with_noun("retype", "retypes")}" }
      "line {line + 1} {verdict}{effort}: {text}"
    }
    :note(text) => text
  })

  for line, text in @lines {
    if @verdict_of(line) == "not entered" { expected.push("line {line + 1} not entered: {text}") }
  }

  expected.push("total: {@total()}")
  expect @desk.station.report() == expected.map(line => "account {line}\n").join("")

  // A line is left unconfirmed only where the paste stopped, or is still waiting for its verdict.
  for at, entry in @log {
    if entry is :enter(enter) and enter.verdict == "unconfirmed" {
      expect @log.get(at + 1) is some(:note(_)) or (at + 1 == @log.size and @is_running)
    }
  }
}

// A lost echo is left out, as in rules.tests.
test "the account agrees with what the router ran, whatever the engineer and the console do" (
  paste: Paste,
  actions: Actions,
  mishaps: Mishaps,
  setup: Setup,
) {
  var session = Session.new(
    setup,
    mishaps.filter(mishap => mishap.1 is not :echo_lost).map(((key, mishap)) => (Int(key), mishap)),
  )

  for action in [Action.paste(paste)] + actions + [Action.let_it_rest] {
    session.act(action)
    session.check_account()
  }

  expect not session.is_running
}
