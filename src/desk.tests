// Joins a station to a fake router, with a clock of their own. A test gives the engineer's commands
// and reads her news, both as text.
import /demo/fake_router { Router }
import ./command
import ./paste { Line }
import ./profile { Profile }
import ./samples { ios }
import ./station { Station, Ticket }

pub data Desk {
  station: Station,
  console: Ticket,
  ann: Ticket,
  router: Router = Router {},
  now: MonotonicTime,
  latency: Duration = 3ms,
  key_time: Duration = 0s,  // how long the router takes to read each key
  busy_until: MonotonicTime = MonotonicTime.distant_past(),  // Keys wait for it, and aren't lost.
  stalls: Map<Text, Duration> = Map(),  // of the output, by the text that comes next
  on_its_way: Deque<(MonotonicTime, Text)> = Deque(),
  news: List<Text> = [],
}

// The router has just shown its prompt.
pub fn Desk.new(profile: Profile = ios()) -> Desk {
  var station = Station.new(profile)
  console = station.connect_console()
  ann = station.attach("ann") catch _ { panic("nobody else is attached") }
  var desk = Desk { station, console, ann, now: Clock.monotonic() }
  desk.print(fake_router.prompt)
  desk.run()
  desk
}

// Gives a command, and returns whether it was accepted.
pub fn Desk.say(edit self, text: Str) -> Bool {
  some(:order(order)) = command.parse(text) else panic("{text} isn't an order")
  @station.obey(@ann, order, @now)
  @read_news()
}

// Gives a command, and runs until she's told `sent`, or nothing more happens. Returns whether it
// was accepted.
pub fn Desk.try_to_send(edit self, text: Str) -> Bool {
  told = @news.size
  if not @say(text) { return false }
  while not @news[told..].has("sent") and @step(@now + 1h) {}
  true
}

pub fn Desk.send(edit self, text: Str) { expect @try_to_send(text) and @news.last() == "sent" }

pub fn Desk.paste(edit self, lines: [Str]) {
  @station.paste(@ann, Frozen.of(lines.map(line => Line(line.bytes))), @now)
  _ = @read_news()
}

// Output that is on its way is passed on by the new connection.
pub fn Desk.redial(edit self) {
  @console = @station.connect_console()
  _ = @read_news()
}

// Has the router print something, after whatever it has printed already.
pub fn Desk.print(edit self, output: Str) {
  if output.is_empty() { return }
  due = max(@on_its_way.last()?.0 else @now, max(@now, @busy_until) + @latency)
  for text, stall in @stalls {
    at = output.find_bytes(text) else continue
    @on_its_way.push_back((due, output[..at]))
    @on_its_way.push_back((due + stall, output[at..]))
    return
  }

  @on_its_way.push_back((due, output))
}

// Runs until the station rests and the router is silent, or until that many keys have been sent in
// all.
pub fn Desk.run(edit self, until_keys: Int = Int.max_value()) {
  while @router.keys.size < until_keys and @step(@now + 1h) {}
}

pub fn Desk.run_for(edit self, time: Duration) {
  end = @now + time
  while @now < end {
    if not @step(end) { @now = end }
  }
}

// Sends a key, hears some output or lets time pass. Returns false if there's nothing to wait for.
pub fn Desk.step(edit self, end: MonotonicTime) -> Bool {
  move = @station.step(@console, @now) else panic("this console is the newest")
  _ = @read_news()
  match move {
    :press(key) => {
      @print(@router.press(key, @now))
      @busy_until = max(@now, @busy_until) + @key_time
    }
    :wait(time) => @pass(min(time, end - @now))
    :rest if @on_its_way.is_empty() => return false
    :rest => @pass(end - @now)
  }

  true
}

fn Desk.pass(edit self, time: Duration) {
  if @on_its_way.first() is some((at, output)) and at - @now <= time {
    @now = at
    if not output.is_empty() { @station.hear(@console, output, at) }
    _ = @on_its_way.pop_front()
    _ = @read_news()
  } else {
    @now += time
  }
}

// Returns false if there was a refusal.
fn Desk.read_news(edit self) -> Bool {
  news = @station.take_news(@ann) else panic("she is attached")
  for line in news.lines() { @news.push(line) }
  not news.starts_with("refused")
}

pub fn Desk.keys(self) -> Text { @router.keys.utf8_lossy() }

pub fn Desk.stops(self) -> List<Text> { @news.filter(line => line.starts_with("stopped")) }

pub fn Desk.is_done(self) -> Bool { @news.any(line => line.starts_with("done")) }

pub fn Desk.account(self) -> List<Text> {
  @station.report().lines().map(line => "{line.trim_prefix("account ")}")
}
