// Joins a typist to a fake router, with a clock of their own.
import /demo/fake_router { Framing, Mishap, Router }
import ./paste { Damage, Event, Line }
import ./profile { Profile }
import ./samples { ios }
import ./typist { Typist }

// Log messages that the router prints by itself, for as long as the typist is at work.
pub data Chatter { framing: Framing, interval: Duration, next_at: MonotonicTime }

pub data Bench {
  typist: Typist,
  router: Router,
  now: MonotonicTime,
  latency: Duration = 3ms,
  on_its_way: Deque<(MonotonicTime, Text)> = Deque(),
  events: List<Event> = [],
  chatter: Chatter? = none,
  stalls: Map<Int, Duration> = Map(),  // of the output, by how many bytes come first
  printed: Int = 0,
}

// The router has just shown its prompt.
pub fn Bench.new(mishaps: [(Int, Mishap)] = [], profile: Profile = ios()) -> Bench {
  router = Router { mishaps: Map.of_pairs(mishaps) }
  var bench = Bench { typist: Typist.new(profile), router, now: Clock.monotonic() }
  bench.typist.hear(fake_router.prompt, bench.now)
  bench
}

pub fn Bench.start(edit self, lines: [Str]) {
  @typist.start(Frozen.of(lines.map(line => Line(line.bytes))), @now)
}

pub fn Bench.paste(edit self, lines: [Str]) {
  @start(lines)
  @run()
}

// Has the router print something, after whatever it has printed already.
pub fn Bench.print(edit self, output: Str, delay: Duration = 0s) {
  var from = 0, wait = delay
  for at in 0..output.size {
    stall = @stalls.get(@printed + at) else continue
    @send(output[from..at], wait)
    (from, wait) = (at, stall)
  }

  @send(output[from..], wait)
  @printed += output.size
}

fn Bench.send(edit self, output: Str, delay: Duration) {
  if output.is_empty() { return }
  after = @on_its_way.last()?.0 else @now
  @on_its_way.push_back((max(after, @now + @latency) + delay, output))
}

// Runs until the typist rests and the router is silent, or until that many keys have been sent in
// all.
pub fn Bench.run(edit self, until_keys: Int = Int.max_value()) {
  while @router.keys.size < until_keys {
    move = @typist.step(@now)
    @events.append(@typist.take_events())
    match move {
      :press(key) => @print(@router.press(key, @now))
      :wait(time) => @pass(min(time, @chat()))
      :rest => if @on_its_way.is_empty() { return } else { @pass(forever) }
    }
  }
}

// Prints a log message if one is due, and returns the time until the next.
fn Bench.chat(edit self) -> Duration {
  Chatter { framing, interval, next_at } = copy @chatter else return forever
  if not @typist.is_pasting() { return forever }
  if @now < next_at { return next_at - @now }
  @print(@router.print_log(framing))
  @chatter = Chatter { framing, interval, next_at: @now + interval }
  interval
}

// Lets that much time pass, or less if some output arrives.
fn Bench.pass(edit self, time: Duration) {
  if @on_its_way.first() is some((at, output)) and at - @now <= time {
    @now = at
    @typist.hear(output, at)
    _ = @on_its_way.pop_front()
  } else {
    @now += time
  }
}

pub fn Bench.keys(self) -> Text { @router.keys.utf8_lossy() }

pub fn Bench.has_finished(self) -> Bool { @events.has(:finished) }

pub fn Bench.damage(self) -> List<Damage> {
  @events.filter_map(event => if event is :retyping(_, damage, _) { damage } else { none })
}
