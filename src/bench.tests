// Joins a typist to a fake router. A test gives it orders, and reads its events.
import /demo/fake_router { Framing, Mishap, Router }
import ./paste { ByHand, Damage, Event, Line }
import ./profile { Profile }
import ./rig { Link, Rig }
import ./samples { ios }
import ./typist { Move, Typist }

// Log messages that the router prints by itself, for as long as the typist is at work.
pub data Chatter { framing: Framing, interval: Duration, next_at: MonotonicTime }

pub data Bench {
  typist: Typist,
  router: Router,
  link: Link,
  events: List<Event> = [],
  chatter: Chatter? = none,
}

pub Bench is Rig {
  fn link(self) -> read Link { @link }

  fn router(self) -> read Router { @router }

  fn choose(edit self) -> Move {
    move = @typist.step(@now())
    @events.append(@typist.take_events())
    if move is :wait(time) { :wait(min(time, @chat())) } else { move }
  }

  fn press(edit self, key: u8) { _ = @link.press(edit @router, key) }

  fn wait(edit self, time: Duration) {
    if @link.pass(time) is some(output) { @typist.hear(output, @now()) }
  }
}

// The router has just shown its prompt.
pub fn Bench.new(mishaps: [(Int, Mishap)] = [], profile: Profile = ios()) -> Bench {
  router = Router { mishaps: Map.of_pairs(mishaps) }
  var bench = Bench { typist: Typist.new(profile), router, link: Link.new() }
  bench.typist.hear(fake_router.prompt, bench.now())
  bench
}

// At this router, the command "x" asks these questions in turn.
pub fn asking(questions: [Str], profile: Profile = ios()) -> Bench {
  var bench = Bench.new(profile: profile)
  bench.router.asks["x"] = questions.map(question => "{question}")
  bench
}

pub fn Bench.start(edit self, lines: [Str]) {
  @typist.start(Frozen.of(lines.map(line => Line(line.bytes))), @now())
}

pub fn Bench.paste(edit self, lines: [Str]) {
  @start(lines)
  @run()
}

pub fn Bench.resume(edit self, from: Size? = none) {
  @typist.resume(from, @now())
  @run()
}

pub fn Bench.type_by_hand(edit self, keys: ByHand) {
  @typist.type_by_hand(keys, @now())
  @run()
}

// Prints a log message if one is due, and returns the time until the next.
fn Bench.chat(edit self) -> Duration {
  Chatter { framing, interval, next_at } = copy @chatter else return forever
  if not @typist.is_pasting() { return forever }
  if @now() < next_at { return next_at - @now() }
  @link.print(@router.print_log(framing))
  @chatter = Chatter { framing, interval, next_at: @now() + interval }
  interval
}

pub fn Bench.has_finished(self) -> Bool { @events.has(:finished) }

pub fn Bench.damage(self) -> List<Damage> {
  @events.filter_map(event => if event is :retyping(_, damage, _) { damage } else { none })
}
