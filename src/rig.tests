// Runs the relay, or a part of it, against a fake router, with a clock of their own. The bench, the
// desk and the generated sessions differ only in what they join to that router.
import /demo/fake_router { Router }
import ./typist { Move }

// Where the output stalls: after that many bytes in all, or before that text whenever it's printed.
pub type Place = byte(Int) | text(Text)

// The clock, and the output that has yet to reach the relay.
pub data Link {
  now: MonotonicTime,
  latency: Duration = 3ms,
  key_time: Duration = 0s,  // how long the router takes to read each key
  busy_until: MonotonicTime = MonotonicTime.distant_past(),  // Keys wait for it, and aren't lost.
  stalls: Map<Place, Duration> = Map(),
  printed: Int = 0,
  on_its_way: Deque<(MonotonicTime, Text)> = Deque(),
}

pub fn Link.new() -> Link { Link { now: Clock.monotonic() } }

// Gives the router a key, and returns what it prints.
pub fn Link.press(edit self, edit router: Router, key: u8) -> Text {
  output = router.press(key, @now)
  @print(output)
  @busy_until = max(@now, @busy_until) + @key_time
  output
}

// Has the router print something, after whatever it has printed already.
pub fn Link.print(edit self, output: Str, delay: Duration = 0s) {
  var due = max(@on_its_way.last()?.0 else @now, max(@now, @busy_until) + @latency) + delay
  var from = 0
  for (at, stall) in @stalls_in(output) + [(output.size, 0s)] {
    if at > from { @on_its_way.push_back((due, output[from..at])) }
    (from, due) = (at, due + stall)
  }

  @printed += output.size
}

// Returns each stall with the position in the output that it comes before, in order.
fn Link.stalls_in(self, output: Str) -> List<(Int, Duration)> {
  var found = List<(Int, Duration)>()
  for place, stall in @stalls {
    at = match place {
      :byte(count) => count - @printed
      :text(text) => output.find_bytes(text) else continue
    }

    if 0 <= at < output.size { found.push((at, stall)) }
  }

  found.sorted_by(stall => stall.0)
}

// Lets that much time pass, or less if some output arrives, which it returns.
pub fn Link.pass(edit self, time: Duration) -> Text? {
  if @on_its_way.first() is some((at, _)) and at - @now <= time {
    @now = at
    return @on_its_way.pop_front()?.1
  }

  @now += time
  none
}

// A relay and a router that are joined by a link.
pub trait Rig {
  link(self) -> read Link
  router(self) -> read Router
  choose(edit self) -> Move
  press(edit self, key: u8)
  wait(edit self, time: Duration)  // It hears any output that `Link.pass` returns.
}

pub fn Rig.now(self) -> MonotonicTime { @link().now }

pub fn Rig.keys(self) -> Text { @router().keys.utf8_lossy() }

// Sends a key, hears some output or lets time pass. Returns false if there's nothing to wait for.
pub fn Rig.step(edit self, longest_wait: Duration = 1h) -> Bool {
  match @choose() {
    :press(key) => @press(key)
    :wait(time) => @wait(min(time, longest_wait))
    :rest if @link().on_its_way.is_empty() => return false
    :rest => @wait(longest_wait)
  }

  true
}

// Runs until the relay rests and the router is silent, or until that many keys have been sent in
// all.
pub fn Rig.run(edit self, until_keys: Int = Int.max_value()) {
  while @router().keys.size < until_keys and @step() {}
}

pub fn Rig.run_for(edit self, time: Duration) {
  end = @now() + time
  while @now() < end {
    if not @step(end - @now()) { @wait(end - @now()) }
  }
}
