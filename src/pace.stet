// Learns how fast a router can take keys. The gap between them widens quickly when a line is
// damaged, and narrows while lines arrive whole.
import ./profile { Profile }

// The least that damage adds to the gap, since doubling does little for one that's near zero.
const least_widening = 4ms

pub type Pace {
  min_gap: Duration,
  max_gap: Duration,
  pub readonly gap: Duration,

  // This is a little wider than the gap that last did damage. It's forgotten very slowly, so that a
  // router isn't pushed over its limit every few lines, but one bad moment doesn't slow it for
  // good.
  safe_gap: Duration,
}
  // The pace stays within the profile's bounds.
  claim 0s <= @min_gap <= @safe_gap <= @gap <= @max_gap

pub fn Pace.new(profile: Profile) -> Pace {
  min_gap = Duration.from_ms(profile.min_gap_ms)
  Pace {
    min_gap,
    max_gap: Duration.from_ms(profile.max_gap_ms),
    gap: Duration.from_ms(profile.first_gap_ms),
    safe_gap: min_gap,
  }
}

pub fn Pace.slow_down(edit self) {
  claim @gap > old @gap or @gap == @max_gap

  @safe_gap = min(@gap + @gap / 4, @max_gap)
  @gap = min(@gap + max(@gap, least_widening), @max_gap)
}

pub fn Pace.speed_up(edit self) {
  claim @gap <= old @gap

  @safe_gap = max(@safe_gap - @safe_gap / 256 - 1us, @min_gap)
  @gap = max(@gap - @gap / 8 - 1us, @safe_gap)
}
