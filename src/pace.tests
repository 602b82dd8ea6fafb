import ./samples { ios }

// Sends lines to a router that damages one whenever the gap is under its limit. Returns how many
// tries were damaged.
fn Pace.send_lines(edit self, lines: Int, limit: Duration) -> Int {
  var damaged = 0
  for _ in 0..lines {
    while @gap < limit {
      damaged += 1
      @slow_down()
    }

    @speed_up()
  }

  damaged
}

test "the pace settles just above a router's limit, and seldom tries it" {
  limit = each(3ms, 15ms, 90ms)
  var pace = Pace.new(ios())
  expect pace.send_lines(1000, limit) < 25
  expect pace.gap <= limit * 2
}

test "a router that never drops a key gets the fastest pace, even after a bad moment" {
  var pace = Pace.new(ios())
  _ = pace.send_lines(40, 0s)
  expect pace.gap == 1ms
  _ = pace.send_lines(1, 30ms)
  expect pace.gap >= 30ms
  _ = pace.send_lines(1000, 0s)
  expect pace.gap == 1ms
}

test "the gap goes no wider than the profile allows" {
  var pace = Pace.new(Profile { ..ios(), min_gap_ms: 0, first_gap_ms: 0 })
  for _ in 0..20 { pace.slow_down() }
  expect pace.gap == 250ms
}
