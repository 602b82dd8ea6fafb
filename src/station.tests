import ./samples { ios }

test "an engineer who doesn't read her news is detached, and her paste goes on" {
  var station = Station.new(ios())
  now = Clock.monotonic()
  _ = station.connect_console()
  ann = station.attach("ann")
  station.paste(ann, Frozen.of([Line("exit".bytes)]), now)
  for _ in 0..3 { station.tell("x".repeat(1 << 20)) }
  expect station.has_engineer(ann)
  station.tell("x".repeat(1 << 20))
  expect station.take_news(ann) is none and station.typist.is_pasting()
}

test "a console's older connection can't touch the newer one's paste" {
  var station = Station.new(ios())
  now = Clock.monotonic()
  older = station.connect_console()
  _ = station.connect_console()
  station.paste(station.attach("ann"), Frozen.of([Line("exit".bytes)]), now)
  station.hear(older, "{samples.invalid_input}\r\n", now)
  station.disconnect_console(older)
  expect station.step(older, now) is none and station.typist.is_pasting()
}

test "an engineer's connection that was replaced, or has left, can't give orders" {
  var station = Station.new(ios())
  now = Clock.monotonic()
  _ = station.connect_console()
  older = station.attach("ann")
  has_left = each(true, false)
  if has_left { station.detach(older) }
  newer = station.attach(if has_left { "bo" } else { "ann" })
  _ = station.take_news(newer)

  station.paste(older, Frozen.of([Line("reload".bytes)]), now)
  station.obey(older, :by_hand(:key('y')), now)
  station.refuse_input(older, "that isn't a command")
  station.detach(older)
  expect station.typist.is_resting() and station.take_news(newer) == ""

  station.obey(newer, :by_hand(:key('y')), now)
  expect not station.typist.is_resting()
}
