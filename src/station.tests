import ./samples { ios }

test "an engineer who doesn't read her news is detached, and her paste goes on" {
  var station = Station.new(ios())
  now = Clock.monotonic()
  _ = station.connect_console()
  ann = station.attach("ann")
  station.paste(Frozen.of([Line("exit".bytes)]), now)
  for _ in 0..3 { station.tell("x".repeat(1 << 20)) }
  expect station.has_engineer(ann)
  station.tell("x".repeat(1 << 20))
  expect station.take_news(ann) is none and station.typist.is_pasting()
}

test "a console's older connection can't touch the newer one's paste" {
  var station = Station.new(ios())
  now = Clock.monotonic()
  older = station.connect_console()
  _ = station.connect_console()
  station.paste(Frozen.of([Line("exit".bytes)]), now)
  station.hear(older, "{samples.invalid_input}\r\n", now)
  station.disconnect_console(older)
  expect station.step(older, now) is none and station.typist.is_pasting()
}
