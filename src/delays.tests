fn start_after(samples: [Duration]) -> Estimate {
  var delays = Delays.new()
  for took in samples { delays.learn(:start, took) }
  delays.start
}

test "each command is learned by itself" {
  var delays = Delays.new()
  delays.learn(:load, 3s)
  delays.learn(:fade, 400ms)
  expect (delays.load.typical, delays.load.slow) == (3s, 3770ms)
  expect delays.fade.typical == 400ms
  expect delays.fade.samples == [400ms] and delays.start == Delays.new().start
}

test "one stall moves neither figure" {
  estimate = start_after([300ms, 20s, 400ms, 200ms, 300ms])
  expect (estimate.typical, estimate.slow) == (300ms, 520ms)
}

test "a player that has slowed down is followed, however long it was quick" {
  quick = List.filled(100, 100ms)
  expect start_after(quick + List.filled(3, 1s)).slow > 1s
  expect start_after(quick + List.filled(7, 1s)).typical == 100ms
  expect start_after(quick + List.filled(8, 1s)).typical == 1s
}

test "the typical delay is one that was seen, and is below the slow one" (
  first: u16,
  rest: List<u16>,
) {
  samples = ([first] + rest).map(ms => Duration.from_ms(ms))
  estimate = start_after(samples)
  expect samples.has(estimate.typical) and estimate.typical < estimate.slow
}
