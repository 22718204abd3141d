const slow = Tip { origin: 7, speed: 1, crystal: 0 }
const fast = Tip { origin: 0, speed: 3, crystal: 1 }

test "the slower tip leads until the crossing, and the faster one from then on" {
  (a, b) = each((slow, fast), (fast, slow))
  level = instant.fraction(7, 2)
  expect crossing(a, b) == level
  expect play(a, b, Instant.of_tick(3)) == Outcome { winner: slow, overtaken_at: level }
  expect play(a, b, level) == Outcome { winner: fast, overtaken_at: none }
  expect play(a, b, Instant.of_tick(4)) == Outcome { winner: fast, overtaken_at: none }
}

test "of two tips that move together, the lower number wins for good" {
  twin = Tip { ..slow, crystal: 5 }
  (a, b) = each((slow, twin), (twin, slow))
  expect play(a, b, Instant.of_tick(0)) == Outcome { winner: slow, overtaken_at: none }
}

test "a crossing on the last tick gets a timer, and a later one doesn't" {
  chaser = Tip { origin: 0, speed: 2, crystal: 1 }
  start = Instant.of_tick(0)
  on_time = play(Tip { ..slow, origin: max_tick }, chaser, start)
  expect on_time.overtaken_at == Instant.of_tick(max_tick)
  expect play(Tip { ..slow, origin: max_tick + 1 }, chaser, start).overtaken_at is none
}
