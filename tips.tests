const slow = Tip { origin: 7, speed: 1, rank: 0 }
const fast = Tip { origin: 0, speed: 3, rank: 1 }

data Verdict { winner: Tip, overtaken_at: Instant? }

fn verdict(a: Tip, b: Tip, time: Instant) -> Verdict {
  outcome = play(a, b, time)
  Verdict { winner: if outcome.a_wins { a } else { b }, overtaken_at: outcome.overtaken_at() }
}

test "the slower tip leads until the crossing, and the faster one from then on" {
  (a, b) = each((slow, fast), (fast, slow))
  level = instant.fraction(7, 2)
  expect crossing(a, b).time() == level
  expect verdict(a, b, Instant.of_tick(3)) == Verdict { winner: slow, overtaken_at: level }
  expect verdict(a, b, level) == Verdict { winner: fast, overtaken_at: none }
  expect verdict(a, b, Instant.of_tick(4)) == Verdict { winner: fast, overtaken_at: none }
}

test "of two tips that move together, the lower number wins for good" {
  twin = Tip { ..slow, rank: 5 }
  (a, b) = each((slow, twin), (twin, slow))
  expect verdict(a, b, Instant.of_tick(0)) == Verdict { winner: slow, overtaken_at: none }
}

test "a crossing on the last tick gets a timer, and a later one doesn't" {
  chaser = Tip { origin: 0, speed: 2, rank: 1 }
  start = Instant.of_tick(0)
  on_time = verdict(Tip { ..slow, origin: max_tick }, chaser, start)
  expect on_time.overtaken_at == Instant.of_tick(max_tick)
  expect verdict(Tip { ..slow, origin: max_tick + 1 }, chaser, start).overtaken_at is none
}
