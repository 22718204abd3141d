import random

test "times that no float can tell apart are still ordered" {
  late = max_tick - 1
  earlier = fraction(late * max_speed + 1, max_speed)
  later = fraction(late * (max_speed - 1) + 1, max_speed - 1)
  expect earlier.to_float() == later.to_float()
  expect earlier.is_before(later) and not later.is_before(earlier)
}

test "one time written in two ways is a tie" {
  expect not fraction(2, 4).is_before(fraction(3, 6))
  expect not fraction(3, 6).is_before(fraction(2, 4))
  expect lowest_terms(fraction(2, 4)) == lowest_terms(fraction(3, 6))
}

test "rounding to a float keeps times in order, and moves one by at most its last bit" (seed: u32) {
  var rng = random.new(seed)
  tick = rng.between(1, (max_tick - 1) >> rng.below(32))
  offset = if rng.chance(0.5) { 0.0 } else { rng.float() }

  // These are all as near to one point as their denominators allow, or a step to either side.
  times = List.filled_by(30, _ => {
    denominator = rng.between(1, max_speed >> rng.below(8))
    steps = (offset * F64(denominator)).to_int_clamped(0, denominator - 1) + rng.between(-1, 1)
    lowest_terms(fraction(tick * denominator + steps, u32(denominator)))
  })

  for a in times {
    for b in times { expect b.is_before(a) or a.to_float() <= b.to_float() }

    past_tick = F64(a.numerator - tick * a.denominator) / F64(a.denominator)
    expect (a.to_float() - F64(tick) - past_tick).abs() <= F64.epsilon() * F64(tick + 1)
  }
}

expect lowest_terms(fraction(0, 7)) == Instant.of_tick(0)
expect "{fraction(7, 2)} and {Instant.of_tick(4)}" == "7/2 and 4"
expect fraction(7, 2).to_float() == 3.5
expect fraction(7, 2).ceil() == 4 and fraction(8, 2).ceil() == 4
expect fraction(max_tick * max_speed - 1, max_speed).ceil() == max_tick
