test "times that no float can tell apart are still ordered" {
  late = max_tick - 1
  earlier = fraction(late * max_speed + 1, max_speed)
  later = fraction(late * (max_speed - 1) + 1, max_speed - 1)
  expect earlier.to_float() == later.to_float()
  expect earlier.is_before(later) and not later.is_before(earlier)
}

test "one time written in two ways is a tie" {
  expect not fraction(2, 4).is_before(fraction(3, 6))
  expect not fraction(3, 6).is_before(fraction(2, 4))
  expect lowest_terms(fraction(2, 4)) == lowest_terms(fraction(3, 6))
}

expect lowest_terms(fraction(0, 7)) == Instant.of_tick(0)
expect "{fraction(7, 2)} and {Instant.of_tick(4)}" == "7/2 and 4"
expect fraction(7, 2).to_float() == 3.5
expect fraction(7, 2).ceil() == 4 and fraction(8, 2).ceil() == 4
expect fraction(max_tick * max_speed - 1, max_speed).ceil() == max_tick
