// The ends of every range work together.
import ../frost { Added, Crystal, Tracker, max_speed, max_start, max_tick }
import ./helpers { changes_until, crystals_of }
import ./pair { Pair }

test "the extremes of every range work together" {
  extreme = Crystal { reach: each(0, max_start), speed: each(0, 1, max_speed) }
  var pair = Pair.new([
    extreme,
    Crystal { reach: max_start, speed: max_speed },
    Crystal { reach: 0, speed: 0 },
  ])

  pair.advance(each(1, max_tick - 1, max_tick))
  pair.set_speed(1, 0)
  pair.set_speed(2, max_speed)
  pair.set_speed(0, each(0, max_speed - 1, max_speed))
  pair.advance(max_tick)
}

test "the extremes of every range can form and melt at any time" {
  extremes = crystals_of([(0, 0), (0, max_speed), (max_start, 0), (max_start, max_speed)])
  var pair = Pair.with_room(each(3, 40), [extremes[each(0..4)]])
  pair.advance(each(0, max_tick - 1, max_tick))
  pair.add(extremes[each(0..4)])
  pair.add(extremes[each(0..4)])
  pair.set_speed(1, each(0, max_speed))
  pair.remove(each(0..3))
  pair.advance(max_tick)
}

test "a crystal can grow farther than a new one may start, and keeps its lead over one" {
  farthest = Crystal { reach: max_start, speed: max_speed }
  var tracker = Tracker.with_room(2, [farthest])
  tracker.advance(3_000_000_000)
  expect tracker.reach(0) == 4_000_000_000_000_000_000
  expect tracker.set_speed(0, 0) is none
  expect tracker.add(farthest) == Added { number: 1, change: none }
  expect tracker.next_overtaking() is none
  expect changes_until(edit tracker, 4_000_000_000).is_empty()
  expect tracker.reach(0) == 4_000_000_000_000_000_000
  expect tracker.reach(1) == 2_000_000_000_000_000_000
}
