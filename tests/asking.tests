// `next_overtaking` gives the time of the earliest timer, and changes no later answer.
import ../frost { Crystal, Instant }
import ../instant
import ../plain { Change }
import ./helpers { changes_of_skip, changes_until, tracker_of }

test "a caller can jump from one overtaking to the next" {
  var tracker = tracker_of([(0, 5), (1_000_000, 0), (14, 1), (0, 0)]), times = List<Text>()
  while tracker.next_overtaking() is some(time) {
    times.push("{time}")
    tracker.advance(time.ceil())
  }

  expect times == ["200000"] and tracker.overtakings == 1
}

test "asking after each change of speed moves nothing, and counts nothing" {
  var tracker = tracker_of([(10, 1), (3, 3)])
  expect tracker.next_overtaking() == instant.fraction(7, 2)
  expect tracker.set_speed(1, 2) is none and tracker.next_overtaking() == Instant.of_tick(7)
  expect tracker.set_speed(1, 1) is none and tracker.next_overtaking() is none
  expect tracker.set_speed(1, 8) is none and tracker.next_overtaking() == Instant.of_tick(1)
  expect tracker.next_overtaking() == Instant.of_tick(1)
  expect tracker.now == 0 and tracker.overtakings == 0
  expect changes_until(edit tracker, 5) == [Change { at: (1, 1), previous: 0, leader: 1 }]
  expect tracker.overtakings == 1
}

test "an overtaking on the last tick is the next, and one after it isn't" {
  var tracker = tracker_of([(4_000_000_001, 0), (0, 1)])
  expect tracker.next_overtaking() is none
  _ = tracker.remove(0)
  expect tracker.add(Crystal { reach: 4_000_000_000, speed: 0 }).number == 0
  expect tracker.next_overtaking() == Instant.of_tick(4_000_000_000)
  expect changes_of_skip(edit tracker, 4_000_000_000)
    == [Change { at: (4_000_000_000, 1), previous: 0, leader: 1 }]
  expect tracker.overtakings == 1 and tracker.next_overtaking() is none
}
