// The leader is the farthest living crystal, then the fastest, then the one with the lowest number.
import ../frost { Added, Crystal, InThePast, NoRoom, Tracker, max_speed, max_start, max_tick }
import ./helpers { changes_until, handover, tracker_of }

test "a faster crystal takes the lead on the tick that it draws level" {
  var tracker = tracker_of([(10, 1), (0, 3)])
  tracker.advance(4)
  expect tracker.leader() == 0
  tracker.advance(5)
  expect tracker.leader() == 1 and tracker.reach(0) == 15 and tracker.reach(1) == 15
}

test "a lone crystal always leads" {
  var tracker = tracker_of([(max_start, max_speed)])
  expect tracker.next_overtaking() is none
  tracker.advance(max_tick)
  expect tracker.leader() == 0 and tracker.reach(0) == 5_000_000_000_000_000_000
}

test "nobody leads a bare window, and its clock still moves" {
  var tracker = Tracker.with_room(each(1, 3, 100), [])
  expect changes_until(edit tracker, 10).is_empty() and tracker.now == 10
  expect tracker.leader() is none and tracker.next_overtaking() is none
  expect tracker.alive_count() == 0
  expect tracker.advance(9) fails InThePast { now: 10, asked: 9 }
}

test "a tie goes to the faster crystal, and then to the lower number" {
  expect tracker_of([(5, 1), (5, 2), (4, 9), (5, 2), (5, 2)]).leader() == 1
}

test "a tie goes to the lower number, however the crystals are seated" {
  size = each(1..=100)
  var tracker = Tracker.new(List.filled(size, Crystal { reach: 5, speed: 1 }))
  for number in 0..size {
    expect tracker.leader() == number
    _ = tracker.set_speed(number, 0)
  }
}

test "age doesn't count in a tie, and each call on one tick reports its own change" {
  twin = Crystal { reach: 7, speed: 2 }
  var tracker = Tracker.with_room(5, List.filled(4, twin))
  expect tracker.remove(0) == handover(0, 0, 1)
  expect tracker.remove(2) is none
  expect tracker.add(twin) == Added { number: 0, change: handover(0, 1, 0) }
  expect tracker.add(twin) == Added { number: 2, change: none }
  expect tracker.add(Crystal { ..twin, speed: 3 }) == Added { number: 4, change: handover(0, 0, 4) }
  expect tracker.add(twin) fails NoRoom { size: 5 }
  expect changes_until(edit tracker, max_tick).is_empty()
}
