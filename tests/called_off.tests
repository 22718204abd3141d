// An overtaking that's called off or put off never happens at its old time.
import ../frost { max_tick }
import ../plain { Change }
import ./helpers { changes_until, tracker_of }

test "an overtaking that's called off never happens" {
  var tracker = tracker_of([(10, 1), (0, 3)])
  tracker.advance(2)
  expect tracker.set_speed(1, 1) is none
  expect tracker.reach(1) == 6 and tracker.next_overtaking() is none
  tracker.advance(max_tick)
  expect tracker.leader() == 0 and tracker.overtakings == 0
}

test "an overtaking that's put off happens only at its new time" {
  var tracker = tracker_of([(10, 1), (0, 3)])
  tracker.advance(2)
  expect tracker.set_speed(0, 2) is none
  tracker.advance(7)
  expect tracker.leader() == 0 and tracker.overtakings == 0
  tracker.advance(8)
  expect tracker.leader() == 1 and tracker.overtakings == 1
}

test "a melted crystal's overtaking never happens" {
  var tracker = tracker_of([(10, 1), (3, 3), (0, 2)])
  tracker.advance(3)
  expect tracker.remove(1) is none
  expect changes_until(edit tracker, 20) == [Change { at: (10, 1), previous: 0, leader: 2 }]
}
