// Crystals form and melt. Each gets the lowest free number, and inherits nothing with it.
import sim
import tasks
import ../frost { Added, Crystal, NoRoom, NotAlive, Tracker, waiting_count }
import ../instant
import ../plain { Change }
import ./helpers { changes_until, crystals_of, handover, tracker_of }

test "crystals form on a bare window, and one overtakes the other" {
  var tracker = Tracker.with_room(3, [])
  expect changes_until(edit tracker, 10).is_empty()
  expect tracker.add(Crystal { reach: 5, speed: 1 })
    == Added { number: 0, change: handover(10, none, 0) }
  expect tracker.add(Crystal { reach: 0, speed: 3 }) == Added { number: 1, change: none }
  expect tracker.next_overtaking() == instant.fraction(25, 2)
  expect changes_until(edit tracker, 20) == [Change { at: (25, 2), previous: 0, leader: 1 }]
  expect tracker.reach(0) == 15 and tracker.reach(1) == 30
  expect tracker.alive_count() == 2 and tracker.size == 3
}

test "a crystal inherits nothing from the last one with its number, not even a waiting change" {
  var tracker = tracker_of([(10, 1), (3, 3), (0, 2)])
  tracker.advance(3)
  expect tracker.set_speed(1, 9) is none and waiting_count(tracker) == 1
  expect tracker.remove(1) is none
  expect tracker.add(Crystal { reach: 1, speed: 4 }) == Added { number: 1, change: none }
  expect tracker.reach(1) == 1 and tracker.speed(1) == 4
  expect changes_until(edit tracker, 20) == [Change { at: (7, 1), previous: 0, leader: 1 }]
  expect tracker.reach(1) == 69
}

test "a full tracker refuses a crystal" {
  var tracker = tracker_of([(10, 1), (3, 3), (0, 2)])
  expect tracker.add(Crystal { reach: 99, speed: 9 }) fails NoRoom { size: 3 }
  expect tracker.leader() == 0
}

test "an addition or a removal that fails says why" {
  var tracker = tracker_of([(1, 1)])
  expect tracker.add(Crystal { reach: 2, speed: 2 }) fails NoRoom { size: 1 }
  expect "{NoRoom { size: 1 }}" == "the tracker is full: it has room for 1 crystal"
  expect tracker.remove(-1) fails NotAlive { number: -1 }
  expect "{NotAlive { number: -1 }}" == "no living crystal has the number -1"

  tracker = tracker_of([(1, 1), (2, 2)])
  expect tracker.add(Crystal { reach: 2, speed: 2 }) fails NoRoom { size: 2 }
  expect "{NoRoom { size: 2 }}" == "the tracker is full: it has room for 2 crystals"
}

test "a number that isn't in use has no reach or speed" {
  var tracker = Tracker.with_room(3, crystals_of([(4, 0), (0, 0)]))
  _ = tracker.remove(1)

  // These have melted, never formed, and are beyond the room.
  number = each(1, 2, 3)
  sim.allow_panics(3)
  expect tasks.isolated(() => tracker.reach(number)) fails tasks.StopReport { .. }
  expect tasks.isolated(() => tracker.speed(number)) fails tasks.StopReport { .. }
  expect tasks.isolated(() => {
    var own = copy tracker
    own.set_speed(number, 1)
  }) fails tasks.StopReport { .. }
}
