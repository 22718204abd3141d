// A caller hears of every change of leader once, in order and at its exact time.
import random
import ../frost { Added, Crystal, InThePast, Instant, LeadChange, NotAlive, Tracker, max_tick }
import ../plain { Change }
import ./helpers { changes_until, crystals_of, handover, tracker_of }

test "a crystal that leads only between two ticks is reported" {
  var tracker = tracker_of([(10, 0), (8, 6), (0, 18)])
  expect changes_until(edit tracker, 1) == [
    Change { at: (1, 3), previous: 0, leader: 1 },
    Change { at: (2, 3), previous: 1, leader: 2 },
  ]
}

test "crystals that all meet at one instant give one change, to the fastest" {
  var speeds = List.filled_by(50, n => n), rng = random.new(each(0..20))
  rng.shuffle(edit speeds)
  var tracker = Tracker.new(speeds.map(n => Crystal { reach: 1000 - 7 * n, speed: 2 * n }))
  expect changes_until(edit tracker, max_tick)
    == [Change { at: (7, 2), previous: speeds.find(0), leader: speeds.find(49) }]
  expect tracker.overtakings == 49
}

test "a change of speed that breaks a tie reports the new leader, once" {
  var tracker = tracker_of([(10, 1), (0, 3)])
  tracker.advance(5)
  expect tracker.set_speed(1, 0) == LeadChange { at: Instant.of_tick(5), previous: 1, leader: 0 }
  expect changes_until(edit tracker, max_tick).is_empty()
}

test "changes of speed pass the lead among three that are level, with no overtaking" {
  var tracker = tracker_of([(5, 2), (5, 2), (5, 2)])
  at = Instant.of_tick(0)
  expect tracker.set_speed(0, 2) is none and tracker.set_speed(2, 2) is none
  expect tracker.set_speed(2, 3) == LeadChange { at, previous: 0, leader: 2 }
  expect tracker.set_speed(1, 3) == LeadChange { at, previous: 2, leader: 1 }
  expect tracker.set_speed(0, 3) == LeadChange { at, previous: 1, leader: 0 }
  expect tracker.set_speed(0, 0) == LeadChange { at, previous: 0, leader: 1 }
  expect changes_until(edit tracker, 0).is_empty() and changes_until(edit tracker, 100).is_empty()
  expect tracker.leader() == 1 and tracker.overtakings == 0
}

test "the last crystal hands the lead to nobody, and a new one takes it" {
  var tracker = Tracker.with_room(2, crystals_of([(4, 0), (0, 0)]))
  tracker.advance(6)
  expect tracker.remove(0) == handover(6, 0, 1)
  for number in [0, 2, 1 << 40, -1, Int.min_value(), Int.max_value()] {
    expect not tracker.is_alive(number)
    expect tracker.remove(number) fails NotAlive { .. }
  }

  expect tracker.remove(1) == handover(6, 1, none)
  expect tracker.advance(5) fails InThePast { now: 6, asked: 5 }
  expect changes_until(edit tracker, 9).is_empty()
  expect tracker.add(Crystal { reach: 0, speed: 0 })
    == Added { number: 0, change: handover(9, none, 0) }
}
