// A skip stops on the first whole tick at or after a change of leader, or else on its limit.
import random
import ../frost { Crystal, InThePast, Instant, LeadChange, Tracker, max_speed, max_start, max_tick }
import ../plain { Change }
import ./helpers { Scale, changes_of_skip, crystals_of, random_crystal, tracker_of }
import ./pair { Pair }

test "a skip stops on the tick after a change of leader, and otherwise at its limit" {
  var tracker = tracker_of([(10, 1), (3, 3)])
  expect changes_of_skip(edit tracker, 100) == [Change { at: (7, 2), previous: 0, leader: 1 }]
  expect tracker.now == 4 and tracker.reach(0) == 14 and tracker.reach(1) == 15
  expect changes_of_skip(edit tracker, 100).is_empty() and tracker.now == 100
}

test "a change on the limit is told of once, and a limit in the past is refused" {
  var tracker = tracker_of([(10, 1), (0, 2)])
  expect changes_of_skip(edit tracker, 9).is_empty() and tracker.now == 9
  expect changes_of_skip(edit tracker, 10) == [Change { at: (10, 1), previous: 0, leader: 1 }]
  expect tracker.now == 10
  expect changes_of_skip(edit tracker, 10).is_empty() and tracker.now == 10
  expect changes_of_skip(edit tracker, 9) fails InThePast { now: 10, asked: 9 }
  expect tracker.now == 10
}

test "a skip passes overtakings that are back in the field" {
  var tracker = tracker_of([(100, 1), (10, 2), (0, 4)])
  expect changes_of_skip(edit tracker, 1000) == [Change { at: (100, 3), previous: 0, leader: 2 }]
  expect tracker.now == 34 and tracker.set_speed(2, 0) is none
  expect changes_of_skip(edit tracker, 1000) == [Change { at: (36, 1), previous: 2, leader: 0 }]
  expect tracker.now == 36
  expect changes_of_skip(edit tracker, 1000) == [Change { at: (90, 1), previous: 0, leader: 1 }]
  expect tracker.now == 90 and List.filled_by(3, n => tracker.reach(n)) == [190, 190, 136]
}

test "a skip tells of one change for crystals that overtake at one instant" {
  var tracker = tracker_of([(6, 1), (4, 2), (0, 4), (0, 4)])
  expect changes_of_skip(edit tracker, 50) == [Change { at: (2, 1), previous: 0, leader: 2 }]
  expect tracker.now == 2
  expect tracker.set_speed(2, 1) == LeadChange { at: Instant.of_tick(2), previous: 2, leader: 3 }
  expect changes_of_skip(edit tracker, 50).is_empty() and tracker.now == 50
  expect tracker.leader() == 3 and tracker.reach(3) == 200
}

test "a skip crosses a bare window, and counts the crystals that have formed and melted" {
  var tracker = Tracker.with_room(2, [])
  expect changes_of_skip(edit tracker, 7).is_empty() and tracker.now == 7
  _ = tracker.add(Crystal { reach: 5, speed: 1 })
  _ = tracker.add(Crystal { reach: 0, speed: 3 })
  expect changes_of_skip(edit tracker, 50) == [Change { at: (19, 2), previous: 0, leader: 1 }]
  expect tracker.now == 10
  _ = tracker.remove(1)
  expect changes_of_skip(edit tracker, 50).is_empty() and tracker.now == 50
  expect tracker.leader() == 0 and tracker.reach(0) == 48
}

test "a skip finds a change in the last tick of all" {
  var tracker = Tracker.with_room(2, crystals_of([(max_start, 0)]))
  tracker.advance(3_999_999_999)
  _ = tracker.add(Crystal { reach: max_start - 1, speed: max_speed })
  expect changes_of_skip(edit tracker, 4_000_000_000)
    == [Change { at: (3_999_999_999_000_000_001, 1_000_000_000), previous: 0, leader: 1 }]
  expect tracker.now == 4_000_000_000
}

test "a skip tells of every change in the tick that it stops on, and leaves the next tick's" {
  var tracker = tracker_of([(100, 0), (98, 6), (90, 18), (88, 20), (85, 22)])
  expect changes_of_skip(edit tracker, each(1, 2, max_tick)) == [
    Change { at: (1, 3), previous: 0, leader: 1 },
    Change { at: (2, 3), previous: 1, leader: 2 },
    Change { at: (1, 1), previous: 2, leader: 3 },
  ]

  expect tracker.now == 1 and tracker.leader() == 3
  expect changes_of_skip(edit tracker, 9) == [Change { at: (3, 2), previous: 3, leader: 4 }]
}

test "every window of four small crystals skips as a scan does, to any near limit" {
  for code in 0..9.pow(4) {
    digits = List.filled_by(4, place => code / 9.pow(place) % 9)
    start = Pair.new(digits.map(digit => Crystal { reach: digit / 3, speed: digit % 3 * 2 }))
    for limit in 0..3 {
      var pair = copy start
      pair.skip(limit)
      pair.skip(limit)
    }
  }
}

test "skips agree with a scan, as speeds change and crystals form and melt" (
  seed: u32,
  scale: Scale,
) {
  var rng = random.new(seed)
  room = rng.between(1, if rng.chance(0.7) { 40 } else { 200 })
  var pair =
    Pair.with_room(room, List.filled_by(rng.between(0, room), _ => random_crystal(edit rng, scale)))

  share_added = rng.float()
  for _ in 0..30 {
    // Some limits come before the next change, and some long after it.
    most = if rng.chance(0.5) { scale.step } else { 10 * scale.step }
    pair.skip(min(pair.window.now + rng.between(0, most), max_tick))
    pair.stir(edit rng, scale, share_added)
  }

  while pair.window.now < max_tick { pair.skip(max_tick) }
}
