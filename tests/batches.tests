// No answer depends on whether a change of speed is still waiting in the batch.
import random
import ../batch { batch_size }
import ../frost { Crystal, max_tick, waiting_count }
import ../heats { heat_size }
import ../instant
import ../plain { Change }
import ./helpers { Scale, changes_until, handover, plain_change, random_crystal, tracker_of }
import ./pair { Pair }

test "a change that's still waiting is seen by speed and next_overtaking" {
  var tracker = tracker_of([(10, 1), (0, 3), (0, 0)])
  _ = tracker.set_speed(2, 9)
  _ = tracker.set_speed(2, 5)
  expect waiting_count(tracker) == 2 and tracker.speed(2) == 5
  expect tracker.next_overtaking() == instant.fraction(5, 2)
}

test "a waiting change decides the tie for the lead once the leader has melted" {
  var tracker = tracker_of([(9, 0), (5, 2), (5, 1)])
  expect tracker.set_speed(2, 3) is none and waiting_count(tracker) == 1
  expect tracker.remove(0) == handover(0, 0, 2)
}

test "a change of speed that's still waiting brings a skip's stop forward, or calls it off" {
  var tracker = tracker_of([(10, 1), (0, 2)])
  (speed, stop) = each((4, 4), (1, 50))
  expect tracker.set_speed(1, speed) is none and waiting_count(tracker) == 1
  expect tracker.skip(50, _ => {}) == (stop < 50) and tracker.now == stop
}

test "a copy of a tracker keeps its own waiting change" {
  var tracker = tracker_of([(10, 1), (3, 3)])
  tracker.advance(2)
  expect tracker.set_speed(1, 2) is none
  var saved = copy tracker

  expect tracker.set_speed(1, 7) is none
  expect changes_until(edit tracker, 10) == [Change { at: (5, 2), previous: 0, leader: 1 }]
  expect tracker.reach(1) == 65

  expect saved.now == 2 and saved.leader() == 0 and saved.speed(1) == 2 and saved.overtakings == 0
  expect changes_until(edit saved, 10) == [Change { at: (5, 1), previous: 0, leader: 1 }]
  expect saved.reach(1) == 25
}

test "a long run of changes on one tick agrees with a scan" (seed: u32, scale: Scale) {
  var rng = random.new(seed)
  crystals = List.filled_by(rng.between(1, 400), _ => random_crystal(edit rng, scale))
  var pair = Pair.new(crystals)
  for _ in 0..4 {
    for _ in 0..rng.below(3 * batch_size) {
      (crystal, speed) = (rng.below(crystals.size), rng.between(0, scale.speed))
      change = pair.tracker.set_speed(crystal, speed)
      expect change.map(plain_change) == pair.window.set_speed(crystal, speed)
    }

    pair.compare()
    pair.advance(pair.window.now + rng.between(0, scale.step))
  }
}

test "a full batch in which every change stirs its heat in every round agrees with a scan" {
  var pair =
    Pair.new(List.filled_by(2 * batch_size * heat_size, reach => Crystal { reach, speed: 5 }))

  // Each of these has won its heat, so stopping it sets a timer in every round.
  for heat in 0..batch_size {
    crystal = (heat + 1) * heat_size - 1
    expect waiting_count(pair.tracker) == heat
    expect pair.tracker.set_speed(crystal, 0) is none and pair.window.set_speed(crystal, 0) is none
  }

  pair.compare()
  pair.advance(max_tick)
}
