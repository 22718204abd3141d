// The clock never runs backwards, and any tick either moves it or is refused.
import random
import ../frost { InThePast, PastTheLastTick, Tracker, max_tick, set_overtakings }
import ../plain { Change }
import ./helpers { Scale, changes_of_skip, changes_until, random_crystal, tracker_of }
import ./pair { Pair }

// The three ways of moving the clock.
type Way = advance | follow | skip

// Returns the message that a move fails with, or none if it succeeds.
fn refusal(edit tracker: Tracker, way: Way, tick: Int) -> Text? {
  var heard = 0
  match way {
    :advance => tracker.advance(tick)
    :follow => tracker.follow(tick, _ => { heard += 1 })
    :skip => {
      tracker.skip(tick, _ => { heard += 1 })
    }
  } catch problem {
    expect heard == 0
    return "{problem}"
  }

  none
}

test "the clock can't go back" {
  var tracker = tracker_of([(10, 1), (0, 3)])
  tracker.advance(7)
  tracker.advance(7)
  expect tracker.advance(6) fails InThePast { now: 7, asked: 6 }
}

test "a negative tick is refused as being in the past" {
  var tracker = tracker_of([(10, 1), (3, 3)])
  for tick in [-1, Int.min_value()] {
    for way in Way.all {
      expect refusal(edit tracker, way, tick)
        == "the clock is at tick 0, and can't go back to {tick}"
    }
  }

  expect tracker.advance(-1) fails InThePast { now: 0, asked: -1 }
  expect tracker.now == 0
  expect changes_of_skip(edit tracker, 100) == [Change { at: (7, 2), previous: 0, leader: 1 }]
  expect tracker.now == 4
}

test "a tick after the last is refused, and the last is reached" {
  var tracker = tracker_of([(10, 1), (3, 3)])
  tracker.advance(3)
  for tick in [4_000_000_001, Int.max_value()] {
    for way in Way.all {
      expect refusal(edit tracker, way, tick)
        == "the clock can't go to {tick}, which is past the last tick, 4000000000"
    }
  }

  expect tracker.advance(4_000_000_001) fails PastTheLastTick { asked: 4_000_000_001 }
  expect tracker.now == 3 and tracker.leader() == 0
  expect changes_until(edit tracker, 4_000_000_000)
    == [Change { at: (7, 2), previous: 0, leader: 1 }]
  expect tracker.reach(0) == 4_000_000_010 and tracker.reach(1) == 12_000_000_003
  expect changes_of_skip(edit tracker, 4_000_000_000).is_empty()
  expect refusal(edit tracker, :skip, -1)
    == "the clock is at tick 4000000000, and can't go back to -1"
}

test "any integer either moves the clock, or is refused and changes nothing" (
  seed: u32,
  scale: Scale,
  anything: Int,
) {
  var rng = random.new(seed)
  var pair = Pair.new(List.filled_by(rng.between(1, 40), _ => random_crystal(edit rng, scale)))
  pair.advance(try rng.choice([0, scale.step, max_tick]))
  pair.stir(edit rng, scale, 0.5)

  now = pair.window.now
  for tick in [anything, -1, now - 1, now, now + 1, max_tick, max_tick + 1, 1 << 32] {
    for way in Way.all {
      var moved = copy pair
      message = refusal(edit moved.tracker, way, tick)
      expect message == pair.window.refusal(tick)
      if message is none { continue }
      expect moved.tracker.overtakings == pair.tracker.overtakings
      moved.compare()
    }
  }
}

test "the count of overtakings stops at the largest Int, and the clock still moves" {
  var tracker = tracker_of([(10, 0), (8, 6), (0, 18)])
  set_overtakings(edit tracker, Int.max_value() - 1)
  expect refusal(edit tracker, each(Way.all), 1) is none
  expect tracker.leader() == 2 and tracker.overtakings == Int.max_value()
}
