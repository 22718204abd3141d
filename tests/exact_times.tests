// Crossing times are compared exactly, however close or late they are.
import random
import ../frost { Added, Crystal, Tracker, max_speed, max_start, max_tick }
import ../plain { Change }
import ./helpers { changes_until, crystals_of, tracker_of }
import ./pair { Pair }

test "two changes that no float can tell apart are reported in order" {
  // All three are nearly level at tick `late`, and cross just after it.
  late = max_tick - 1
  level = late * 200_000_000
  var tracker = tracker_of([(level + 3, 0), (level / 2 + 2, 100_000_000), (0, 200_000_000)])
  expect changes_until(edit tracker, max_tick) == [
    Change { at: (late * 100_000_000 + 1, 100_000_000), previous: 0, leader: 1 },
    Change { at: (late * 50_000_000 + 1, 50_000_000), previous: 1, leader: 2 },
  ]
}

test "two late changes that are drawn with to_float stay in order, and within their frame" {
  // Crystal 1 takes the lead a billionth of a tick before `late`, and crystal 2 on that tick.
  (late, speed) = (1_000_000_001, 999_999_940)
  var tracker = tracker_of([(late * (speed + 1) - 1, 0), (late, speed), (0, speed + 1)])
  var times = List<F64>()
  tracker.follow(late, change => times.push(change.at.to_float()))
  expect times.size == 2 and times[0] <= times[1] and times[1] == F64(late)
}

test "overtakings in one heat that no float can tell apart happen in order" {
  // Each pair crosses just after tick `late`, and the pairs are in no order.
  late = each(0, 1000, 999_999_999)
  var gains = List.filled_by(16, n => max_speed - n), rng = random.new(each(0..4))
  rng.shuffle(edit gains)
  var pair = Pair.new(gains.flat_map(gain => {
    [Crystal { reach: late * gain + 1, speed: 0 }, Crystal { reach: 0, speed: gain }]
  }))

  pair.advance(late)
  pair.advance(late + 1)
}

// Rounding to a float puts these times on either side of `late`, whatever their true order.
test "crystals that nearly meet at one instant agree with a scan" (seed: u32) {
  var rng = random.new(seed)
  late = 1 << rng.between(1, 28)
  crystals = List.filled_by(rng.between(2, 100), _ => {
    speed = rng.between(0, max_speed)
    Crystal { reach: (max_speed - speed) * late + rng.below(3), speed }
  })

  var pair = Pair.new(crystals)
  pair.advance(late - 1)
  for _ in 0..rng.below(10) {
    crystal = rng.below(crystals.size)
    pair.set_speed(crystal, max(pair.tracker.speed(crystal) - rng.below(3), 0))
  }

  pair.advance(late)
  pair.advance(late + 1)
}

test "a far, fast crystal that forms on the last tick but one overtakes at its exact time" {
  var tracker = Tracker.with_room(2, crystals_of([(max_start, 0)]))
  tracker.advance(3_999_999_999)
  expect tracker.add(Crystal { reach: max_start - 1, speed: max_speed })
    == Added { number: 1, change: none }
  expect changes_until(edit tracker, 4_000_000_000)
    == [Change { at: (3_999_999_999_000_000_001, 1_000_000_000), previous: 0, leader: 1 }]
  expect tracker.reach(1) == max_start + 999_999_999
}
