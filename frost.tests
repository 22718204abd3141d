import random
import sim
import tasks
import ./heats { Heat, heat_size }
import ./plain { Change }
import ./rough
import ./tests/helpers {
  Scale, changes_of_skip, changes_until, crystals_of, handover, plain_change, random_crystal,
  tracker_of,
}
import ./tests/pair { Pair }
import ./timers

// Empties a copy of the queue, and returns every timer by its match's node in the whole tree. The
// times are reduced here, since a tournament doesn't keep them in lowest terms.
pub fn pending_timers(tracker: Tracker) -> Map<Int, Instant> {
  tree = tracker.tournament
  var queue = copy tree.bracket.timers, pending = Map<Int, Instant>()
  while timers.will_fire(queue.first()) {
    node = Int(timers.node_of(queue.first()))
    if node < tree.heats.size {
      sides = (tree.bracket.winner(2 * node), tree.bracket.winner(2 * node + 1))
      time = tips.crossing(sides.0, sides.1).time() else panic("it's after max_tick")
      expect queue.first() == timer_at(time, node) and not pending.has(node)
      pending[node] = instant.lowest_terms(time)
      queue.put(node, timers.unset)
      queue.settle(node)
    } else {
      earliest = add_timers(edit pending, tree.heats[node - tree.heats.size], node)
      expect queue.first() == earliest.map(time => timer_at(time, node))
      queue.put_leaf(node, timers.unset)
      queue.settle_to(node / 2, node)
    }
  }

  pending
}

fn timer_at(time: Instant, node: Int) -> timers.Timer {
  timers.timer_for(time.numerator, time.denominator, node)
}

// Adds the timers of the heat at a node, and returns the earliest.
fn add_timers(edit pending: Map<Int, Instant>, heat: Heat, node: Int) -> Instant? {
  var earliest: Instant? = none
  for inner in 1..heat_size {
    if heat.matches[inner] >= rough.no_timer { continue }
    time = heat.crossing(inner).time() else continue
    expect (F64(F32.from_bits(heat.matches[inner])) / time.to_float() - 1.0).abs() < 0.000005
    pending[((node - 1) << (inner.bit_width() - 1)) + inner] = instant.lowest_terms(time)
    if time.is_before(earliest else time) or earliest is none { earliest = time }
  }

  earliest
}

test "a faster crystal takes the lead on the tick that it draws level" {
  var tracker = tracker_of([(10, 1), (0, 3)])
  tracker.advance(4)
  expect tracker.leader() == 0
  tracker.advance(5)
  expect tracker.leader() == 1 and tracker.reach(0) == 15 and tracker.reach(1) == 15
}

test "a tie goes to the faster crystal, and then to the lower number" {
  expect tracker_of([(5, 1), (5, 2), (4, 9), (5, 2), (5, 2)]).leader() == 1
}

test "the clock can't go back" {
  var tracker = tracker_of([(10, 1), (0, 3)])
  tracker.advance(7)
  tracker.advance(7)
  expect tracker.advance(6) fails InThePast { now: 7, asked: 6 }
}

test "a lone crystal always leads" {
  var tracker = tracker_of([(max_start, max_speed)])
  expect tracker.next_overtaking() is none
  tracker.advance(max_tick)
  expect tracker.leader() == 0 and tracker.reach(0) == 5_000_000_000_000_000_000
}

expect tracker_of([]) fails BadCount.no_crystals

expect Tracker.with_room(each(0, -1, 1 << 32, Int.max_value()), []) fails BadRoom.out_of_range
expect Tracker.with_room(2, crystals_of([(1, 1), (2, 2), (3, 3)])) fails BadRoom.too_small

test "nobody leads a bare window, and its clock still moves" {
  var tracker = Tracker.with_room(each(1, 3, 100), [])
  expect changes_until(edit tracker, 10).is_empty() and tracker.now == 10
  expect tracker.leader() is none and tracker.next_overtaking() is none
  expect tracker.alive_count() == 0
  expect tracker.advance(9) fails InThePast { now: 10, asked: 9 }
}

test "a tracker with room to spare agrees with a scan of its crystals" {
  room = each(1, 2, 5, 32, 33, 70)
  for count in 0..=room {
    var pair =
      Pair.with_room(room, List.filled_by(count, n => Crystal { reach: n % 7, speed: n % 5 }))
    pair.advance(1)
    pair.advance(max_tick)
  }
}

test "a tracker takes at most 18.75 bytes for each place of room, and 1 KB besides" {
  size = each(1, 32, 33, 1000, 65_537, 1_000_000)
  crystals = List.filled_by(size, reach => Crystal { reach, speed: 1 })
  bytes = sim.bytes_allocated(() => expect Tracker.new(crystals).leader() == size - 1)
  expect bytes <= 75 * size / 4 + 1000
  expect sim.bytes_allocated(() => expect Tracker.with_room(size, []).leader() is none) == bytes
}

test "a caller can jump from one overtaking to the next" {
  var tracker = tracker_of([(0, 5), (1_000_000, 0), (14, 1), (0, 0)]), times = List<Text>()
  while tracker.next_overtaking() is some(time) {
    times.push("{time}")
    tracker.advance(time.ceil())
  }

  expect times == ["200000"] and tracker.overtakings == 1
}

test "an overtaking that's called off never happens" {
  var tracker = tracker_of([(10, 1), (0, 3)])
  tracker.advance(2)
  expect tracker.set_speed(1, 1) is none
  expect tracker.reach(1) == 6 and tracker.next_overtaking() is none
  tracker.advance(max_tick)
  expect tracker.leader() == 0 and tracker.overtakings == 0
}

test "an overtaking that's put off happens only at its new time" {
  var tracker = tracker_of([(10, 1), (0, 3)])
  tracker.advance(2)
  expect tracker.set_speed(0, 2) is none
  tracker.advance(7)
  expect tracker.leader() == 0 and tracker.overtakings == 0
  tracker.advance(8)
  expect tracker.leader() == 1 and tracker.overtakings == 1
}

test "a crystal that leads only between two ticks is reported" {
  var tracker = tracker_of([(10, 0), (8, 6), (0, 18)])
  expect changes_until(edit tracker, 1) == [
    Change { at: (1, 3), previous: 0, leader: 1 },
    Change { at: (2, 3), previous: 1, leader: 2 },
  ]
}

test "crystals that all meet at one instant give one change, to the fastest" {
  var speeds = List.filled_by(50, n => n), rng = random.new(each(0..20))
  rng.shuffle(edit speeds)
  var tracker = Tracker.new(speeds.map(n => Crystal { reach: 1000 - 7 * n, speed: 2 * n }))
  expect changes_until(edit tracker, max_tick)
    == [Change { at: (7, 2), previous: speeds.find(0), leader: speeds.find(49) }]
  expect tracker.overtakings == 49
}

test "a change of speed that breaks a tie reports the new leader, once" {
  var tracker = tracker_of([(10, 1), (0, 3)])
  tracker.advance(5)
  expect tracker.set_speed(1, 0) == LeadChange { at: Instant.of_tick(5), previous: 1, leader: 0 }
  expect changes_until(edit tracker, max_tick).is_empty()
}

test "two changes that no float can tell apart are reported in order" {
  // All three are nearly level at tick `late`, and cross just after it.
  late = max_tick - 1
  level = late * 200_000_000
  var tracker = tracker_of([(level + 3, 0), (level / 2 + 2, 100_000_000), (0, 200_000_000)])
  expect changes_until(edit tracker, max_tick) == [
    Change { at: (late * 100_000_000 + 1, 100_000_000), previous: 0, leader: 1 },
    Change { at: (late * 50_000_000 + 1, 50_000_000), previous: 1, leader: 2 },
  ]
}

test "two late changes that are drawn with to_float stay in order, and within their frame" {
  // Crystal 1 takes the lead a billionth of a tick before `late`, and crystal 2 on that tick.
  (late, speed) = (1_000_000_001, 999_999_940)
  var tracker = tracker_of([(late * (speed + 1) - 1, 0), (late, speed), (0, speed + 1)])
  var times = List<F64>()
  tracker.follow(late, change => times.push(change.at.to_float()))
  expect times.size == 2 and times[0] <= times[1] and times[1] == F64(late)
}

test "a tie goes to the lower number, however the crystals are seated" {
  size = each(1..=100)
  var tracker = Tracker.new(List.filled(size, Crystal { reach: 5, speed: 1 }))
  for number in 0..size {
    expect tracker.leader() == number
    _ = tracker.set_speed(number, 0)
  }
}

test "overtakings in one heat that no float can tell apart happen in order" {
  // Each pair crosses just after tick `late`, and the pairs are in no order.
  late = each(0, 1000, 999_999_999)
  var gains = List.filled_by(16, n => max_speed - n), rng = random.new(each(0..4))
  rng.shuffle(edit gains)
  var pair = Pair.new(gains.flat_map(gain => {
    [Crystal { reach: late * gain + 1, speed: 0 }, Crystal { reach: 0, speed: gain }]
  }))

  pair.advance(late)
  pair.advance(late + 1)
}

test "every window of four small crystals agrees with a scan, through any one change of speed" {
  for code in 0..9.pow(4) {
    digits = List.filled_by(4, place => code / 9.pow(place) % 9)
    var start = Pair.new(digits.map(digit => Crystal { reach: digit / 3, speed: digit % 3 }))
    start.advance(1)
    for change in 0..12 {
      var pair = copy start
      pair.set_speed(change / 3, change % 3)
      pair.advance(9)
    }
  }
}

test "the extremes of every range work together" {
  extreme = Crystal { reach: each(0, max_start), speed: each(0, 1, max_speed) }
  var pair = Pair.new([
    extreme,
    Crystal { reach: max_start, speed: max_speed },
    Crystal { reach: 0, speed: 0 },
  ])

  pair.advance(each(1, max_tick - 1, max_tick))
  pair.set_speed(1, 0)
  pair.set_speed(2, max_speed)
  pair.set_speed(0, each(0, max_speed - 1, max_speed))
  pair.advance(max_tick)
}

test "the leader, its changes and every timer are the ones that a scan finds" (
  seed: u32,
  scale: Scale,
) {
  var rng = random.new(seed)
  count = rng.between(1, if rng.chance(0.7) { 70 } else { 300 })
  crystals = List.filled_by(count, _ => random_crystal(edit rng, scale))
  var pair = Pair.new(crystals)
  for _ in 0..40 {
    pair.advance(pair.window.now + rng.between(0, scale.step))
    while rng.chance(0.5) {
      // The leader plays in the most matches, so its changes repair the most.
      crystal = if rng.chance(0.4) { try pair.window.leader() } else { rng.below(crystals.size) }
      pair.set_speed(crystal, rng.between(0, scale.speed))
      if rng.chance(0.2) { pair.ask() }
    }
  }

  pair.advance(max_tick)
}

test "a long run of changes on one tick agrees with a scan" (seed: u32, scale: Scale) {
  var rng = random.new(seed)
  crystals = List.filled_by(rng.between(1, 400), _ => random_crystal(edit rng, scale))
  var pair = Pair.new(crystals)
  for _ in 0..4 {
    for _ in 0..rng.below(3 * batch_size) {
      (crystal, speed) = (rng.below(crystals.size), rng.between(0, scale.speed))
      change = pair.tracker.set_speed(crystal, speed)
      expect change.map(plain_change) == pair.window.set_speed(crystal, speed)
    }

    pair.compare()
    pair.advance(pair.window.now + rng.between(0, scale.step))
  }
}

test "a full batch in which every change stirs its heat in every round agrees with a scan" {
  var pair =
    Pair.new(List.filled_by(2 * batch_size * heat_size, reach => Crystal { reach, speed: 5 }))

  // Each of these has won its heat, so stopping it sets a timer in every round.
  for heat in 0..batch_size {
    crystal = (heat + 1) * heat_size - 1
    expect pair.tracker.waiting.size == heat
    expect pair.tracker.set_speed(crystal, 0) is none and pair.window.set_speed(crystal, 0) is none
  }

  pair.compare()
  pair.advance(max_tick)
}

test "a change that's still waiting is seen by speed and next_overtaking" {
  var tracker = tracker_of([(10, 1), (0, 3), (0, 0)])
  _ = tracker.set_speed(2, 9)
  _ = tracker.set_speed(2, 5)
  expect tracker.waiting.size == 2 and tracker.speed(2) == 5
  expect tracker.next_overtaking() == instant.fraction(5, 2)
}

test "asking after each change of speed moves nothing, and counts nothing" {
  var tracker = tracker_of([(10, 1), (3, 3)])
  expect tracker.next_overtaking() == instant.fraction(7, 2)
  expect tracker.set_speed(1, 2) is none and tracker.next_overtaking() == Instant.of_tick(7)
  expect tracker.set_speed(1, 1) is none and tracker.next_overtaking() is none
  expect tracker.set_speed(1, 8) is none and tracker.next_overtaking() == Instant.of_tick(1)
  expect tracker.next_overtaking() == Instant.of_tick(1)
  expect tracker.now == 0 and tracker.overtakings == 0
  expect changes_until(edit tracker, 5) == [Change { at: (1, 1), previous: 0, leader: 1 }]
  expect tracker.overtakings == 1
}

// Rounding to a float puts these times on either side of `late`, whatever their true order.
test "crystals that nearly meet at one instant agree with a scan" (seed: u32) {
  var rng = random.new(seed)
  late = 1 << rng.between(1, 28)
  crystals = List.filled_by(rng.between(2, 100), _ => {
    speed = rng.between(0, max_speed)
    Crystal { reach: (max_speed - speed) * late + rng.below(3), speed }
  })

  var pair = Pair.new(crystals)
  pair.advance(late - 1)
  for _ in 0..rng.below(10) {
    crystal = rng.below(crystals.size)
    pair.set_speed(crystal, max(pair.tracker.speed(crystal) - rng.below(3), 0))
  }

  pair.advance(late)
  pair.advance(late + 1)
}

test "crystals form on a bare window, and one overtakes the other" {
  var tracker = Tracker.with_room(3, [])
  expect changes_until(edit tracker, 10).is_empty()
  expect tracker.add(Crystal { reach: 5, speed: 1 })
    == Added { number: 0, change: handover(10, none, 0) }
  expect tracker.add(Crystal { reach: 0, speed: 3 }) == Added { number: 1, change: none }
  expect tracker.next_overtaking() == instant.fraction(25, 2)
  expect changes_until(edit tracker, 20) == [Change { at: (25, 2), previous: 0, leader: 1 }]
  expect tracker.reach(0) == 15 and tracker.reach(1) == 30
  expect tracker.alive_count() == 2 and tracker.size == 3
}

test "a full tracker refuses a crystal" {
  var tracker = tracker_of([(10, 1), (3, 3), (0, 2)])
  expect tracker.add(Crystal { reach: 99, speed: 9 }) fails NoRoom { size: 3 }
  expect tracker.leader() == 0
}

test "a far, fast crystal that forms on the last tick but one overtakes at its exact time" {
  var tracker = Tracker.with_room(2, crystals_of([(max_start, 0)]))
  tracker.advance(3_999_999_999)
  expect tracker.add(Crystal { reach: max_start - 1, speed: max_speed })
    == Added { number: 1, change: none }
  expect changes_until(edit tracker, 4_000_000_000)
    == [Change { at: (3_999_999_999_000_000_001, 1_000_000_000), previous: 0, leader: 1 }]
  expect tracker.reach(1) == max_start + 999_999_999
}

test "a window that fills up as it grows agrees with a scan" (seed: u32, scale: Scale) {
  var rng = random.new(seed)
  room = rng.between(1, 100)
  var pair = Pair.with_room(room, [])
  for _ in 0..=room {
    if rng.chance(0.3) {
      pair.advance(min(pair.window.now + rng.between(0, scale.step), max_tick))
    }

    pair.add(random_crystal(edit rng, scale))
    if rng.chance(0.3) {
      pair.set_speed(rng.below(pair.tracker.alive_count()), rng.between(0, scale.speed))
    }
  }

  pair.advance(max_tick)
}

test "a melted crystal's overtaking never happens" {
  var tracker = tracker_of([(10, 1), (3, 3), (0, 2)])
  tracker.advance(3)
  expect tracker.remove(1) is none
  expect changes_until(edit tracker, 20) == [Change { at: (10, 1), previous: 0, leader: 2 }]
}

test "a crystal inherits nothing from the last one with its number, not even a waiting change" {
  var tracker = tracker_of([(10, 1), (3, 3), (0, 2)])
  tracker.advance(3)
  expect tracker.set_speed(1, 9) is none and tracker.waiting.size == 1
  expect tracker.remove(1) is none
  expect tracker.add(Crystal { reach: 1, speed: 4 }) == Added { number: 1, change: none }
  expect tracker.reach(1) == 1 and tracker.speed(1) == 4
  expect changes_until(edit tracker, 20) == [Change { at: (7, 1), previous: 0, leader: 1 }]
  expect tracker.reach(1) == 69
}

test "age doesn't count in a tie, and each call on one tick reports its own change" {
  twin = Crystal { reach: 7, speed: 2 }
  var tracker = Tracker.with_room(5, List.filled(4, twin))
  expect tracker.remove(0) == handover(0, 0, 1)
  expect tracker.remove(2) is none
  expect tracker.add(twin) == Added { number: 0, change: handover(0, 1, 0) }
  expect tracker.add(twin) == Added { number: 2, change: none }
  expect tracker.add(Crystal { ..twin, speed: 3 }) == Added { number: 4, change: handover(0, 0, 4) }
  expect tracker.add(twin) fails NoRoom { size: 5 }
  expect changes_until(edit tracker, max_tick).is_empty()
}

test "the last crystal hands the lead to nobody, and a new one takes it" {
  var tracker = Tracker.with_room(2, crystals_of([(4, 0), (0, 0)]))
  tracker.advance(6)
  expect tracker.remove(0) == handover(6, 0, 1)
  for number in [0, 2, 1 << 40, -1, Int.min_value(), Int.max_value()] {
    expect not tracker.is_alive(number)
    expect tracker.remove(number) fails NotAlive { .. }
  }

  expect tracker.remove(1) == handover(6, 1, none)
  expect tracker.advance(5) fails InThePast { now: 6, asked: 5 }
  expect changes_until(edit tracker, 9).is_empty()
  expect tracker.add(Crystal { reach: 0, speed: 0 })
    == Added { number: 0, change: handover(9, none, 0) }
}

test "a waiting change decides the tie for the lead once the leader has melted" {
  var tracker = tracker_of([(9, 0), (5, 2), (5, 1)])
  expect tracker.set_speed(2, 3) is none and tracker.waiting.size == 1
  expect tracker.remove(0) == handover(0, 0, 2)
}

test "a number that isn't in use has no reach or speed" {
  var tracker = Tracker.with_room(3, crystals_of([(4, 0), (0, 0)]))
  _ = tracker.remove(1)

  // These have melted, never formed, and are beyond the room.
  number = each(1, 2, 3)
  sim.allow_panics(3)
  expect tasks.isolated(() => tracker.reach(number)) fails tasks.StopReport { .. }
  expect tasks.isolated(() => tracker.speed(number)) fails tasks.StopReport { .. }
  expect tasks.isolated(() => {
    var own = copy tracker
    own.set_speed(number, 1)
  }) fails tasks.StopReport { .. }
}

test "the extremes of every range can form and melt at any time" {
  extremes = crystals_of([(0, 0), (0, max_speed), (max_start, 0), (max_start, max_speed)])
  var pair = Pair.with_room(each(3, 40), [extremes[each(0..4)]])
  pair.advance(each(0, max_tick - 1, max_tick))
  pair.add(extremes[each(0..4)])
  pair.add(extremes[each(0..4)])
  pair.set_speed(1, each(0, max_speed))
  pair.remove(each(0..3))
  pair.advance(max_tick)
}

test "crystals that form and melt agree with a scan" (seed: u32, scale: Scale) {
  var rng = random.new(seed)
  room = rng.between(1, if rng.chance(0.7) { 40 } else { 200 })
  var pair =
    Pair.with_room(room, List.filled_by(rng.between(0, room), _ => random_crystal(edit rng, scale)))

  // Some windows melt until they're bare, and others fill up.
  share_added = rng.float()
  for _ in 0..30 {
    pair.advance(pair.window.now + rng.between(0, scale.step))
    pair.stir(edit rng, scale, share_added)
  }

  pair.advance(max_tick)
}

test "a skip stops on the tick after a change of leader, and otherwise at its limit" {
  var tracker = tracker_of([(10, 1), (3, 3)])
  expect changes_of_skip(edit tracker, 100) == [Change { at: (7, 2), previous: 0, leader: 1 }]
  expect tracker.now == 4 and tracker.reach(0) == 14 and tracker.reach(1) == 15
  expect changes_of_skip(edit tracker, 100).is_empty() and tracker.now == 100
}

test "a change on the limit is told of once, and a limit in the past is refused" {
  var tracker = tracker_of([(10, 1), (0, 2)])
  expect changes_of_skip(edit tracker, 9).is_empty() and tracker.now == 9
  expect changes_of_skip(edit tracker, 10) == [Change { at: (10, 1), previous: 0, leader: 1 }]
  expect tracker.now == 10
  expect changes_of_skip(edit tracker, 10).is_empty() and tracker.now == 10
  expect changes_of_skip(edit tracker, 9) fails InThePast { now: 10, asked: 9 }
  expect tracker.now == 10
}

test "a skip passes overtakings that are back in the field" {
  var tracker = tracker_of([(100, 1), (10, 2), (0, 4)])
  expect changes_of_skip(edit tracker, 1000) == [Change { at: (100, 3), previous: 0, leader: 2 }]
  expect tracker.now == 34 and tracker.set_speed(2, 0) is none
  expect changes_of_skip(edit tracker, 1000) == [Change { at: (36, 1), previous: 2, leader: 0 }]
  expect tracker.now == 36
  expect changes_of_skip(edit tracker, 1000) == [Change { at: (90, 1), previous: 0, leader: 1 }]
  expect tracker.now == 90 and List.filled_by(3, n => tracker.reach(n)) == [190, 190, 136]
}

test "a skip tells of one change for crystals that overtake at one instant" {
  var tracker = tracker_of([(6, 1), (4, 2), (0, 4), (0, 4)])
  expect changes_of_skip(edit tracker, 50) == [Change { at: (2, 1), previous: 0, leader: 2 }]
  expect tracker.now == 2
  expect tracker.set_speed(2, 1) == LeadChange { at: Instant.of_tick(2), previous: 2, leader: 3 }
  expect changes_of_skip(edit tracker, 50).is_empty() and tracker.now == 50
  expect tracker.leader() == 3 and tracker.reach(3) == 200
}

test "a skip crosses a bare window, and counts the crystals that have formed and melted" {
  var tracker = Tracker.with_room(2, [])
  expect changes_of_skip(edit tracker, 7).is_empty() and tracker.now == 7
  _ = tracker.add(Crystal { reach: 5, speed: 1 })
  _ = tracker.add(Crystal { reach: 0, speed: 3 })
  expect changes_of_skip(edit tracker, 50) == [Change { at: (19, 2), previous: 0, leader: 1 }]
  expect tracker.now == 10
  _ = tracker.remove(1)
  expect changes_of_skip(edit tracker, 50).is_empty() and tracker.now == 50
  expect tracker.leader() == 0 and tracker.reach(0) == 48
}

test "a skip finds a change in the last tick of all" {
  var tracker = Tracker.with_room(2, crystals_of([(max_start, 0)]))
  tracker.advance(3_999_999_999)
  _ = tracker.add(Crystal { reach: max_start - 1, speed: max_speed })
  expect changes_of_skip(edit tracker, 4_000_000_000)
    == [Change { at: (3_999_999_999_000_000_001, 1_000_000_000), previous: 0, leader: 1 }]
  expect tracker.now == 4_000_000_000
}

test "a skip tells of every change in the tick that it stops on, and leaves the next tick's" {
  var tracker = tracker_of([(100, 0), (98, 6), (90, 18), (88, 20), (85, 22)])
  expect changes_of_skip(edit tracker, each(1, 2, max_tick)) == [
    Change { at: (1, 3), previous: 0, leader: 1 },
    Change { at: (2, 3), previous: 1, leader: 2 },
    Change { at: (1, 1), previous: 2, leader: 3 },
  ]

  expect tracker.now == 1 and tracker.leader() == 3
  expect changes_of_skip(edit tracker, 9) == [Change { at: (3, 2), previous: 3, leader: 4 }]
}

test "a change of speed that's still waiting brings a skip's stop forward, or calls it off" {
  var tracker = tracker_of([(10, 1), (0, 2)])
  (speed, stop) = each((4, 4), (1, 50))
  expect tracker.set_speed(1, speed) is none and tracker.waiting.size == 1
  expect tracker.skip(50, _ => {}) == (stop < 50) and tracker.now == stop
}

test "every window of four small crystals skips as a scan does, to any near limit" {
  for code in 0..9.pow(4) {
    digits = List.filled_by(4, place => code / 9.pow(place) % 9)
    start = Pair.new(digits.map(digit => Crystal { reach: digit / 3, speed: digit % 3 * 2 }))
    for limit in 0..3 {
      var pair = copy start
      pair.skip(limit)
      pair.skip(limit)
    }
  }
}

test "skips agree with a scan, as speeds change and crystals form and melt" (
  seed: u32,
  scale: Scale,
) {
  var rng = random.new(seed)
  room = rng.between(1, if rng.chance(0.7) { 40 } else { 200 })
  var pair =
    Pair.with_room(room, List.filled_by(rng.between(0, room), _ => random_crystal(edit rng, scale)))

  share_added = rng.float()
  for _ in 0..30 {
    // Some limits come before the next change, and some long after it.
    most = if rng.chance(0.5) { scale.step } else { 10 * scale.step }
    pair.skip(min(pair.window.now + rng.between(0, most), max_tick))
    pair.stir(edit rng, scale, share_added)
  }

  while pair.window.now < max_tick { pair.skip(max_tick) }
}

// The three ways of moving the clock.
type Way = advance | follow | skip

// Returns the message that a move fails with, or none if it succeeds.
fn refusal(edit tracker: Tracker, way: Way, tick: Int) -> Text? {
  var heard = 0
  match way {
    :advance => tracker.advance(tick)
    :follow => tracker.follow(tick, _ => { heard += 1 })
    :skip => {
      tracker.skip(tick, _ => { heard += 1 })
    }
  } catch problem {
    expect heard == 0
    return "{problem}"
  }

  none
}

test "a negative tick is refused as being in the past" {
  var tracker = tracker_of([(10, 1), (3, 3)])
  for tick in [-1, Int.min_value()] {
    for way in Way.all {
      expect refusal(edit tracker, way, tick)
        == "the clock is at tick 0, and can't go back to {tick}"
    }
  }

  expect tracker.advance(-1) fails InThePast { now: 0, asked: -1 }
  expect tracker.now == 0
  expect changes_of_skip(edit tracker, 100) == [Change { at: (7, 2), previous: 0, leader: 1 }]
  expect tracker.now == 4
}

test "a tick after the last is refused, and the last is reached" {
  var tracker = tracker_of([(10, 1), (3, 3)])
  tracker.advance(3)
  for tick in [4_000_000_001, Int.max_value()] {
    for way in Way.all {
      expect refusal(edit tracker, way, tick)
        == "the clock can't go to {tick}, which is past the last tick, 4000000000"
    }
  }

  expect tracker.advance(4_000_000_001) fails PastTheLastTick { asked: 4_000_000_001 }
  expect tracker.now == 3 and tracker.leader() == 0
  expect changes_until(edit tracker, 4_000_000_000)
    == [Change { at: (7, 2), previous: 0, leader: 1 }]
  expect tracker.reach(0) == 4_000_000_010 and tracker.reach(1) == 12_000_000_003
  expect changes_of_skip(edit tracker, 4_000_000_000).is_empty()
  expect refusal(edit tracker, :skip, -1)
    == "the clock is at tick 4000000000, and can't go back to -1"
}

test "any integer either moves the clock, or is refused and changes nothing" (
  seed: u32,
  scale: Scale,
  anything: Int,
) {
  var rng = random.new(seed)
  var pair = Pair.new(List.filled_by(rng.between(1, 40), _ => random_crystal(edit rng, scale)))
  pair.advance(try rng.choice([0, scale.step, max_tick]))
  pair.stir(edit rng, scale, 0.5)

  now = pair.window.now
  for tick in [anything, -1, now - 1, now, now + 1, max_tick, max_tick + 1, 1 << 32] {
    for way in Way.all {
      var moved = copy pair
      message = refusal(edit moved.tracker, way, tick)
      expect message == pair.window.refusal(tick)
      if message is none { continue }
      expect moved.tracker.overtakings == pair.tracker.overtakings
      moved.compare()
    }
  }
}

test "the count of overtakings stops at the largest Int, and the clock still moves" {
  var tracker = tracker_of([(10, 0), (8, 6), (0, 18)])
  tracker.overtakings = Int.max_value() - 1
  expect refusal(edit tracker, each(Way.all), 1) is none
  expect tracker.leader() == 2 and tracker.overtakings == Int.max_value()
}

test "a start that fails says why" {
  expect "{BadCount.no_crystals}" == "a tracker needs at least one crystal"
  expect Tracker.with_room(1, crystals_of([(1, 1), (2, 2)])) fails BadRoom.too_small
  expect "{BadRoom.too_small}" == "there are more crystals than there's room for"

  // This room is too small as well.
  expect Tracker.with_room(0, crystals_of([(1, 1)])) fails BadRoom.out_of_range
  expect "{BadRoom.out_of_range}" == "a tracker has room for 1 to 4294967295 crystals"
}

test "an addition or a removal that fails says why" {
  var tracker = tracker_of([(1, 1)])
  expect tracker.add(Crystal { reach: 2, speed: 2 }) fails NoRoom { size: 1 }
  expect "{NoRoom { size: 1 }}" == "the tracker is full: it has room for 1 crystal"
  expect tracker.remove(-1) fails NotAlive { number: -1 }
  expect "{NotAlive { number: -1 }}" == "no living crystal has the number -1"

  tracker = tracker_of([(1, 1), (2, 2)])
  expect tracker.add(Crystal { reach: 2, speed: 2 }) fails NoRoom { size: 2 }
  expect "{NoRoom { size: 2 }}" == "the tracker is full: it has room for 2 crystals"
}

test "a copy of a tracker keeps its own waiting change" {
  var tracker = tracker_of([(10, 1), (3, 3)])
  tracker.advance(2)
  expect tracker.set_speed(1, 2) is none
  var saved = copy tracker

  expect tracker.set_speed(1, 7) is none
  expect changes_until(edit tracker, 10) == [Change { at: (5, 2), previous: 0, leader: 1 }]
  expect tracker.reach(1) == 65

  expect saved.now == 2 and saved.leader() == 0 and saved.speed(1) == 2 and saved.overtakings == 0
  expect changes_until(edit saved, 10) == [Change { at: (5, 1), previous: 0, leader: 1 }]
  expect saved.reach(1) == 25
}

test "an overtaking on the last tick is the next, and one after it isn't" {
  var tracker = tracker_of([(4_000_000_001, 0), (0, 1)])
  expect tracker.next_overtaking() is none
  _ = tracker.remove(0)
  expect tracker.add(Crystal { reach: 4_000_000_000, speed: 0 }).number == 0
  expect tracker.next_overtaking() == Instant.of_tick(4_000_000_000)
  expect changes_of_skip(edit tracker, 4_000_000_000)
    == [Change { at: (4_000_000_000, 1), previous: 0, leader: 1 }]
  expect tracker.overtakings == 1 and tracker.next_overtaking() is none
}

test "changes of speed pass the lead among three that are level, with no overtaking" {
  var tracker = tracker_of([(5, 2), (5, 2), (5, 2)])
  at = Instant.of_tick(0)
  expect tracker.set_speed(0, 2) is none and tracker.set_speed(2, 2) is none
  expect tracker.set_speed(2, 3) == LeadChange { at, previous: 0, leader: 2 }
  expect tracker.set_speed(1, 3) == LeadChange { at, previous: 2, leader: 1 }
  expect tracker.set_speed(0, 3) == LeadChange { at, previous: 1, leader: 0 }
  expect tracker.set_speed(0, 0) == LeadChange { at, previous: 0, leader: 1 }
  expect changes_until(edit tracker, 0).is_empty() and changes_until(edit tracker, 100).is_empty()
  expect tracker.leader() == 1 and tracker.overtakings == 0
}

test "a crystal can grow farther than a new one may start, and keeps its lead over one" {
  farthest = Crystal { reach: max_start, speed: max_speed }
  var tracker = Tracker.with_room(2, [farthest])
  tracker.advance(3_000_000_000)
  expect tracker.reach(0) == 4_000_000_000_000_000_000
  expect tracker.set_speed(0, 0) is none
  expect tracker.add(farthest) == Added { number: 1, change: none }
  expect tracker.next_overtaking() is none
  expect changes_until(edit tracker, 4_000_000_000).is_empty()
  expect tracker.reach(0) == 4_000_000_000_000_000_000
  expect tracker.reach(1) == 2_000_000_000_000_000_000
}
