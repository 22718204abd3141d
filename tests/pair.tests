// A tracker and its plain version (plain.tests), which are compared after every step.
import random
import ../frost {
  Crystal, NoRoom, NotAlive, Speed, Tick, Tracker, max_start, max_tick, pending_timers,
}
import ../plain { Fraction, Grower, Window }
import ./helpers {
  Scale, changes_of_skip, changes_until, parts_of, plain_change, plain_handover, random_crystal,
}

pub data Pair { tracker: Tracker, window: Window }

pub fn Pair.new(crystals: [Crystal]) -> Pair {
  Pair.of(Tracker.new(crystals), crystals.size, crystals)
}

pub fn Pair.with_room(room: Size, crystals: [Crystal]) -> Pair {
  Pair.of(Tracker.with_room(room, crystals), room, crystals)
}

fn Pair.of(take tracker: Tracker, room: Size, crystals: [Crystal]) -> Pair {
  growers = List.filled_by(room, number => crystals.get(number).map(grower_of))
  pair = Pair { tracker, window: Window { crystals: growers } }
  pair.compare()
  pair
}

pub fn Pair.compare(self) {
  expect @tracker.now == @window.now
  expect @tracker.leader() == @window.leader()
  expect @tracker.size == @window.crystals.size
  expect @tracker.alive_count() == @window.crystals.count(place => place is not none)
  for number, place in @window.crystals {
    expect @tracker.is_alive(number) == (place is not none)
    crystal = place else continue
    expect @tracker.reach(number) == crystal.reach and @tracker.speed(number) == crystal.speed
  }

  // The tracker itself keeps its waiting changes, so that later ones join them.
  var settled = copy @tracker
  expected = expected_timers(@window)
  expect settled.next_overtaking().map(parts_of) == plain.earliest(expected.values())
  pending = pending_timers(settled).map((node, time) => (node, parts_of(time)))
  expect Map.of_pairs(pending) == expected
  expect settled.leader() == @window.leader()
}

pub fn Pair.set_speed(edit self, crystal: Size, speed: Speed) {
  expect @tracker.set_speed(crystal, speed).map(plain_change) == @window.set_speed(crystal, speed)
  @compare()
}

// The plain version isn't told, so every later answer has to be as if nobody had asked.
pub fn Pair.ask(edit self) {
  overtakings = @tracker.overtakings
  expect @tracker.next_overtaking().map(parts_of)
    == plain.earliest(expected_timers(@window).values())
  expect @tracker.overtakings == overtakings
  @compare()
}

pub fn Pair.add(edit self, crystal: Crystal) {
  overtakings = @tracker.overtakings
  if @window.add(grower_of(crystal)) is some((number, change)) {
    added = @tracker.add(crystal)
    expect added.number == number and added.change.map(plain_handover) == change
  } else {
    expect @tracker.add(crystal) fails NoRoom { .. }
  }

  expect @tracker.overtakings == overtakings
  @compare()
}

pub fn Pair.remove(edit self, number: Int) {
  overtakings = @tracker.overtakings
  if @window.is_alive(number) {
    expect @tracker.remove(number).map(plain_handover) == @window.remove(number)
  } else {
    expect @tracker.remove(number) fails NotAlive { .. }
  }

  expect @tracker.overtakings == overtakings
  @compare()
}

pub fn Pair.advance(edit self, to: Tick) {
  overtakings = @tracker.overtakings + expected_overtakings(@window, to)
  expect changes_until(edit @tracker, to) == @window.advance(to)
  expect @tracker.overtakings == overtakings
  @compare()
}

// A skip also has to leave all that advance would have, on the tick that it stops on.
pub fn Pair.skip(edit self, limit: Tick) {
  var advanced = copy @tracker
  expect changes_of_skip(edit @tracker, limit) == @window.skip(limit)
  advanced.advance(@window.now)
  expect @tracker.overtakings == advanced.overtakings
  @compare()
}

// Makes a few random changes of speed, additions and removals, all on the present tick.
pub fn Pair.stir(edit self, edit rng: random.Rng, scale: Scale, share_added: F64) {
  while rng.chance(0.75) {
    anywhere = rng.between(-1, @tracker.size)
    number = if rng.chance(0.4) { @window.leader() else anywhere } else { anywhere }
    if rng.chance(0.3) and @window.is_alive(number) {
      @set_speed(number, rng.between(0, scale.speed))
    } else if rng.chance(share_added) {
      // Half are put level with a crystal that has had time to grow.
      crystal = random_crystal(edit rng, scale)
      is_level = rng.chance(0.5) and @window.is_alive(number)
      reach = if is_level { min(@window.crystal(number).reach, max_start) } else { crystal.reach }

      @add(Crystal { ..crystal, reach })
    } else {
      @remove(number)
    }

    if rng.chance(0.1) { @ask() }
  }
}

fn grower_of(crystal: Crystal) -> Grower { Grower { reach: crystal.reach, speed: crystal.speed } }

// Each match should have a timer just when the leaders of its two halves will cross.
fn expected_timers(window: Window) -> Map<Int, Fraction> {
  size = window.crystals.size
  var expected = Map<Int, Fraction>()
  for node in 1..size {
    left = window.leader_of(crystals_under(2 * node, size)) else continue
    right = window.leader_of(crystals_under(2 * node + 1, size)) else continue
    if window.crossing(left, right) is some(time) and plain.is_by(time, max_tick) {
      expected[node] = time
    }
  }

  expected
}

// A match's timer fires whenever the two that have been leading its halves cross.
fn expected_overtakings(window: Window, to: Tick) -> Int {
  size = window.crystals.size
  var total = 0
  for node in 1..size {
    left = window.reigns(crystals_under(2 * node, size), to)
    right = window.reigns(crystals_under(2 * node + 1, size), to)
    for a in left {
      total += right.count(b => {
        window.crossing(a.leader, b.leader) is some(time) and a.covers(time) and b.covers(time)
      })
    }
  }

  total
}

fn crystals_under(node: Int, size: Int) -> List<Int> {
  if node >= size { return [node - size] }
  crystals_under(2 * node, size) + crystals_under(2 * node + 1, size)
}
