// Follows the foremost of many growing frost crystals, with a kinetic tournament.
//
// Each match of a knockout tournament holds its winner, and a timer for when the loser will
// overtake. Nothing is done between timers, so moving the clock costs only the overtakings on the
// way, however far it goes. tournament.stet has the tree, and timers.stet the priority queue.
//
// This file has every call. Their failures are in tracker/failures.stet, the words that their
// claims use are in tracker/words.stet, and the rest of tracker/ has their helpers.

pub module

part tracker/failures, tracker/words, tracker/clock, tracker/speeds, tracker/crystals, lemmas/frost

import ./batch { Batch, batch_size }
import ./bracket { final }
import ./instant
import ./roster { Roster }
import ./seating
import ./tips { Tip, scaled_reach }
import ./tournament as tournaments { Tournament }

pub const max_tick: Int = instant.max_tick
pub const max_speed: Int = instant.max_speed
pub const max_start: Int = tips.max_start
pub const max_crystals: Int = 0xffff_ffff

pub type Tick = instant.Tick
pub type Instant = instant.Instant
pub type Numerator = instant.Numerator
pub type Denominator = instant.Denominator
pub type Speed = tips.Speed
pub type Start = tips.Start

// A crystal as it forms, as in `Crystal { reach: 10, speed: 1 }`.
pub type Crystal = tips.Crystal

// From this exact time, `leader` leads in place of `previous`.
pub data LeadChange { at: Instant, previous: Size, leader: Size }

// The same, for a change that's made by a crystal forming or melting. None means nobody.
pub data Handover { at: Instant, previous: Size?, leader: Size? }

// The number that a new crystal got, and the change if it took the lead.
pub data Added { number: Size, change: Handover? }

// The starting crystals are numbered from 0, in the order that they were given.
pub type Tracker {
  // How many crystals there's room for.
  pub readonly size: Size,
  pub readonly now: Tick,
  // How many timers have fired, anywhere in the tournament. It measures the work done, and stops
  // at the largest Int.
  pub readonly overtakings: Int,
  roster: Roster,
  tournament: Tournament,
  // Changes of speed that can't change the leader wait here, to be made together. They're all made
  // before the clock moves or a crystal forms or melts, so no reach depends on them.
  waiting: Batch,
}
  // For the speeds that the tournament has been given, every match has the right winner, and a
  // timer for just when it will be overtaken. Each one that's due has fired.
  claim @tournament.is_settled(Instant.of_tick(@now))
  claim @tournament.has_crystals(@now) and @tournament.seating.size == @size
  claim is_roster_of(@roster, @tournament)
  claim @waiting.size < batch_size and can_wait(@tournament, @waiting, @now)

// Does what with_room does, with just enough room for these crystals.
pub fn Tracker.new(crystals: [Crystal]) -> Tracker fails BadCount {
  claim fails == not (1 <= crystals.size <= max_crystals)
  claim if succeeds {
    result.size == crystals.size and result.starts_with(crystals)
  }

  claim never panics
  claim terminates

  if crystals.is_empty() { fail :no_crystals }
  if crystals.size > max_crystals { fail :too_many_crystals }

  Tracker.start(crystals.size, crystals)
}

// Starts the clock at tick 0. This allocates all the memory that the tracker will use.
pub fn Tracker.with_room(room: Int, crystals: [Crystal]) -> Tracker fails BadRoom {
  claim fails == not (1 <= room <= max_crystals and crystals.size <= room)
  claim if succeeds { result.size == room and result.starts_with(crystals) }
  claim never panics
  claim terminates

  if room < 1 or room > max_crystals { fail :out_of_range }
  if crystals.size > room { fail :too_small }

  Tracker.start(room, crystals)
}

pub fn Tracker.alive_count(self) -> Size {
  claim result == range_list(0, @size).count(number => @is_alive(number))
  claim never allocates
  claim never panics
  claim terminates

  @roster.count
}

// Returns whether a number, which may be any at all, is a living crystal's.
pub inline fn Tracker.is_alive(self, number: Int) -> Bool {
  claim if result { 0 <= number < @size }
  claim never allocates
  claim never panics
  claim terminates

  @roster.has(number)
}

// Returns the crystal that reaches farthest, or none if no crystal is alive. A tie goes to the
// faster, and then the lower number.
pub fn Tracker.leader(self) -> Size? {
  claim (result is none) == every number in 0..@size { not @is_alive(number) }
  claim if result is some(leader) {
    @is_alive(leader) and every other in 0..@size {
      not @is_alive(other)
        or @reach(leader) > @reach(other)
        or (@reach(leader) == @reach(other)
          and (@speed(leader) > @speed(other)
            or (@speed(leader) == @speed(other) and leader <= other)))
    }
  }

  claim never allocates
  claim never panics
  claim terminates

  prove every other in 0..@size { is_first_of(self, leader_of(@tournament), other) } by {
    leads_a_scan(self, other)
  }

  prove every other in 0..@size { not @is_alive(other) or @is_alive(leader_of(@tournament)) } by {
    has_a_leader(@tournament, @now, Instant.of_tick(@now))
    leads_if_bare(@tournament, leader_of(@tournament), other, @now, Instant.of_tick(@now))
  }

  if @roster.count == 0 { return none }
  @tournament.seating.crystal_of(@tournament.leader().rank)
}

pub fn Tracker.reach(self, crystal: Size) -> Int {
  require @is_alive(crystal)
  claim result == @reach_of(crystal)
  claim never allocates
  claim never panics
  claim terminates

  @tournament.tip(@seat_of(crystal)).reach(@now)
}

pub fn Tracker.speed(self, crystal: Size) -> Speed {
  require @is_alive(crystal)
  claim result == @speed_of(crystal)
  claim never allocates
  claim never panics
  claim terminates

  seat = @seat_of(crystal)
  @waiting.speed_of(seat) else @tournament.tip(seat).speed
}

// Returns the time of the earliest timer, which is always after now. The leader can't change before
// then unless the caller changes a crystal. It's none if no timer will fire by max_tick.
//
// It makes the changes of speed that are waiting, which changes nothing that a caller can read.
pub fn Tracker.next_overtaking(edit self) -> Instant? {
  claim if result is some(time) {
    Instant.of_tick(@now).is_before(time) and instant.is_reduced(time)
  }

  claim @now == old @now and @has_grown_from(old self)
  claim @leader() == (old self).leader() and @overtakings == old @overtakings
  claim never allocates
  claim never panics
  claim terminates

  @make_waiting_changes()
  @tournament.next_time(proof_only(@now)).map(instant.lowest_terms)
}

// Moves the clock to a tick, through every overtaking up to and including it.
pub fn Tracker.advance(edit self, to: Int) fails InThePast | PastTheLastTick {
  claim (fails InThePast { .. }) == (to < old @now)
  claim (fails PastTheLastTick { .. }) == (to > max_tick)
  claim if fails { identical(self, old self) } else { @now == to and @has_grown_from(old self) }
  claim never allocates
  claim never panics
  claim terminates

  @follow(to, _ => {})
}

// Does what advance does, and calls on_change for each new leader on the way, in order. If several
// crystals overtake at one instant, it's called once, for the one that comes out ahead.
pub fn Tracker.follow(edit self, to: Int, on_change: fn(LeadChange))
    fails InThePast | PastTheLastTick {
  claim (fails InThePast { .. }) == (to < old @now)
  claim (fails PastTheLastTick { .. }) == (to > max_tick)
  claim if fails { identical(self, old self) } else { @now == to and @has_grown_from(old self) }

  _ = @move_clock(to, stops_early: false, on_change: on_change)
}

// Does what follow does, but stops on the first whole tick at or after a change of leader. Returns
// whether there was one by the limit. The lead may change again before that tick, so on_change can
// be called more than once.
pub fn Tracker.skip(edit self, limit: Int, on_change: fn(LeadChange)) -> ignorable Bool
    fails InThePast | PastTheLastTick {
  claim (fails InThePast { .. }) == (limit < old @now)
  claim (fails PastTheLastTick { .. }) == (limit > max_tick)
  claim if fails { identical(self, old self) }
  claim if succeeds { old @now <= @now <= limit and @has_grown_from(old self) }

  // It stops short only for a new leader, and the old one still led on every tick before.
  claim if succeeds {
    result == (@leader() != (old self).leader()) and (result or @now == limit)
  }

  claim if succeeds and (old self).leader() is some(leader) {
    every tick in old @now..@now { (old self).would_lead(leader, tick) }
  }

  @move_clock(limit, stops_early: true, on_change: on_change)
}

// Changes a crystal's speed from now on. Its tip stays where it is, so the lead changes at once
// only if there's a tie for it. That change is returned, and follow won't report it again.
pub inline fn Tracker.set_speed(edit self, crystal: Size, speed: Speed) -> LeadChange? {
  require @is_alive(crystal)
  claim @now == old @now and @size == old @size
  claim every each in 0..@size {
    @is_alive(each) == (old self).is_alive(each)
      and @reach_of(each) == (old self).reach_of(each)
      and @speed_of(each) == if each == crystal { speed } else { (old self).speed_of(each) }
  }

  claim (result is none) == (@leader() == (old self).leader())
  claim if result is some(change) {
    change.at == Instant.of_tick(@now)
      and change.previous == (old self).leader()
      and change.leader == @leader()
  }

  claim never allocates
  claim never panics
  claim terminates

  proof seating.has_own_seat(@tournament.seating, crystal)
  seat = @seat_of(crystal)
  @tournament.prefetch(seat)
  is_urgent = @may_change_leader(seat, speed)
  @waiting.add(seat, u32(speed))

  if is_urgent {
    return make_urgent_change(edit @tournament, edit @waiting, @now)
  }

  if @waiting.size == batch_size { make_changes(edit @tournament, edit @waiting, @now) }
  none
}

// Adds a crystal that has this reach now, and gives it the lowest number that isn't in use. If it
// takes the lead, that change is returned, and follow won't report it again.
pub fn Tracker.add(edit self, crystal: Crystal) -> Added fails NoRoom {
  claim fails == ((old self).alive_count() == old @size)
  claim if fails { identical(self, old self) }
  claim if succeeds {
    number = result.number
    @is_same_except(old self, number)
      and not (old self).is_alive(number)
      and (every lower in 0..number { (old self).is_alive(lower) })
      and @has_crystal(number, crystal)
      and @alive_count() == (old self).alive_count() + 1
      and @is_handover(result.change, old self)
  }

  claim never allocates
  claim never panics
  claim terminates

  number = @roster.first_free() else fail NoRoom { size: @size }
  Added { number, change: @put(number, crystal) }
}

// Removes a living crystal, and frees its number. If it was the leader, that change is returned,
// and follow won't report it again.
pub fn Tracker.remove(edit self, number: Int) -> Handover? fails NotAlive {
  claim fails == not (old self).is_alive(number)
  claim if fails { identical(self, old self) }
  claim if succeeds {
    @is_same_except(old self, number)
      and not @is_alive(number)
      and @alive_count() == (old self).alive_count() - 1
      and @is_handover(result, old self)
  }

  claim never allocates
  claim never panics
  claim terminates

  if not @is_alive(number) { fail NotAlive { number } }
  @put(number, none)
}
