// Follows the foremost of many growing frost crystals, with a kinetic tournament.
//
// Each match of a knockout tournament holds its winner, and a timer for when the loser will
// overtake. Nothing is done between timers, so moving the clock costs only the overtakings on the
// way, however far it goes. tournament.stet has the tree, and timers.stet the priority queue.

pub module

part lemmas/frost

import ./batch { Batch, batch_size }
import ./bracket { final }
import ./instant
import ./roster { Roster }
import ./seating
import ./tips { Tip, scaled_reach }
import ./tournament as tournaments { Tournament }

pub const max_tick: Int = instant.max_tick
pub const max_speed: Int = instant.max_speed
pub const max_start: Int = tips.max_start
pub const max_crystals: Int = 0xffff_ffff

pub type Tick = instant.Tick
pub type Instant = instant.Instant
pub type Numerator = instant.Numerator
pub type Denominator = instant.Denominator
pub type Speed = tips.Speed
pub type Start = tips.Start

// A crystal as it forms, as in `Crystal { reach: 10, speed: 1 }`.
pub type Crystal = tips.Crystal

// From this exact time, `leader` leads in place of `previous`.
pub data LeadChange { at: Instant, previous: Size, leader: Size }

// The same, for a change that's made by a crystal forming or melting. None means nobody.
pub data Handover { at: Instant, previous: Size?, leader: Size? }

// The number that a new crystal got, and the change if it took the lead.
pub data Added { number: Size, change: Handover? }

pub type BadCount = no_crystals | too_many_crystals

BadCount is Shown {
  fn text(self) -> Text {
    match self {
      :no_crystals => "a tracker needs at least one crystal"
      :too_many_crystals => "a tracker holds at most {max_crystals} crystals"
    }
  }
}

pub type BadRoom = out_of_range | too_small

BadRoom is Shown {
  fn text(self) -> Text {
    match self {
      :out_of_range => "a tracker has room for 1 to {max_crystals} crystals"
      :too_small => "there are more crystals than there's room for"
    }
  }
}

pub data InThePast { now: Tick, asked: Int }

InThePast is Shown {
  fn text(self) -> Text { "the clock is at tick {@now}, and can't go back to {@asked}" }
}

pub data PastTheLastTick { asked: Int }

PastTheLastTick is Shown {
  fn text(self) -> Text {
    "the clock can't go to {@asked}, which is past the last tick, {max_tick}"
  }
}

pub data NoRoom { size: Size }

NoRoom is Shown {
  fn text(self) -> Text {
    "the tracker is full: it has room for {@size.with_noun("crystal", "crystals")}"
  }
}

pub data NotAlive { number: Int }

NotAlive is Shown {
  fn text(self) -> Text { "no living crystal has the number {@number}" }
}

// The starting crystals are numbered from 0, in the order that they were given.
//
// Each call claims that it never panics. An importer's `must not panic` can't rely on a
// `proved require` that reaches ordinary code, even through a spec function. So those use spec
// versions, such as `tip_in` for `tip`.
pub type Tracker {
  // How many crystals there's room for.
  pub readonly size: Size,
  pub readonly now: Tick,
  // How many timers have fired, anywhere in the tournament. It measures the work done, and stops
  // at the largest Int.
  pub readonly overtakings: Int,
  roster: Roster,
  tournament: Tournament,
  // Changes of speed that can't change the leader wait here, to be made together. They're all made
  // before the clock moves or a crystal forms or melts, so no reach depends on them.
  waiting: Batch,
}
  // For the speeds that the tournament has been given, every match has the right winner, and a
  // timer for just when it will be overtaken. Each one that's due has fired.
  claim @tournament.is_settled(Instant.of_tick(@now))
  claim @tournament.has_crystals(@now) and @tournament.seating.size == @size
  claim is_roster_of(@roster, @tournament)
  claim @waiting.size < batch_size and can_wait(@tournament, @waiting, @now)

// Does what with_room does, with just enough room for these crystals.
pub fn Tracker.new(crystals: [Crystal]) -> Tracker fails BadCount {
  claim fails == not (1 <= crystals.size <= max_crystals)
  claim if succeeds {
    result.size == crystals.size and result.starts_with(crystals)
  }

  claim never panics
  claim terminates

  if crystals.is_empty() { fail :no_crystals }
  if crystals.size > max_crystals { fail :too_many_crystals }

  Tracker.start(crystals.size, crystals)
}

// Starts the clock at tick 0. This allocates all the memory that the tracker will use.
pub fn Tracker.with_room(room: Int, crystals: [Crystal]) -> Tracker fails BadRoom {
  claim fails == not (1 <= room <= max_crystals and crystals.size <= room)
  claim if succeeds { result.size == room and result.starts_with(crystals) }
  claim never panics
  claim terminates

  if room < 1 or room > max_crystals { fail :out_of_range }
  if crystals.size > room { fail :too_small }

  Tracker.start(room, crystals)
}

// True if it's at tick 0, and has these crystals and no others.
pub spec fn Tracker.starts_with(self, crystals: [Crystal]) -> Bool {
  @now == 0
    and @alive_count() == crystals.size
    and crystals.size <= @size
    and (every number in 0..@size { @is_alive(number) == (number < crystals.size) })
    and every number, crystal in crystals {
      @reach_of(number) == crystal.reach and @speed_of(number) == crystal.speed
    }
}

fn Tracker.start(size: Size, crystals: [Crystal]) -> Tracker {
  proved require 1 <= size <= max_crystals and crystals.size <= size
  claim result.size == size and result.starts_with(crystals)

  Tracker {
    size,
    now: 0,
    overtakings: 0,
    roster: Roster.new(size, crystals.size),
    tournament: Tournament.new(size, crystals),
    waiting: batch.empty,
  }
}

pub fn Tracker.alive_count(self) -> Size {
  claim result == range_list(0, @size).count(number => @is_alive(number))
  claim never allocates
  claim never panics
  claim terminates

  @roster.count
}

// Returns whether a number, which may be any at all, is a living crystal's.
pub inline fn Tracker.is_alive(self, number: Int) -> Bool {
  claim if result { 0 <= number < @size }
  claim never allocates
  claim never panics
  claim terminates

  @roster.has(number)
}

// Returns the crystal that reaches farthest, or none if no crystal is alive. A tie goes to the
// faster, and then the lower number.
pub fn Tracker.leader(self) -> Size? {
  claim (result is none) == every number in 0..@size { not @is_alive(number) }
  claim if result is some(leader) {
    @is_alive(leader) and every other in 0..@size {
      not @is_alive(other)
        or @reach(leader) > @reach(other)
        or (@reach(leader) == @reach(other)
          and (@speed(leader) > @speed(other)
            or (@speed(leader) == @speed(other) and leader <= other)))
    }
  }

  claim never allocates
  claim never panics
  claim terminates

  prove every other in 0..@size { is_first_of(self, leader_of(@tournament), other) } by {
    leads_a_scan(self, other)
  }

  prove every other in 0..@size { not @is_alive(other) or @is_alive(leader_of(@tournament)) } by {
    has_a_leader(@tournament, @now, Instant.of_tick(@now))
    leads_if_bare(@tournament, leader_of(@tournament), other, @now, Instant.of_tick(@now))
  }

  if @roster.count == 0 { return none }
  @tournament.seating.crystal_of(@tournament.leader().rank)
}

pub fn Tracker.reach(self, crystal: Size) -> Int {
  require @is_alive(crystal)
  claim result == @reach_of(crystal)
  claim never allocates
  claim never panics
  claim terminates

  @tournament.tip(@seat_of(crystal)).reach(@now)
}

pub fn Tracker.speed(self, crystal: Size) -> Speed {
  require @is_alive(crystal)
  claim result == @speed_of(crystal)
  claim never allocates
  claim never panics
  claim terminates

  seat = @seat_of(crystal)
  @waiting.speed_of(seat) else @tournament.tip(seat).speed
}

// Returns the time of the earliest timer, which is always after now. The leader can't change before
// then unless the caller changes a crystal. It's none if no timer will fire by max_tick.
//
// It makes the changes of speed that are waiting, which changes nothing that a caller can read.
pub fn Tracker.next_overtaking(edit self) -> Instant? {
  claim if result is some(time) {
    Instant.of_tick(@now).is_before(time) and instant.is_reduced(time)
  }

  claim @now == old @now and @has_grown_from(old self)
  claim @leader() == (old self).leader() and @overtakings == old @overtakings
  claim never allocates
  claim never panics
  claim terminates

  @make_waiting_changes()
  @tournament.next_time(proof_only(@now)).map(instant.lowest_terms)
}

// Moves the clock to a tick, through every overtaking up to and including it.
pub fn Tracker.advance(edit self, to: Int) fails InThePast | PastTheLastTick {
  claim (fails InThePast { .. }) == (to < old @now)
  claim (fails PastTheLastTick { .. }) == (to > max_tick)
  claim if fails { identical(self, old self) } else { @now == to and @has_grown_from(old self) }
  claim never allocates
  claim never panics
  claim terminates

  @follow(to, _ => {})
}

// Does what advance does, and calls on_change for each new leader on the way, in order. If several
// crystals overtake at one instant, it's called once, for the one that comes out ahead.
pub fn Tracker.follow(edit self, to: Int, on_change: fn(LeadChange))
    fails InThePast | PastTheLastTick {
  claim (fails InThePast { .. }) == (to < old @now)
  claim (fails PastTheLastTick { .. }) == (to > max_tick)
  claim if fails { identical(self, old self) } else { @now == to and @has_grown_from(old self) }

  _ = @move_clock(to, stops_early: false, on_change: on_change)
}

// Does what follow does, but stops on the first whole tick at or after a change of leader. Returns
// whether there was one by the limit. The lead may change again before that tick, so on_change can
// be called more than once.
pub fn Tracker.skip(edit self, limit: Int, on_change: fn(LeadChange)) -> ignorable Bool
    fails InThePast | PastTheLastTick {
  claim (fails InThePast { .. }) == (limit < old @now)
  claim (fails PastTheLastTick { .. }) == (limit > max_tick)
  claim if fails { identical(self, old self) }
  claim if succeeds { old @now <= @now <= limit and @has_grown_from(old self) }

  // It stops short only for a new leader, and the old one still led on every tick before.
  claim if succeeds {
    result == (@leader() != (old self).leader()) and (result or @now == limit)
  }

  claim if succeeds and (old self).leader() is some(leader) {
    every tick in old @now..@now { (old self).would_lead(leader, tick) }
  }

  @move_clock(limit, stops_early: true, on_change: on_change)
}

// Moves the clock to the limit, or if it `stops_early`, to the first whole tick at or after a
// change of leader. Returns whether there was one.
inline fn Tracker.move_clock(
  edit self,
  limit: Int,
  stops_early: Bool,
  on_change: fn(LeadChange),
) -> Bool {
  claim (fails InThePast { .. }) == (limit < old @now)
  claim (fails PastTheLastTick { .. }) == (limit > max_tick)
  claim if fails { identical(self, old self) }
  claim if succeeds { old @now <= @now <= limit and @has_grown_from(old self) }
  claim if succeeds { @now == limit or (stops_early and result) }
  claim if succeeds and stops_early { result == (@leader() != (old self).leader()) }
  claim if succeeds and stops_early and (old self).leader() is some(leader) {
    every tick in old @now..@now { (old self).would_lead(leader, tick) }
  }

  if limit < @now { fail InThePast { now: @now, asked: limit } }
  if limit > max_tick { fail PastTheLastTick { asked: limit } }

  @make_waiting_changes()
  spec start = self
  var stop = limit, has_changed = false
  var clock: ProofOnly<Instant> = proof_only(Instant.of_tick(@now))
  proof has_a_leader(@tournament, @now, clock)
  loop {
    invariant has_got_to(@tournament, start, clock, has_changed) and @now <= stop <= limit
    invariant stop == if stops_early and has_changed { clock.ceil() } else { limit }
    invariant not Instant.of_tick(stop).is_before(clock)
    invariant if stops_early and has_changed { keeps_lead_before(start, stop) }
    decreases @tournament.slack()

    spec (before, since) = (@tournament, clock)
    found = next_change(edit @tournament, stop, edit @overtakings, edit clock, proof_only(@now))
    proof if not has_changed { leads_on_ticks(before, start, clock) }

    change = found else break
    proof passes_change(start.tournament, change, since, clock, stop)

    // The first change brings the stop forward, and any others round up to the same tick.
    if stops_early { stop = change.at.ceil() }
    has_changed = true
    on_change(change)
  }

  proof grows_steadily(@tournament, start.tournament, @now, stop)
  @now = stop
  proof if stops_early { ends_skip(self, start, old self) }
  has_changed
}

// True if a scan would find this crystal on a later tick, were they all to keep their speeds.
pub spec fn Tracker.would_lead(self, crystal: Int, tick: Int) -> Bool {
  0 <= crystal < @size and every other in 0..@size {
    gain = @speed_of(crystal) - @speed_of(other)
    lead = @reach_of(crystal) - @reach_of(other) + gain * (tick - @now)
    not @is_alive(other)
      or lead > 0
      or (lead == 0 and (gain > 0 or (gain == 0 and crystal <= other)))
  }
}

// True if the same crystals are alive, and each has kept its speed and grown by that in each tick.
pub spec fn Tracker.has_grown_from(self, before: Tracker) -> Bool {
  @size == before.size and every crystal in 0..@size {
    @is_alive(crystal) == before.is_alive(crystal)
      and @speed_of(crystal) == before.speed_of(crystal)
      and @reach_of(crystal)
        == before.reach_of(crystal) + before.speed_of(crystal) * (@now - before.now)
  }
}

// Moves on to the next change of the lead, or else to the tick `to`. For the proof, `clock` is the
// present instant, and `since` is the last tick on which a speed could have changed.
inline fn next_change(
  edit tournament: Tournament,
  to: Tick,
  edit fired: Int,
  edit clock: ProofOnly<Instant>,
  since: ProofOnly<Tick>,
) -> LeadChange? {
  spec end = instant.at_tick(to)
  spec previous = leader_of(old tournament)
  proved require tournament.is_settled(clock) and tournament.has_crystals(since)
  proved require not instant.is_earlier(clock, instant.at_tick(since))
    and not instant.is_earlier(end, clock)
  claim tournament.is_settled(clock)
    and tournament.has_crystals(since)
    and tournament.has_tips_of(old tournament)
  claim not clock.is_before(old clock) and not end.is_before(clock)
  claim not clock.is_before(Instant.of_tick(since))

  // No leader is missed: the previous one led at every instant on the way.
  claim every time: Instant {
    if not time.is_before(old clock) and time.is_before(clock) {
      leads(old tournament, previous, time)
    }
  }

  // A change is from one living crystal to another, which leads from exactly then.
  claim leads(tournament, leader_of(tournament), clock)
  claim if result is some(change) {
    change.previous == previous
      and change.leader == leader_of(tournament)
      and change.leader != previous
      and not tournament.tip_of(change.previous).is_empty()
      and not tournament.tip_of(change.leader).is_empty()
      and tips.is_same_time(tips.as_crossing(change.at), clock)
      and instant.is_reduced(change.at)
      and (old clock).is_before(clock)
      and tournament.slack() < (old tournament).slack()
  } else {
    clock == end and leader_of(tournament) == previous
  }

  proof has_a_leader(tournament, since, clock)
  rank = tournament.leader().rank
  found = tournament.find_new_leader(to, edit fired, edit clock)
  proof {
    instant.stays_after(Instant.of_tick(since), old clock, clock)
    grows_steadily(tournament, old tournament, since, since)
    has_a_leader(tournament, since, clock)
    leads_if_bare(tournament, leader_of(tournament), previous, since, clock)
    leads_if_bare(old tournament, previous, leader_of(tournament), since, old clock)
    prove every time: Instant {
      if not time.is_before(old clock) and time.is_before(clock) {
        leads(old tournament, previous, time)
      }
    } by {
      leads_the_crystals(old tournament, previous, time)
    }
  }

  change_from(tournament, rank, try found)
}

// Changes a crystal's speed from now on. Its tip stays where it is, so the lead changes at once
// only if there's a tie for it. That change is returned, and follow won't report it again.
pub inline fn Tracker.set_speed(edit self, crystal: Size, speed: Speed) -> LeadChange? {
  require @is_alive(crystal)
  claim @now == old @now and @size == old @size
  claim every each in 0..@size {
    @is_alive(each) == (old self).is_alive(each)
      and @reach_of(each) == (old self).reach_of(each)
      and @speed_of(each) == if each == crystal { speed } else { (old self).speed_of(each) }
  }

  claim (result is none) == (@leader() == (old self).leader())
  claim if result is some(change) {
    change.at == Instant.of_tick(@now)
      and change.previous == (old self).leader()
      and change.leader == @leader()
  }

  claim never allocates
  claim never panics
  claim terminates

  proof seating.has_own_seat(@tournament.seating, crystal)
  seat = @seat_of(crystal)
  @tournament.prefetch(seat)
  is_urgent = @may_change_leader(seat, speed)
  @waiting.add(seat, u32(speed))

  if is_urgent {
    return make_urgent_change(edit @tournament, edit @waiting, @now)
  }

  if @waiting.size == batch_size { make_changes(edit @tournament, edit @waiting, @now) }
  none
}

// A crystal can take the lead only if it's level with the leader, and would win the tie. That's
// tested first, since it's seldom true and doesn't have to wait for the crystal to be loaded.
inline fn Tracker.may_change_leader(self, seat: u32, speed: Speed) -> Bool {
  proved require seat < @tournament.seating.seats
  claim result or stays_behind(@tournament, seat, speed, @now)

  proof is_not_farther(@tournament, seat, @now)
  leader = @tournament.leader()
  rank = @tournament.seating.rank_of(seat)
  if rank == leader.rank { return true }
  tips.wins_tie(Tip { origin: 0, speed: u32(speed), rank }, leader)
    and @tournament.tip(seat).reach(@now) == leader.reach(@now)
}

// Makes a batch whose last change couldn't wait, and returns any change of leader that it causes.
fn make_urgent_change(edit tournament: Tournament, edit waiting: Batch, now: Tick) -> LeadChange? {
  proved require tournament.can_take(waiting, now)
  claim has_new_speeds(tournament, old tournament, old waiting, now) and waiting.size == 0
  claim (result is none) == (leader_of(tournament) == leader_of(old tournament))
  claim if result is some(change) {
    change == LeadChange {
      at: Instant.of_tick(now),
      previous: leader_of(old tournament),
      leader: leader_of(tournament),
    }
  }

  proof has_a_leader(tournament, now, Instant.of_tick(now))
  previous = tournament.leader().rank
  make_changes(edit tournament, edit waiting, now)
  proof has_a_leader(tournament, now, Instant.of_tick(now))
  if tournament.leader().rank == previous { return none }
  change_from(tournament, previous, Instant.of_tick(now))
}

// Adds a crystal that has this reach now, and gives it the lowest number that isn't in use. If it
// takes the lead, that change is returned, and follow won't report it again.
pub fn Tracker.add(edit self, crystal: Crystal) -> Added fails NoRoom {
  claim fails == ((old self).alive_count() == old @size)
  claim if fails { identical(self, old self) }
  claim if succeeds {
    number = result.number
    @is_same_except(old self, number)
      and not (old self).is_alive(number)
      and (every lower in 0..number { (old self).is_alive(lower) })
      and @has_crystal(number, crystal)
      and @alive_count() == (old self).alive_count() + 1
      and @is_handover(result.change, old self)
  }

  claim never allocates
  claim never panics
  claim terminates

  number = @roster.first_free() else fail NoRoom { size: @size }
  Added { number, change: @put(number, crystal) }
}

// Removes a living crystal, and frees its number. If it was the leader, that change is returned,
// and follow won't report it again.
pub fn Tracker.remove(edit self, number: Int) -> Handover? fails NotAlive {
  claim fails == not (old self).is_alive(number)
  claim if fails { identical(self, old self) }
  claim if succeeds {
    @is_same_except(old self, number)
      and not @is_alive(number)
      and @alive_count() == (old self).alive_count() - 1
      and @is_handover(result, old self)
  }

  claim never allocates
  claim never panics
  claim terminates

  if not @is_alive(number) { fail NotAlive { number } }
  @put(number, none)
}

// True if a number is alive, and has this reach and speed now.
pub spec fn Tracker.has_crystal(self, number: Int, crystal: Crystal) -> Bool {
  @is_alive(number) and @reach_of(number) == crystal.reach and @speed_of(number) == crystal.speed
}

// True if the clock, the count of overtakings and every number but one are as they were.
pub spec fn Tracker.is_same_except(self, before: Tracker, number: Int) -> Bool {
  @size == before.size
    and @now == before.now
    and @overtakings == before.overtakings
    and 0 <= number < @size
    and every other in 0..@size {
      other == number
        or (@is_alive(other) == before.is_alive(other)
          and @reach_of(other) == before.reach_of(other)
          and @speed_of(other) == before.speed_of(other))
    }
}

// True if there's a change just when the leader is another, and it has the present tick and both.
pub spec fn Tracker.is_handover(self, change: Handover?, before: Tracker) -> Bool {
  handover = change else return @leader() == before.leader()
  handover.at == Instant.of_tick(@now)
    and handover.previous == before.leader()
    and handover.leader == @leader()
    and handover.leader != handover.previous
}

// Gives a free number a crystal, or takes a living one's away. Returns any change of leader.
fn Tracker.put(edit self, number: Size, crystal: Crystal?) -> Handover? {
  proved require number < @size and @roster.holds(number) == (crystal is none)
  claim @is_same_except(old self, number) and @is_handover(result, old self)
  claim if crystal is some(new) { @has_crystal(number, new) } else { not @is_alive(number) }
  claim @alive_count() == (old self).alive_count() + if crystal is none { -1 } else { 1 }

  // A waiting change may be to this number, or may matter once there's another leader.
  @make_waiting_changes()
  previous = @leader()
  (origin, speed) = if crystal is some(new) {
    (new.reach - new.speed * @now, new.speed)
  } else {
    (tips.empty_origin, 0)
  }

  // No other number has this one's seat.
  prove every each in 0..@size {
    @tournament.seating.occupant(@tournament.seating.place(each)) == each
  }

  @tournament.set_tip(@seat_of(number), origin, u32(speed), @now)
  @roster.set(number, crystal is not none)

  leader = @leader()
  if leader == previous { none } else { Handover { at: Instant.of_tick(@now), previous, leader } }
}

// Makes the changes that a tracker has kept waiting since earlier calls. None of those can change
// the leader, so there's nothing to report.
inline fn Tracker.make_waiting_changes(edit self) {
  claim @waiting.size == 0 and @now == old @now and @has_grown_from(old self)
  claim @tournament.leader() == (old @tournament).leader()

  make_changes(edit @tournament, edit @waiting, @now)
}

// Makes any batch of changes, and empties it. This and make_urgent_change take a tracker's fields,
// since set_speed calls them while its batch is full or urgent, which a whole Tracker's never is.
inline fn make_changes(edit tournament: Tournament, edit waiting: Batch, now: Tick) {
  proved require tournament.can_take(waiting, now)
  claim has_new_speeds(tournament, old tournament, old waiting, now) and waiting.size == 0
  claim if can_wait(old tournament, old waiting, now) {
    tournament.leader() == (old tournament).leader()
  }

  if waiting.size > 0 { tournament.change_speeds(waiting, now) }
  proof {
    keeps_crystals(tournament, old tournament, waiting, now)
    if can_wait(old tournament, waiting, now) {
      keeps_leader(tournament, old tournament, waiting, now)
    }
  }

  waiting.clear()
}

inline fn Tracker.seat_of(self, crystal: Size) -> u32 {
  proved require crystal < @size

  @tournament.seating.seat_of(crystal)
}

fn change_from(tournament: Tournament, rank: u32, time: Instant) -> LeadChange {
  spec seats = tournament.seating
  proved require seats.seat_at(rank) < seats.seats
    and seats.seat_at(tournament.bracket.winners[final].rank) < seats.seats

  LeadChange {
    at: instant.lowest_terms(time),
    previous: tournament.seating.crystal_of(rank),
    leader: tournament.seating.crystal_of(tournament.leader().rank),
  }
}
