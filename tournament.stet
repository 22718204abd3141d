// The whole tournament: the heats, and the bracket that's played between their winners.
//
// The present has a name for each of its forms, here and in the heats, the bracket and the lemmas.
// `now` is a whole Tick, `time` is an exact Instant, `present` is that instant as a Crossing, and
// `instant_end` is the last Timer that's due at it. A `clock` is a `time` that's being moved.
part lemmas/tournament, lemmas/batches, lemmas/leading

import ./batch { Batch, batch_size }
import ./bracket { Bracket, Standing, final }
import ./heats { Effect, Heat, Lane, Progress, heat_size, rounds }
import ./instant { Instant, Tick }
import ./seating { Seating }
import ./timers { Timer, end_of, start_of }
import ./tips {
  Crossing, Crystal, Origin, Speed, Tip, TipSpeed, are_level, is_ahead, is_no_worse, precedes,
}

// This many changes are quicker to make one by one.
const few_changes = 3

// A change can stir its heat once in each round.
const most_stirs = batch_size * rounds

// A branch is all that's below one of the nodes this many rounds before the final.
const branch_depth = 5

pub type Tournament {
  pub readonly seating: Seating,
  pub readonly heats: List<Heat>,
  pub readonly bracket: Bracket,
}
  claim @heats.size == @seating.heat_count() and @bracket.heat_count == @heats.size
  claim identical(@bracket.seating, @seating)

// True if every match has the right winner at this time, and a timer for just when the tip that's
// losing it now will draw level. So no timer is stale.
pub spec fn Tournament.is_right(self, time: Instant) -> Bool {
  opaque
  @bracket.is_right(time) and every heat in 0..@heats.size {
    @heats[heat].is_right(time, @seating.spec_first_rank(heat)) and @is_entered(heat)
  }
}

// True if it's right, and every timer that's due has fired.
pub spec fn Tournament.is_settled(self, time: Instant) -> Bool {
  @is_right(time) and @spec_first_timer() > end_of(time)
}

pub spec fn Tournament.has_tips_of(self, other: Tournament) -> Bool {
  @seating == other.seating
    and every heat in 0..@heats.size { @heats[heat].has_tips_of(other.heats[heat]) }
}

pub spec fn Tournament.tip_of(self, crystal: Int) -> Tip {
  require 0 <= crystal < @seating.size

  @tip(@seating.place(crystal))
}

// True if each seat is empty, or else has a crystal that's within its range.
pub spec fn Tournament.has_crystals(self, now: Tick) -> Bool {
  opaque
  every seat in 0..@seating.seats {
    tip = @spec_tip(u32(seat))
    tip.is_empty() or (@seating.is_taken(seat) and tip.is_possible(now))
  }
}

// Plays every match at tick 0. The crystals get the first numbers, and the other seats are empty.
pub fn Tournament.new(size: Size, crystals: [Crystal]) -> Tournament {
  proved require 1 <= size < 1 << 32 and crystals.size <= size
  claim result.seating.size == size
    and result.is_settled(Instant.of_tick(0))
    and result.has_crystals(0)
  claim every crystal in crystals.size..size { result.tip_of(crystal).is_empty() }
  claim every crystal, given in crystals {
    result.tip_of(crystal).origin == given.reach and result.tip_of(crystal).speed == given.speed
  }

  seats = Seating.new(size)
  var all_heats = List.filled(seats.heat_count(), heats.empty)
  for crystal in 0..crystals.size {
    invariant all_heats.size == seats.heat_count()
    invariant every seat in 0..seats.seats {
      tip = all_heats[seat / heat_size].tip(seat % heat_size, 0)
      if seats.is_taken(seat) and seats.occupant(seat) < crystal {
        given = crystals[seats.occupant(seat)]
        tip.origin == given.reach and tip.speed == given.speed
      } else {
        tip.is_empty()
      }
    }

    proof seating.has_own_seat(seats, crystal)
    seat = seats.seat_of(crystal)
    Crystal { reach, speed } = crystals[crystal]
    all_heats[heat_of(seat)].put(lane_of(seat), reach, u32(speed))
  }

  tournament = Tournament.played(seats, all_heats)
  prove every crystal in 0..size { seats.occupant(seats.place(crystal)) == crystal } by {
    seating.has_own_seat(seats, crystal)
  }

  tournament
}

fn Tournament.played(seats: Seating, take unplayed: List<Heat>) -> Tournament {
  proved require unplayed.size == seats.spec_heat_count()
  claim result.seating == seats and result.is_settled(Instant.of_tick(0))
  claim every heat in 0..unplayed.size { result.heats[heat].has_tips_of(unplayed[heat]) }

  spec before = unplayed
  var all_heats = take unplayed, later_rounds = Bracket.new(seats.heat_count(), proof_only(seats))
  for heat in 0..all_heats.size {
    invariant every done in 0..heat {
      node = before.size + done
      all_heats[done].is_settled(0, seats.first_rank(done))
        and is_standing(later_rounds.standing(node), all_heats[done], node, seats.first_rank(done))
    }

    node = all_heats.size + heat
    all_heats[heat].play_all(seats.first_rank(heat))
    later_rounds.enter(node, standing_of(all_heats[heat], node, seats.first_rank(heat)))
  }

  later_rounds.play_all()
  tournament = Tournament { seating: seats, heats: all_heats, bracket: later_rounds }
  proof has_none_due(tournament, Instant.of_tick(0))
  tournament
}

pub inline fn Tournament.leader(self) -> Tip { @bracket.winner(final) }

// Its spec twin, which a `proved require` must use so that importers can release (see README.md).
pub inline spec fn Tournament.spec_leader(self) -> Tip { @bracket.winners[final] }

pub inline fn Tournament.first_timer(self) -> Timer { @bracket.first_timer() }

// Its spec twin, which a `proved require` must use so that importers can release (see README.md).
inline spec fn Tournament.spec_first_timer(self) -> Timer { @bracket.timers.earliest[final] }

pub inline fn Tournament.tip(self, seat: u32) -> Tip {
  proved require seat < @seating.seats

  @heats[heat_of(seat)].tip(lane_of(seat), @seating.first_rank(heat_of(seat)))
}

// Its spec twin, which a `proved require` must use so that importers can release (see README.md).
spec fn Tournament.spec_tip(self, seat: u32) -> Tip {
  require seat < @seating.seats

  heat = spec_heat_of(seat)
  @heats[heat].spec_tip(spec_lane_of(seat), @seating.spec_first_rank(heat))
}

// Hints that a seat's speed will soon be changed.
pub inline fn Tournament.prefetch(self, seat: u32) {
  proved require seat < @seating.seats

  @heats[heat_of(seat)].prefetch(lane_of(seat))
}

// Returns the time of the earliest timer, or none if it will never fire.
pub fn Tournament.next_time(self, now: ProofOnly<Tick>) -> Instant? {
  proved require @is_settled(Instant.spec_of_tick(now))
  claim (result is not none) == timers.will_fire(@first_timer())
  claim if result is some(time) {
    time == @first_time() and Instant.of_tick(now).is_before(time)
  }

  if not timers.will_fire(@first_timer()) { return none }

  proof first_is_a_crossing(self, Instant.of_tick(now))
  node = Int(timers.node_of(@first_timer()))
  crossing = if node >= @heats.size {
    @heats[node - @heats.size].earliest() else panic("its heat has this timer")
  } else {
    tips.crossing(@bracket.winner(2 * node), @bracket.winner(2 * node + 1))
  }

  crossing.time() else panic("a timer that will fire is due by max_tick")
}

// Fires timers, and counts them, until the lead changes hands. Returns when that was, or none if it
// doesn't by the tick `to`. For the proof, `clock` is the present instant.
pub inline fn Tournament.find_new_leader(
  edit self,
  to: Tick,
  edit fired: Int,
  edit clock: ProofOnly<Instant>,
) -> Instant? {
  spec end = Instant.spec_of_tick(to)
  proved require @is_settled(clock) and not end.spec_is_before(clock)
  claim @is_settled(clock) and @has_tips_of(old self) and not end.is_before(clock)
  claim (old self).is_led_between((old self).leader(), old clock, clock)
  claim if result is some(at) {
    (old clock).is_before(clock)
      and tips.is_same_time(tips.as_crossing(at), clock)
      and @leader().rank != (old self).leader().rank
      and @slack() < (old self).slack()
  } else {
    clock == end and @leader() == (old self).leader()
  }

  while @first_timer() <= timers.end_of_tick(u32(to)) {
    // Every match is right at the last timer's instant, though others may be due then too.
    invariant @is_right(clock) and @has_tips_of(old self) and not end.is_before(clock)
    invariant @leader() == (old self).leader() and @first_timer() > end_of(old clock)
    invariant (old self).is_led_between(@leader(), old clock, clock)
      and @slack() <= (old self).slack()
    decreases @slack()

    proof {
      moves_to_first(self, old clock, clock, end)
      leads_until(self, old self, old clock, clock, @first_time())
    }

    clock = proof_only(@first_time())
    previous = @leader()
    instant_end = timers.end_of_instant(@first_timer())
    count_overtaking(edit fired)
    @fire_first(clock)
    proof {
      first_is_next(self, clock)
      same_rank_is_same_leader(self, old self, clock, old clock)
    }

    if @leader().rank == previous.rank { continue }

    // Only the one that comes out ahead of all this instant's overtakings is reported.
    while @first_timer() <= instant_end {
      // The lead can't go back to the previous leader.
      invariant are_level(@leader(), previous, clock) and is_ahead(@leader(), previous, clock)
      invariant @is_right(clock) and @has_tips_of(old self) and @slack() < (old self).slack()
      decreases @slack()

      count_overtaking(edit fired)
      @fire_first(clock)
    }

    proof has_overtaken(self, old self, clock, old clock)
    return tips.crossing(previous, @leader()).time()
  }

  proof leads_until(self, old self, old clock, clock, end)
  clock = proof_only(end)
  none
}

// Moving the clock to a valid tick may neither panic nor fail, so the count stops at the largest
// Int. No other answer depends on it.
inline fn count_overtaking(edit fired: Int) { fired = fired.saturating_add(1) }

// Fires the earliest timer, which has to be due at the present `time`.
fn Tournament.fire_first(edit self, time: ProofOnly<Instant>) {
  proved require @is_right(time) and @spec_first_timer() <= end_of(time)
  claim @is_right(time) and @has_tips_of(old self)
  claim @bracket.has_no_worse_leader(old @bracket, time) and @slack() < (old self).slack()

  proof first_is_due(self, time)
  node = Int(timers.node_of(@first_timer()))
  instant_end = timers.end_of_instant(@first_timer())
  if node < @heats.size {
    @bracket.fire(node, instant_end, time)
    prove every heat in 0..@heats.size { @is_entered(heat) } by {
      prove (old self).is_entered(heat)
    }
  } else {
    @fire_in_heat(node, instant_end, time)
  }

  @prefetch_successor(node)
}

fn Tournament.fire_in_heat(edit self, node: Size, instant_end: Timer, time: ProofOnly<Instant>) {
  proved require @is_right(time)
    and instant_end == end_of(time)
    and @heats.size <= node < 2 * @heats.size
  proved require @heats[node - @heats.size].spec_earliest() is some(at)
    and tips.is_same_time(at, time)
  claim @is_right(time) and @has_tips_of(old self)
  claim @bracket.has_no_worse_leader(old @bracket, time) and @slack() < (old self).slack()

  spec before = @heats[node - @heats.size]
  prove @is_entered(node - @heats.size)
  first_rank = @seating.first_rank(node - @heats.size)
  edit heat = @heats[node - @heats.size]
  crossing = heat.fire(first_rank, time)
  heat.find_earliest(crossing, time, proof_only(first_rank))
  proof {
    heats.slack_shrinks(heat, before, before.spec_earliest_match(), heat_size - 1)
    winner_is_seated(@seating, heat, node - old @heats.size)
  }

  @bracket.heat_fired(node, standing_of(heat, node, first_rank), instant_end, time)
  prove every other in 0..@heats.size { @is_entered(other) } by {
    prove (old self).is_entered(other)
  }
}

// Starts loading what the next timer in the same branch of the bracket will need. There are 32
// branches, so other timers usually fire in the meantime.
inline fn Tournament.prefetch_successor(self, fired: Size) {
  proved require fired < 2 * @heats.size

  branch = fired >> max(fired.bit_width() - 1 - branch_depth, 0)
  next = Int(timers.node_of(@bracket.timers.earliest[branch]))

  // A hint for an item that doesn't exist is slow, so if it's a match's timer, name the first heat.
  @heats.prefetch(max(next - @heats.size, 0))
  @bracket.prefetch(next)
}

pub spec fn Tournament.has_crystal_in(self, seat: u32) -> Bool {
  @seating.is_taken(seat) and not @spec_tip(seat).is_empty()
}

// True if it's settled on a tick, and each change is to a living crystal's seat.
pub spec fn Tournament.can_take(self, changes: Batch, now: Tick) -> Bool {
  @is_settled(Instant.spec_of_tick(now))
    and @has_crystals(now)
    and every i in 0..changes.size { @has_crystal_in(changes.seats[i]) }
}

// True if the tips have the speeds that the first `count` changes give them, and none has moved.
pub spec fn Tournament.has_made(
  self,
  before: Tournament,
  changes: Batch,
  count: Int,
  now: Tick,
) -> Bool {
  opaque
  @seating == before.seating and 0 <= count <= batch_size and every seat in 0..@seating.seats {
    (tip, was) = (@tip(u32(seat)), before.tip(u32(seat)))
    tip.reach(now) == was.reach(now)
      and tip.speed == changes.speed_after(count, u32(seat), was.speed)
  }
}

// Makes some changes of speed, in order. A timer depends only on its match's two tips, and every
// match that an old tip played in is replayed, so none is left stale.
pub fn Tournament.change_speeds(edit self, changes: Batch, now: Tick) {
  proved require @can_take(changes, now)
  claim @is_settled(Instant.of_tick(now)) and @has_made(old self, changes, changes.size, now)

  if changes.size > few_changes { return @change_by_rounds(changes, now) }

  proof starts_settling(self, now)
  for i in 0..changes.size {
    invariant @is_settling([], now) and @has_made(old self, changes, i, now)

    spec before = self
    heat = heat_of(changes.seats[i])
    lane = lane_of(changes.seats[i])
    proof next_is_possible(self, old self, changes, i, now)
    @heats[heat].set_speed(lane, changes.speeds[i], now, @seating.first_rank(heat))
    prove every other in 0..@heats.size { @is_settling_at(other, [changes.seats[i]], now) } by {
      prove before.is_settling_at(other, [], now)
    }

    @take_standing(heat, now, proof_only([changes.seats[i]]))
  }

  proof has_settled(self, now)
}

// How many matches a crystal plays in can't be predicted. So the changes go through the heats a
// round at a time, and each is added to the next round's list or not without a branch.
fn Tournament.change_by_rounds(edit self, changes: Batch, now: Tick) {
  proved require @can_take(changes, now)
  claim @is_settled(Instant.of_tick(now)) and @has_made(old self, changes, changes.size, now)

  var rising = Seats<batch_size>.new(), stirred = Seats<most_stirs>.new()
  spec var sweep = Sweep { start: self, now }
  proof sweep_begins(self, now)
  for i in 0..changes.size {
    invariant sweep == Sweep { start: old self, now, risen: rising.all(), stirred: stirred.all() }
    invariant @is_midway(sweep) and @has_made(old self, changes, i, now)

    spec before = self
    seat = changes.seats[i]
    proof next_is_possible(self, old self, changes, i, now)
    @heats[heat_of(seat)].put_speed(lane_of(seat), changes.speeds[i], now)
    proof { speed_is_put(self, before, sweep, seat, changes.speeds[i]) }

    spec sweep = Sweep { ..sweep, pending: [seat] }

    effect = @replay(seat, 1, now, proof_only(sweep))
    rising.add_if(effect.rises, seat)
    stirred.add_if(effect.stirs, seat)
    spec sweep = sweep.after(seat, effect)
  }

  for round in 2..rounds + 1 {
    // Each round stirs at most once for each change, so the lists never overflow.
    invariant 0 <= rising.size <= batch_size and 0 <= stirred.size <= batch_size * (round - 1)

    // Whatever is still wrong with a heat is owed to a seat on the lists.
    invariant @is_midway(sweep)
    invariant sweep == Sweep {
      start: old self,
      now,
      round: round - 1,
      risen: rising.all(),
      stirred: stirred.all(),
    }

    // Until round 4 a crystal only meets near neighbors, which were loaded with it.
    if round == 4 {
      for seat in rising.all() { @heats.prefetch(heat_of(seat)) }
    }

    proof round_ends(self, sweep)
    spec sweep = sweep.next_round()

    // The list is refilled as it's read, which never overtakes the reading.
    count = replace(edit rising.size, 0)
    for i in 0..count {
      invariant 0 <= rising.size <= i and 0 <= stirred.size <= batch_size * (round - 1) + i
      invariant sweep == Sweep {
        start: old self,
        now,
        round,
        pending: rising.items[i..count],
        risen: rising.all(),
        stirred: stirred.all(),
      }

      seat = rising.items[i]
      effect = @replay(seat, round, now, proof_only(sweep))
      rising.add_if(effect.rises, seat)
      stirred.add_if(effect.stirs | (effect.rises & (round == rounds)), seat)
      spec sweep = sweep.after(seat, effect)
    }
  }

  proof sweep_ends(self, sweep)
  @take_standings(stirred.all(), now)
}

inline fn Tournament.replay(
  edit self,
  seat: u32,
  round: Int,
  now: Tick,
  sweep: ProofOnly<Sweep>,
) -> Effect {
  proved require @is_midway(sweep)
    and sweep.pending.first() == seat
    and sweep.round == round
    and sweep.now == now
  claim @is_midway(sweep.after(seat, result)) and @has_tips_of(old self)

  effect =
    @heats[heat_of(seat)].replay(lane_of(seat), round, now, @seating.first_rank(heat_of(seat)))
  proof is_replayed(self, old self, sweep, seat, effect)
  effect
}

inline fn Tournament.take_standings(edit self, stirred: [u32], now: Tick) {
  proved require @is_settling(stirred, now)
  claim @is_settled(Instant.of_tick(now)) and @has_tips_of(old self)

  for seat in stirred {
    @heats.prefetch(heat_of(seat))
    @bracket.prefetch(@heats.size + heat_of(seat))
  }

  for i, seat in stirred {
    invariant @is_settling(stirred[i..], now) and @has_tips_of(old self)

    spec before = self
    heat = heat_of(seat)
    time: ProofOnly<Instant> = proof_only(Instant.of_tick(now))
    @heats[heat].find_earliest(Crossing.of_tick(now), time, proof_only(@seating.first_rank(heat)))
    prove every other in 0..@heats.size { @is_settling_at(other, stirred[i..], now) } by {
      prove before.is_settling_at(other, stirred[i..], now)
    }

    @take_standing(heat, now, proof_only(stirred[i..]))
  }

  proof has_settled(self, now)
}

// Passes a heat's standing to the bracket, after a change of speed. It's the heat of the first of
// the seats that are `owed` this.
inline fn Tournament.take_standing(edit self, heat: Size, now: Tick, owed: ProofOnly<List<u32>>) {
  proved require @is_settling(owed, now) and owed.size > 0 and heat == spec_heat_of(owed[0])
  proved require @heats[heat].knows_earliest()
  claim @is_settling(owed[1..], now) and @has_tips_of(old self)

  node = @heats.size + heat
  standing = standing_of(@heats[heat], node, @seating.first_rank(heat))
  @bracket.heat_changed(
    node,
    standing,
    timers.end_of_tick(u32(now)),
    proof_only(Instant.of_tick(now)),
  )
  prove every other in 0..@heats.size { @is_settling_at(other, owed[1..], now) } by {
    drops_first(owed, other)
  }
}

// Puts another tip in a seat. Every match that the old one played in is replayed, so none of its
// timers is left.
pub fn Tournament.set_tip(edit self, seat: u32, origin: Origin, speed: TipSpeed, now: Tick) {
  spec time = Instant.spec_of_tick(now)
  spec unranked = Tip { origin, speed, rank: 0 }
  proved require @is_settled(time) and @has_crystals(now) and @seating.is_taken(seat)
  proved require unranked.is_empty() or unranked.is_possible(now)
  spec tip = Tip { ..unranked, rank: (old @seating).rank_of(seat) }
  claim @is_settled(time) and @has_crystals(now) and @seating == old @seating
  claim every each in 0..@seating.seats {
    @tip(u32(each)) == if each == seat { tip } else { (old self).tip(u32(each)) }
  }

  heat = heat_of(seat)
  proof {
    is_in_range(self, heat, now)
    has_none_due(self, time)
  }

  (node, first_rank) = (@heats.size + heat, @seating.first_rank(heat))
  @heats[heat].set_tip(lane_of(seat), origin, speed, now, first_rank)
  @bracket.heat_reseated(node, standing_of(@heats[heat], node, first_rank), now)

  proof has_none_due(self, time)
}

inline fn standing_of(heat: Heat, node: Size, first_rank: u32) -> Standing {
  claim if node < 1 << 32 { is_standing(result, heat, node, first_rank) }

  earliest = if heat.earliest() is some(at) {
    timers.timer_for(at.gap, at.gain, node)
  } else {
    timers.unset
  }

  Standing { winner: heat.winner(first_rank), earliest }
}

fn heat_of(seat: u32) -> Size { Int(seat) >> rounds }

// Its spec twin, which a `proved require` must use so that importers can release (see README.md).
inline spec fn spec_heat_of(seat: u32) -> Size { Int(seat) >> rounds }

fn lane_of(seat: u32) -> Lane { Int(seat) & (heat_size - 1) }

// Its spec twin, which a `proved require` must use so that importers can release (see README.md).
inline spec fn spec_lane_of(seat: u32) -> Lane { Int(seat) & (heat_size - 1) }

// A list of seats on the stack.
type Seats<capacity> { items: [u32; capacity], size: Int }

inline fn Seats.new() -> Seats<capacity> { Seats { items: [0; capacity], size: 0 } }
inline fn Seats.all(self) -> [u32] { @items[..@size] }

inline fn Seats.add_if(edit self, is_wanted: Bool, seat: u32) {
  proved require 0 <= @size < capacity

  @items[@size] = seat
  @size += Int(is_wanted)
}
