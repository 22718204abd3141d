// The whole tournament: the heats, and the bracket that's played between their winners.
part preview

import ./batch { Batch, Selection, batch_size }
import ./bracket { Bracket, Standing, final }
import ./heats { Effect, Heat, Lane, heat_size, rounds }
import ./instant { Instant, Tick }
import ./seating { Seating }
import ./timers { Timer }
import ./tips { Crossing, Tip }

// This many changes are quicker to make one by one.
const few_changes = 3

// A change can stir its heat once in each round.
const most_stirs = batch_size * rounds

// A branch is all that's below one of the nodes this many rounds before the final.
const branch_depth = 5

pub type Tournament {
  pub readonly seating: Seating,
  pub readonly heats: List<Heat>,
  pub readonly bracket: Bracket,
}

// Plays every match at tick 0. `start` returns a crystal's reach and speed.
pub fn Tournament.new(size: Size, start: fn(Size) -> (Int, Int)) -> Tournament {
  seats = Seating.new(size)
  var all_heats = List.filled(seats.heat_count(), heats.empty)
  for crystal in 0..size {
    seat = seats.seat_of(crystal)
    (reach, speed) = start(crystal)
    all_heats[heat_of(seat)].put(lane_of(seat), reach, u32(speed))
  }

  var later_rounds = Bracket.new(seats.heat_count(), proof_only(seats))
  for heat in 0..all_heats.size {
    node = all_heats.size + heat
    all_heats[heat].play_all(seats.first_rank(heat))
    later_rounds.enter(node, standing_of(all_heats[heat], node, seats.first_rank(heat)))
  }

  later_rounds.play_all()
  Tournament { seating: seats, heats: all_heats, bracket: later_rounds }
}

pub inline fn Tournament.leader(self) -> Tip { @bracket.winner(final) }
pub inline fn Tournament.first_timer(self) -> Timer { @bracket.first_timer() }

pub inline fn Tournament.tip(self, seat: u32) -> Tip {
  @heats[heat_of(seat)].tip(lane_of(seat), @seating.first_rank(heat_of(seat)))
}

// Hints that a seat's speed will soon be changed.
pub inline fn Tournament.prefetch(self, seat: u32) { @heats[heat_of(seat)].prefetch(lane_of(seat)) }

// Fires the earliest timer.
pub fn Tournament.fire_first(edit self, time: ProofOnly<Instant>) {
  node = Int(timers.node_of(@first_timer()))
  now = timers.end_of_instant(@first_timer())
  if node < @heats.size { @bracket.fire(node, now, time) } else { @fire_in_heat(node, now, time) }
  @prefetch_successor(node)
}

fn Tournament.fire_in_heat(edit self, node: Size, now: Timer, time: ProofOnly<Instant>) {
  first_rank = @seating.first_rank(node - @heats.size)
  edit heat = @heats[node - @heats.size]
  crossing = heat.fire(first_rank, time)
  heat.find_earliest(crossing, time, proof_only(first_rank))
  @bracket.heat_fired(node, standing_of(heat, node, first_rank), now, time)
}

// Starts loading what the next timer in the same branch of the bracket will need. There are 32
// branches, so other timers usually fire in the meantime.
inline fn Tournament.prefetch_successor(self, fired: Size) {
  branch = fired >> max(fired.bit_width() - 1 - branch_depth, 0)
  next = Int(timers.node_of(@bracket.timers.earliest[branch]))

  // A hint for an item that doesn't exist is slow, so if it's a match's timer, name the first heat.
  @heats.prefetch(max(next - @heats.size, 0))
  @bracket.prefetch(next)
}

// Makes some changes of speed, in order. A timer depends only on its match's two tips, and every
// match that an old tip played in is replayed, so none is left stale.
pub fn Tournament.change_speeds(edit self, changes: Batch, now: Tick) {
  if changes.size > few_changes { return @change_by_rounds(changes, now) }

  for i in 0..changes.size {
    heat = heat_of(changes.seats[i])
    lane = lane_of(changes.seats[i])
    @heats[heat].set_speed(lane, changes.speeds[i], now, @seating.first_rank(heat))
    @take_standing(heat, now)
  }
}

// How many matches a crystal plays in can't be predicted. So the changes go through the heats a
// round at a time, and each is added to the next round's list or not without a branch.
fn Tournament.change_by_rounds(edit self, changes: Batch, now: Tick) {
  var rising = Seats<batch_size>.new(), stirred = Seats<most_stirs>.new()
  for i in 0..changes.size {
    seat = changes.seats[i]
    @heats[heat_of(seat)].put_speed(lane_of(seat), changes.speeds[i], now)
    effect = @replay(seat, 1, now)
    rising.add_if(effect.rises, seat)
    stirred.add_if(effect.stirs, seat)
  }

  for round in 2..=rounds {
    // Until round 4 a crystal only meets near neighbors, which were loaded with it.
    if round == 4 {
      for seat in rising.all() { @heats.prefetch(heat_of(seat)) }
    }

    // The list is refilled as it's read, which never overtakes the reading.
    for i in 0..replace(edit rising.size, 0) {
      seat = rising.items[i]
      effect = @replay(seat, round, now)
      rising.add_if(effect.rises, seat)
      stirred.add_if(effect.stirs | (effect.rises & (round == rounds)), seat)
    }
  }

  for seat in stirred.all() {
    @heats.prefetch(heat_of(seat))
    @bracket.prefetch(@heats.size + heat_of(seat))
  }

  for seat in stirred.all() {
    @heats[heat_of(seat)].find_earliest(
      Crossing.of_tick(now),
      proof_only(Instant.of_tick(now)),
      proof_only(@seating.first_rank(heat_of(seat))),
    )
    @take_standing(heat_of(seat), now)
  }
}

inline fn Tournament.replay(edit self, seat: u32, round: Int, now: Tick) -> Effect {
  @heats[heat_of(seat)].replay(lane_of(seat), round, now, @seating.first_rank(heat_of(seat)))
}

// Passes a heat's standing to the bracket, after a change of speed.
inline fn Tournament.take_standing(edit self, heat: Size, now: Tick) {
  node = @heats.size + heat
  standing = standing_of(@heats[heat], node, @seating.first_rank(heat))
  @bracket.heat_changed(
    node,
    standing,
    timers.end_of_tick(u32(now)),
    proof_only(Instant.of_tick(now)),
  )
}

inline fn standing_of(heat: Heat, node: Size, first_rank: u32) -> Standing {
  earliest = if heat.earliest() is some(at) {
    timers.timer_for(at.gap, at.gain, node)
  } else {
    timers.unset
  }

  Standing { winner: heat.winner(first_rank), earliest }
}

fn heat_of(seat: u32) -> Size { Int(seat) >> rounds }
fn lane_of(seat: u32) -> Lane { Int(seat) & (heat_size - 1) }

// A list of seats on the stack.
type Seats<capacity> { items: [u32; capacity], size: Int }

inline fn Seats.new() -> Seats<capacity> { Seats { items: [0; capacity], size: 0 } }
inline fn Seats.all(self) -> [u32] { @items[..@size] }

inline fn Seats.add_if(edit self, is_wanted: Bool, seat: u32) {
  @items[@size] = seat
  @size += Int(is_wanted)
}
