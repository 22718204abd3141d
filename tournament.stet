// The whole tournament: the heats, and the bracket that's played between their winners.
part preview

import hint
import ./batch { Batch, Selection, batch_size }
import ./bracket { Bracket, Standing, final }
import ./heats { Heat, Lane, heat_size, rounds }
import ./instant { Instant, Tick }
import ./seating { Seating }
import ./timers { Timer }
import ./tips { Crossing, Tip }

const branch_depth = 5

pub type Tournament {
  pub readonly seating: Seating,
  pub readonly heats: List<Heat>,
  pub readonly bracket: Bracket,
}

// Plays every match at tick 0. `start` returns a crystal's reach and speed.
pub fn Tournament.new(size: Size, start: fn(Size) -> (Int, Int)) -> Tournament {
  seats = Seating.new(size)
  var all_heats = List.filled(seats.heat_count(), heats.empty)
  for crystal in 0..size {
    seat = seats.seat_of(crystal)
    (reach, speed) = start(crystal)
    all_heats[seat / heat_size].put(seat % heat_size, Tip {
      origin: reach,
      speed: u32(speed),
      rank: 0,
    })
  }

  later_rounds = Bracket.new(seats.heat_count(), node => {
    heat = node - seats.heat_count()
    all_heats[heat].play_all(seats.first_rank(heat))
    all_heats[heat].find_earliest(Crossing.of_tick(0))
    standing_of(all_heats[heat], node, seats.first_rank(heat))
  })

  Tournament { seating: seats, heats: all_heats, bracket: later_rounds }
}

pub inline fn Tournament.leader(self) -> Tip { @bracket.winner(final) }
pub inline fn Tournament.first_timer(self) -> Timer { @bracket.first_timer() }

pub inline fn Tournament.tip(self, seat: u32) -> Tip {
  @heats[heat_of(seat)].tip(lane_of(seat), @seating.first_rank(heat_of(seat)))
}

// Hints that a seat's speed will soon be changed.
pub inline fn Tournament.prefetch(self, seat: u32) { @heats[heat_of(seat)].prefetch(lane_of(seat)) }

// Fires the earliest timer.
pub fn Tournament.fire_first(edit self) {
  node = Int(timers.node_of(@first_timer()))
  now = timers.end_of_instant(@first_timer())
  if node < @heats.size { @bracket.fire(node, now) } else { @fire_in_heat(node, now) }
  @prefetch_successor(node)
}

fn Tournament.fire_in_heat(edit self, node: Size, now: Timer) {
  hint.no_inline()
  first_rank = @seating.first_rank(node - @heats.size)
  edit heat = @heats[node - @heats.size]
  time = heat.fire(first_rank)
  heat.find_earliest(time)
  @bracket.heat_fired(node, standing_of(heat, node, first_rank), now)
}

// Starts loading what the next timer in the same branch of the bracket will need. There are 32
// branches, so other timers usually fire in the meantime.
inline fn Tournament.prefetch_successor(self, fired: Size) {
  branch = fired >> max(fired.bit_width() - 1 - branch_depth, 0)
  next = Int(timers.node_of(@bracket.timers.earliest[branch]))

  // A hint for an item that doesn't exist is slow, so a match stands in the first heat.
  @heats.prefetch(max(next - @heats.size, 0))
  @bracket.prefetch(next)
}

// Makes some changes of speed, in order. A timer depends only on its match's two tips, and every
// match that an old tip played in is replayed, so none is left stale.
//
// How many matches a crystal plays in can't be predicted. So the changes go through the heats a
// round at a time, and each is added to the next round's list or not without a branch.
pub fn Tournament.change_speeds(edit self, changes: Batch, now: Tick) {
  var rising = [u32(0); batch_size], rising_count = 0
  var stirred = [u32(0); batch_size * rounds], stirred_count = 0
  seats = @seating
  edit all_heats = @heats[..]
  for i in 0..changes.size {
    seat = changes.seats[i]
    edit heat = all_heats[heat_of(seat)]
    heat.put(lane_of(seat), heat.tip(lane_of(seat), 0).with_speed(changes.speeds[i], now))
    effect = heat.replay(lane_of(seat), 1, now, seats.first_rank(heat_of(seat)))
    rising[rising_count] = seat
    rising_count += Int(effect.rises)
    stirred[stirred_count] = seat
    stirred_count += Int(effect.stirs)
  }

  for round in 2..=rounds {
    count = replace(edit rising_count, 0)

    // Until round 4 a crystal only meets near neighbors, which were loaded with it.
    if round == 4 {
      for seat in rising[..count] { all_heats.prefetch(heat_of(seat)) }
    }

    for i in 0..count {
      seat = rising[i]
      effect =
        all_heats[heat_of(seat)].replay(lane_of(seat), round, now, seats.first_rank(heat_of(seat)))
      rising[rising_count] = seat
      rising_count += Int(effect.rises)
      stirred[stirred_count] = seat
      stirred_count += Int(effect.stirs | (effect.rises & (round == rounds)))
    }
  }

  for seat in stirred[..stirred_count] {
    @heats.prefetch(heat_of(seat))
    @bracket.prefetch(@heats.size + heat_of(seat))
  }

  for seat in stirred[..stirred_count] {
    heat = heat_of(seat)
    node = @heats.size + heat
    @heats[heat].find_earliest(Crossing.of_tick(now))
    standing = standing_of(@heats[heat], node, @seating.first_rank(heat))
    @bracket.heat_changed(node, standing, timers.end_of_tick(u32(now)))
  }
}

inline fn standing_of(heat: Heat, node: Size, first_rank: u32) -> Standing {
  earliest = if heat.earliest() is some(at) {
    timers.timer_for(at.gap, at.gain, node)
  } else {
    timers.unset
  }

  Standing { winner: heat.winner(first_rank), earliest }
}

fn heat_of(seat: u32) -> Size { Int(seat) >> rounds }
fn lane_of(seat: u32) -> Lane { Int(seat) & (heat_size - 1) }
