// Follows the foremost of many growing frost crystals, with a kinetic tournament.
//
// Each match of a knockout tournament holds its winner, and a timer for when the loser will
// overtake. Nothing is done between timers, so moving the clock costs only the overtakings on the
// way, however far it goes.

pub module

import ./bracket { Bracket, Standing, final }
import ./heats { Heat, heat_size }
import ./instant
import ./seating { Seating }
import ./timers
import ./tips { Tip }

pub const max_tick: Int = instant.max_tick
pub const max_speed: Int = instant.max_speed
pub const max_start: Int = tips.max_start
pub const max_crystals: Int = 0xffff_ffff

pub type Tick = instant.Tick
pub type Instant = instant.Instant
pub type Numerator = instant.Numerator
pub type Denominator = instant.Denominator
pub type Speed = tips.Speed
pub type Start = Int where 0 <= it <= max_start

// A crystal at tick 0: how far it reaches, and how far it grows in each tick.
pub data Crystal { reach: Start, speed: Speed }

// From this exact time, `leader` leads in place of `previous`.
pub data LeadChange { at: Instant, previous: Size, leader: Size }

pub type BadCount = no_crystals | too_many_crystals

BadCount is Shown {
  fn text(self) -> Text {
    match self {
      :no_crystals => "a tracker needs at least one crystal"
      :too_many_crystals => "a tracker holds at most {max_crystals} crystals"
    }
  }
}

pub data InThePast { now: Tick, asked: Tick }

InThePast is Shown {
  fn text(self) -> Text { "the clock is at tick {@now}, and can't go back to {@asked}" }
}

// Crystals are numbered from 0, in the order that they were given.
pub type Tracker {
  pub readonly size: Size,
  pub readonly now: Tick,
  // How many timers have fired, anywhere in the tournament. It measures the work done.
  pub readonly overtakings: Int,
  seating: Seating,
  heats: List<Heat>,
  bracket: Bracket,
}

// Starts the clock at tick 0. This allocates all the memory that the tracker will use.
pub fn Tracker.new(crystals: [Crystal]) -> Tracker fails BadCount {
  claim fails == not (1 <= crystals.size <= max_crystals)

  size = crystals.size
  if size == 0 { fail :no_crystals }
  if size > max_crystals { fail :too_many_crystals }

  seats = Seating.new(size)
  var all_heats = List.filled(seats.heat_count(), heats.empty)
  for number, crystal in crystals {
    seat = seats.seat_of(number)
    tip = Tip { origin: crystal.reach, speed: u32(crystal.speed), rank: 0 }
    all_heats[seat / heat_size].put(seat % heat_size, tip)
  }

  later_rounds = Bracket.new(seats.heat_count(), node => {
    heat = node - seats.heat_count()
    all_heats[heat].play_all(seats.first_rank(heat))
    standing_of(edit all_heats[heat], node, seats.first_rank(heat))
  })

  Tracker { size, now: 0, overtakings: 0, seating: seats, heats: all_heats, bracket: later_rounds }
}

// Returns the crystal that reaches farthest. A tie goes to the faster, and then the lower number.
pub fn Tracker.leader(self) -> Size { @seating.crystal_of(@bracket.winner(final).rank) }

pub fn Tracker.reach(self, crystal: Size) -> Int {
  require crystal < @size

  @tip(crystal).reach(@now)
}

pub fn Tracker.speed(self, crystal: Size) -> Speed {
  require crystal < @size

  @tip(crystal).speed
}

// Returns the time of the earliest timer, which is always after now. The leader can't change before
// then unless a speed does. It's none if no timer will fire by max_tick.
pub fn Tracker.next_overtaking(self) -> Instant? {
  if @bracket.first_timer() == timers.unset { return none }
  node = Int(timers.node_of(@bracket.first_timer()))
  if node < @heats.size { return instant.lowest_terms(@bracket.time_of(node)) }
  @heats[node - @heats.size].earliest().map(instant.lowest_terms)
}

// Moves the clock to a tick, through every overtaking up to and including it.
pub fn Tracker.advance(edit self, to: Tick) fails InThePast {
  claim fails == (to < old @now)
  claim if fails { identical(self, old self) } else { @now == to }
  claim never allocates

  @follow(to, _ => {})
}

// Does what advance does, and calls on_change for each new leader on the way, in order. If several
// crystals overtake at one instant, it's called once, for the one that comes out ahead.
pub fn Tracker.follow(edit self, to: Tick, on_change: fn(LeadChange)) fails InThePast {
  claim fails == (to < old @now)
  claim if fails { identical(self, old self) } else { @now == to }

  if to < @now { fail InThePast { now: @now, asked: to } }

  while @bracket.first_timer() <= timers.end_of_tick(to) {
    previous = @bracket.winner(final).rank
    timer = @bracket.first_timer()
    time = @fire_first()
    if @bracket.winner(final).rank == previous { continue }

    // Only the one that comes out ahead of all this instant's overtakings is reported.
    while @bracket.first_timer() <= timers.end_of_instant(timer) { _ = @fire_first() }
    on_change(@change_from(previous, time))
  }

  @now = to
}

// Changes a crystal's speed from now on. Its tip stays where it is, so the lead changes at once
// only if there's a tie for it. That change is returned, and follow won't report it again.
pub fn Tracker.set_speed(edit self, crystal: Size, speed: Speed) -> LeadChange? {
  require crystal < @size
  claim @now == old @now
  claim never allocates

  previous = @bracket.winner(final).rank

  // A timer depends only on its match's two tips, and every match that the old tip played in is
  // replayed, so none is left stale.
  seat = @seating.seat_of(crystal)
  heat = seat / heat_size
  node = @heats.size + heat
  @heats[heat].set_speed(seat % heat_size, speed, @now, @seating.first_rank(heat))
  standing = standing_of(edit @heats[heat], node, @seating.first_rank(heat))
  @bracket.heat_changed(node, standing, Instant.of_tick(@now))

  if @bracket.winner(final).rank == previous { return none }
  @change_from(previous, Instant.of_tick(@now))
}

fn Tracker.tip(self, crystal: Size) -> Tip {
  seat = @seating.seat_of(crystal)
  @heats[seat / heat_size].tip(seat % heat_size, @seating.first_rank(seat / heat_size))
}

fn Tracker.change_from(self, rank: u32, time: Instant) -> LeadChange {
  LeadChange {
    at: instant.lowest_terms(time),
    previous: @seating.crystal_of(rank),
    leader: @leader(),
  }
}

// Fires the earliest timer, and returns its time.
fn Tracker.fire_first(edit self) -> Instant {
  @overtakings += 1
  node = Int(timers.node_of(@bracket.first_timer()))
  if node < @heats.size { return @bracket.fire(node) }

  heat = node - @heats.size
  time = @heats[heat].fire(@seating.first_rank(heat))
  @bracket.heat_fired(node, standing_of(edit @heats[heat], node, @seating.first_rank(heat)), time)
  time
}

inline fn standing_of(edit heat: Heat, node: Size, first_rank: u32) -> Standing {
  heat.find_earliest()
  Standing { winner: heat.winner(first_rank), earliest: timers.timer_for(heat.earliest(), node) }
}
