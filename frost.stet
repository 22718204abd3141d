// Follows the foremost of many growing frost crystals, with a kinetic tournament.
//
// Each match of a knockout tournament holds its winner, and a timer for when the loser will
// overtake. Nothing is done between timers, so moving the clock costs only the overtakings on the
// way, however far it goes. tournament.stet has the tree, and timers.stet the priority queue.

pub module

import cost
import ./batch { Batch, batch_size }
import ./instant
import ./tips { Tip }
import ./tournament { Tournament }

pub const max_tick: Int = instant.max_tick
pub const max_speed: Int = instant.max_speed
pub const max_start: Int = tips.max_start
pub const max_crystals: Int = 0xffff_ffff

pub type Tick = instant.Tick
pub type Instant = instant.Instant
pub type Numerator = instant.Numerator
pub type Denominator = instant.Denominator
pub type Speed = tips.Speed
pub type Start = tips.Start

// A crystal at tick 0: how far it reaches, and how far it grows in each tick.
pub data Crystal { reach: Start, speed: Speed }

// From this exact time, `leader` leads in place of `previous`.
pub data LeadChange { at: Instant, previous: Size, leader: Size }

pub type BadCount = no_crystals | too_many_crystals

BadCount is Shown {
  fn text(self) -> Text {
    match self {
      :no_crystals => "a tracker needs at least one crystal"
      :too_many_crystals => "a tracker holds at most {max_crystals} crystals"
    }
  }
}

pub data InThePast { now: Tick, asked: Tick }

InThePast is Shown {
  fn text(self) -> Text { "the clock is at tick {@now}, and can't go back to {@asked}" }
}

// Crystals are numbered from 0, in the order that they were given.
pub type Tracker {
  pub readonly size: Size,
  pub readonly now: Tick,
  // How many timers have fired, anywhere in the tournament. It measures the work done.
  pub readonly overtakings: Int,
  tournament: Tournament,
  // Changes of speed that can't change the leader wait here, to be made together. They're all made
  // before the clock moves, so no reach depends on them.
  waiting: Batch,
}

// Starts the clock at tick 0. This allocates all the memory that the tracker will use.
pub fn Tracker.new(crystals: [Crystal]) -> Tracker fails BadCount {
  claim fails == not (1 <= crystals.size <= max_crystals)

  // It asks for half of this. The proof allows for each list's block being rounded up.
  claim cost.memory() <= 37 * crystals.size + 4000

  size = crystals.size
  if size == 0 { fail :no_crystals }
  if size > max_crystals { fail :too_many_crystals }

  Tracker {
    size,
    now: 0,
    overtakings: 0,
    tournament: Tournament.new(size, number => (crystals[number].reach, crystals[number].speed)),
    waiting: batch.empty,
  }
}

// Returns the crystal that reaches farthest. A tie goes to the faster, and then the lower number.
pub fn Tracker.leader(self) -> Size {
  claim never allocates

  @tournament.seating.crystal_of(@tournament.leader().rank)
}

pub fn Tracker.reach(self, crystal: Size) -> Int {
  require crystal < @size
  claim never allocates

  @tournament.tip(@seat_of(crystal)).reach(@now)
}

pub fn Tracker.speed(self, crystal: Size) -> Speed {
  require crystal < @size
  claim never allocates

  seat = @seat_of(crystal)
  @waiting.speed_of(seat) else @tournament.tip(seat).speed
}

// Returns the time of the earliest timer, which is always after now. The leader can't change before
// then unless a speed does. It's none if no timer will fire by max_tick.
pub fn Tracker.next_overtaking(self) -> Instant? {
  claim never allocates

  @tournament.next_time(@waiting, @now).map(instant.lowest_terms)
}

// Moves the clock to a tick, through every overtaking up to and including it.
pub fn Tracker.advance(edit self, to: Tick) fails InThePast {
  claim fails == (to < old @now)
  claim if fails { identical(self, old self) } else { @now == to }
  claim never allocates

  @follow(to, _ => {})
}

// Does what advance does, and calls on_change for each new leader on the way, in order. If several
// crystals overtake at one instant, it's called once, for the one that comes out ahead.
pub fn Tracker.follow(edit self, to: Tick, on_change: fn(LeadChange)) fails InThePast {
  claim fails == (to < old @now)
  claim if fails { identical(self, old self) } else { @now == to }

  if to < @now { fail InThePast { now: @now, asked: to } }

  @apply_batch()
  var clock: ProofOnly<Instant> = proof_only(Instant.of_tick(@now))
  loop {
    previous = @tournament.leader()
    time = @tournament.find_new_leader(to, edit @overtakings, edit clock) else break
    on_change(@change_from(previous.rank, time))
  }

  @now = to
}

// Changes a crystal's speed from now on. Its tip stays where it is, so the lead changes at once
// only if there's a tie for it. That change is returned, and follow won't report it again.
pub inline fn Tracker.set_speed(edit self, crystal: Size, speed: Speed) -> LeadChange? {
  require crystal < @size
  claim @now == old @now
  claim never allocates

  seat = @seat_of(crystal)
  @tournament.prefetch(seat)
  @waiting.add(seat, u32(speed))

  if @may_change_leader(seat, speed) { return @apply_at_once() }
  if @waiting.size == batch_size { @apply_batch() }
  none
}

// A crystal can take the lead only if it's level with the leader, and would win the tie. That's
// tested first, since it's seldom true and doesn't have to wait for the crystal to be loaded.
inline fn Tracker.may_change_leader(self, seat: u32, speed: Speed) -> Bool {
  leader = @tournament.leader()
  rank = @tournament.seating.rank_of(seat)
  if rank == leader.rank { return true }
  tips.wins_tie(Tip { origin: 0, speed: u32(speed), rank }, leader)
    and @tournament.tip(seat).reach(@now) == leader.reach(@now)
}

fn Tracker.apply_at_once(edit self) -> LeadChange? {
  previous = @tournament.leader().rank
  @apply_batch()
  if @tournament.leader().rank == previous { return none }
  @change_from(previous, Instant.of_tick(@now))
}

inline fn Tracker.apply_batch(edit self) {
  if @waiting.size > 0 { @tournament.change_speeds(@waiting, @now) }
  @waiting.clear()
}

inline fn Tracker.seat_of(self, crystal: Size) -> u32 { @tournament.seating.seat_of(crystal) }

fn Tracker.change_from(self, rank: u32, time: Instant) -> LeadChange {
  previous = @tournament.seating.crystal_of(rank)
  LeadChange { at: instant.lowest_terms(time), previous, leader: @leader() }
}
