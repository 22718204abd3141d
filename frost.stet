// Follows the foremost of many growing frost crystals, with a kinetic tournament.
//
// Each match of a knockout tournament holds its winner, and a timer for when the loser will
// overtake. Nothing is done between timers, so moving the clock costs only the overtakings on the
// way, however far it goes.

pub module

import ./instant
import ./timers { Timer, TimerQueue }
import ./tips { Tip }

pub const max_tick: Int = instant.max_tick
pub const max_speed: Int = instant.max_speed
pub const max_start: Int = tips.max_start
pub const max_crystals: Int = 0xffff_ffff

pub type Tick = instant.Tick
pub type Instant = instant.Instant
pub type Numerator = instant.Numerator
pub type Denominator = instant.Denominator
pub type Speed = tips.Speed
pub type Start = Int where 0 <= it <= max_start

// A crystal at tick 0: how far it reaches, and how far it grows in each tick.
pub data Crystal { reach: Start, speed: Speed }

// From this exact time, `leader` leads in place of `previous`.
pub data LeadChange { at: Instant, previous: Size, leader: Size }

pub type BadCount = no_crystals | too_many_crystals

BadCount is Shown {
  fn text(self) -> Text {
    match self {
      :no_crystals => "a tracker needs at least one crystal"
      :too_many_crystals => "a tracker holds at most {max_crystals} crystals"
    }
  }
}

pub data InThePast { now: Tick, asked: Tick }

InThePast is Shown {
  fn text(self) -> Text { "the clock is at tick {@now}, and can't go back to {@asked}" }
}

// Crystals are numbered from 0, in the order that they were given.
pub type Tracker {
  pub readonly size: Size,
  pub readonly now: Tick,
  // How many timers have fired, anywhere in the tournament. It measures the work done.
  pub readonly overtakings: Int,
  // Node 1 is the final, and match m is between the winners of nodes 2m and 2m + 1. Crystal c is
  // node size + c, and node 0 is unused. A node holds its winner's whole tip, so that a match reads
  // two neighbors and nothing else.
  winners: List<Tip>,
  timers: TimerQueue,
}

const final = 1

// Starts the clock at tick 0. This allocates all the memory that the tracker will use.
pub fn Tracker.new(crystals: [Crystal]) -> Tracker fails BadCount {
  claim fails == not (1 <= crystals.size <= max_crystals)

  size = crystals.size
  if size == 0 { fail :no_crystals }
  if size > max_crystals { fail :too_many_crystals }

  var winners = List.filled(2 * size, Tip { origin: 0, speed: 0, crystal: 0 })
  for number, crystal in crystals {
    winners[size + number] = Tip {
      origin: crystal.reach,
      speed: u32(crystal.speed),
      crystal: u32(number),
    }
  }

  var tracker = Tracker { size, now: 0, overtakings: 0, winners, timers: TimerQueue.new(size) }
  for node in reverse final..size {
    _ = tracker.replay(node, Instant.of_tick(0))
    tracker.timers.settle_node(node)
  }

  tracker
}

// Returns the crystal that reaches farthest. A tie goes to the faster, and then the lower number.
pub fn Tracker.leader(self) -> Size { @winners[final].crystal }

pub fn Tracker.reach(self, crystal: Size) -> Int {
  require crystal < @size

  @winners[@size + crystal].reach(@now)
}

pub fn Tracker.speed(self, crystal: Size) -> Speed {
  require crystal < @size

  @winners[@size + crystal].speed
}

// Returns the time of the earliest timer, which is always after now. The leader can't change before
// then unless a speed does. It's none if no timer will fire by max_tick.
pub fn Tracker.next_overtaking(self) -> Instant? {
  if @timers.first() == timers.unset { return none }
  instant.lowest_terms(@time_of(@timers.first()))
}

// Moves the clock to a tick, through every overtaking up to and including it.
pub fn Tracker.advance(edit self, to: Tick) fails InThePast {
  claim fails == (to < old @now)
  claim if fails { identical(self, old self) } else { @now == to }
  claim never allocates

  @follow(to, _ => {})
}

// Does what advance does, and calls on_change for each new leader on the way, in order. If several
// crystals overtake at one instant, it's called once, for the one that comes out ahead.
pub fn Tracker.follow(edit self, to: Tick, on_change: fn(LeadChange)) fails InThePast {
  claim fails == (to < old @now)
  claim if fails { identical(self, old self) } else { @now == to }

  if to < @now { fail InThePast { now: @now, asked: to } }

  while @timers.first() <= timers.end_of_tick(to) {
    previous = @leader()
    time = @time_of(@timers.first())
    @fire_timers(time)
    if @change_from(previous, time) is some(change) { on_change(change) }
  }

  @now = to
}

// Changes a crystal's speed from now on. Its tip stays where it is, so the lead changes at once
// only if there's a tie for it. That change is returned, and follow won't report it again.
pub fn Tracker.set_speed(edit self, crystal: Size, speed: Speed) -> LeadChange? {
  require crystal < @size
  claim @now == old @now
  claim never allocates

  previous = @leader()

  // A timer depends only on its match's two tips, and every match that the old tip played in is
  // replayed, so none is left stale.
  node = @size + crystal
  @winners[node] = @winners[node].with_speed(speed, @now)
  if node > final {
    @timers.settle_to(node / 2, @repair(node / 2, Instant.of_tick(@now)))
  }

  @change_from(previous, Instant.of_tick(@now))
}

fn Tracker.change_from(self, previous: Size, time: Instant) -> LeadChange? {
  if @leader() == previous { return none }
  LeadChange { at: instant.lowest_terms(time), previous, leader: @leader() }
}

// Returns when a timer will fire, as a fraction.
fn Tracker.time_of(self, timer: Timer) -> Instant {
  node = Int(timers.node_of(timer))
  tips.crossing(@winners[2 * node], @winners[2 * node + 1])
}

// Fires all the timers of the earliest instant, from the bottom of the tournament up.
fn Tracker.fire_timers(edit self, time: Instant) {
  end = timers.end_of_instant(@timers.first())
  while @timers.first() <= end {
    node = Int(timers.node_of(@timers.first()))
    @overtakings += 1
    _ = @repair(node, time)
    @timers.settle(node)
  }
}

// Replays a match, and those above it for as long as a different tip comes up to them. Returns the
// last that it replayed, and leaves their timers to be settled.
inline fn Tracker.repair(edit self, start: Size, time: Instant) -> Size {
  var node = start
  while @replay(node, time) and node > final { node /= 2 }
  node
}

// Plays a match and replaces its timer. Returns whether its winning tip has changed.
inline fn Tracker.replay(edit self, node: Size, time: Instant) -> Bool {
  outcome = tips.play(@winners[2 * node], @winners[2 * node + 1], time)
  @timers.put(node, match outcome.overtaken_at {
    some(at) => timers.timer_at(at.numerator, at.denominator, u32(node))
    none => timers.unset
  })

  replace(edit @winners[node], outcome.winner) != outcome.winner
}
