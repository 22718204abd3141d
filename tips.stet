// The rule for one match: which of two tips is ahead, and when the other will overtake it.
import ./instant { Instant, Tick, max_speed, max_tick }

const max_growth = max_tick * max_speed
pub const max_start = 1_000_000_000_000_000_000

// An empty seat's tip never moves, so this is also its reach at any time.
pub const empty_origin = -1

pub type Speed = Int where 0 <= it <= max_speed
pub type Start = Int where 0 <= it <= max_start
pub type TipSpeed = u32 where it <= max_speed
pub type Origin = Int where -max_growth <= it <= max_start + max_growth

const max_gap = max_start + 2 * max_growth
pub type Gap = Int where -max_gap <= it <= max_gap
pub type Gain = Int where -max_speed <= it <= max_speed

// A crystal as it forms: how far it reaches then, and how far it grows in each tick.
pub data Crystal { reach: Start, speed: Speed }

// A tip reaches origin + speed * time. The origin is where it would have been at time 0 if it had
// always had this speed, so two tips can be compared without knowing when their speeds changed.
// A lower rank means a lower crystal number. The narrow fields keep it to 16 bytes.
pub data Tip { origin: Origin, speed: TipSpeed, rank: u32 }

// How a match between a and b stands. If the loser is closing in, they cross at gap / gain.
pub data Outcome { a_wins: Bool, is_closing: Bool, gap: Gap, gain: Gain }

// A time of gap / gain ticks, which unlike an Instant may be after max_tick.
pub data Crossing { gap: Gap where it >= 0, gain: Gain where it >= 0 }

pub fn Tip.reach(self, tick: Tick) -> Int { @origin + Int(@speed) * tick }

// Its spec twin, which a `proved require` must use so that importers can release (see README.md).
pub spec fn Tip.spec_reach(self, tick: Tick) -> Int { @origin + @speed * tick }

// True if a crystal could have grown to this reach by now.
pub spec fn Tip.is_possible(self, now: Tick) -> Bool {
  0 <= @spec_reach(now) <= max_start + max_speed * now
}

// True if it's an empty seat's, which is behind every crystal and never moves.
pub spec fn Tip.is_empty(self) -> Bool { @origin == empty_origin and @speed == 0 }

// Returns the tip as it moves after a change of speed.
pub fn Tip.with_speed(self, speed: Speed, now: Tick) -> Tip {
  proved require @is_possible(now)
  claim result.reach(now) == @reach(now)
  claim result.speed == speed and result.rank == @rank

  Tip { origin: @reach(now) - speed * now, speed: u32(speed), rank: @rank }
}

// Plays a match. Who wins can't be predicted, so the only branch is for a tie.
pub inline fn play(a: Tip, b: Tip, time: Instant) -> Outcome {
  spec winner = if result.a_wins { a } else { b }
  spec loser = if result.a_wins { b } else { a }

  claim never panics

  // The winner stays ahead from this time until the overtaking, and is behind from then on.
  claim if result.overtaken_at() is some(at) { time.is_before(at) }
  claim if a.rank != b.rank {
    every later: Instant {
      if not later.is_before(time) {
        is_ahead(winner, loser, later)
          == (if result.overtaken_at() is some(at) { later.is_before(at) } else { true })
      }
    }
  }

  gap = a.origin - b.origin
  gain = Int(b.speed) - Int(a.speed)
  lead = i128(gap) * Int(time.denominator) - i128(gain) * time.numerator

  // The faster tip wins a tie, so a match that's replayed at its crossing never sets that timer
  // again.
  if lead == 0 {
    return Outcome { a_wins: wins_tie(a, b), is_closing: false, gap, gain }
  }

  a_wins = lead >= 0
  Outcome { a_wins, is_closing: (if a_wins { gain } else { -gain }) > 0, gap, gain }
}

// Of two tips that are level, the faster wins, and then the lower number.
pub inline fn wins_tie(a: Tip, b: Tip) -> Bool { Int(a.speed) + Int(a.rank < b.rank) > b.speed }

pub inline fn Outcome.overtaken_at(self) -> Instant? {
  proved require not @is_closing or @gain != 0

  if @is_closing { Crossing { gap: @gap.abs(), gain: @gain.abs() }.time() } else { none }
}

// Returns when two tips draw level, for a match that has a timer.
pub inline fn crossing(a: Tip, b: Tip) -> Crossing {
  Crossing { gap: (a.origin - b.origin).abs(), gain: (Int(a.speed) - b.speed).abs() }
}

// Its spec twin, which a `proved require` must use so that importers can release (see README.md).
pub spec fn spec_crossing(a: Tip, b: Tip) -> Crossing {
  Crossing { gap: (a.origin - b.origin).abs(), gain: (Int(a.speed) - b.speed).abs() }
}

pub fn Crossing.of_tick(tick: Tick) -> Crossing { Crossing { gap: tick, gain: 1 } }

pub inline fn Crossing.is_before(self, other: Crossing) -> Bool {
  claim result == precedes(self, other)

  i128(@gap) * other.gain < i128(other.gap) * @gain
}

// An overtaking after max_tick is left out, since the clock can't get there.
pub inline fn Crossing.time(self) -> Instant? {
  proved require @gain > 0

  if @gap > max_tick * @gain { none } else { instant.fraction(@gap, u32(@gain)) }
}

// The order of the crystals: the farthest, then the fastest, then the lowest number.
pub spec fn is_ahead(a: Tip, b: Tip, time: Instant) -> Bool {
  lead = scaled_reach(a, time) - scaled_reach(b, time)
  lead > 0 or (lead == 0 and (a.speed > b.speed or (a.speed == b.speed and a.rank < b.rank)))
}

// A tip's reach, times the time's denominator.
pub spec fn scaled_reach(tip: Tip, time: Instant) -> Int {
  opaque
  tip.origin * time.denominator + tip.speed * time.numerator
}

pub spec fn are_level(a: Tip, b: Tip, time: Instant) -> Bool {
  scaled_reach(a, time) == scaled_reach(b, time)
}

pub spec fn is_no_worse(a: Tip, b: Tip, time: Instant) -> Bool { a == b or is_ahead(a, b, time) }

// True if a match may have this winner. It's ahead, or else it's being overtaken at this very
// instant, and the match's timer is about to fire.
pub spec fn may_lead(winner: Tip, loser: Tip, time: Instant) -> Bool {
  is_ahead(winner, loser, time) or (are_level(winner, loser, time) and loser.speed > winner.speed)
}

// How far a is ahead of b at time 0, and how much of that b makes up in each tick.
pub spec fn gap_between(a: Tip, b: Tip) -> Int { a.origin - b.origin }
pub spec fn gain_between(a: Tip, b: Tip) -> Int { b.speed - a.speed }

// Comparing two tips at a time is the same as comparing that time with their crossing.
pub proof fn lead_at(a: Tip, b: Tip, time: Instant) {
  claim scaled_reach(a, time) - scaled_reach(b, time)
    == gap_between(a, b) * time.denominator - time.numerator * gain_between(a, b)
  claim if gain_between(a, b) >= 0 and may_lead(a, b, time) { gap_between(a, b) >= 0 }
  claim if gain_between(a, b) >= 0 and scaled_reach(a, time) > scaled_reach(b, time) {
    gap_between(a, b) > 0
  }
}

pub proof fn on_a_tick(tip: Tip, tick: Tick) {
  claim scaled_reach(tip, Instant.of_tick(tick)) == tip.reach(tick)
}

pub proof fn never_shrinks(tip: Tip, since: Tick, time: Instant) {
  require tip.is_possible(since), not time.is_before(Instant.of_tick(since))
  claim scaled_reach(tip, time) >= 0
}

// A winner stays ahead unless the loser is faster.
pub proof fn stays_ahead(winner: Tip, loser: Tip, time: Instant, later: Instant) {
  require may_lead(winner, loser, time), not later.is_before(time)
  claim if loser.speed <= winner.speed { is_ahead(winner, loser, later) }

  lead_at(winner, loser, time)
  if loser.speed <= winner.speed {
    gain = gain_between(winner, loser)
    prove gain * (later.numerator * time.denominator) <= gain * (time.numerator * later.denominator)
  }
}

pub spec fn precedes(a: Crossing, b: Crossing) -> Bool {
  opaque
  a.gap * b.gain < b.gap * a.gain
}

pub spec fn is_same_time(crossing: Crossing, time: Instant) -> Bool {
  crossing.gain > 0 and crossing.gap * time.denominator == time.numerator * crossing.gain
}

// Two tips are level just when it's the time of their crossing, however that time is written.
pub proof fn cross_at(a: Tip, b: Tip, present: Crossing, time: Instant) {
  require is_same_time(present, time)

  spec gap = gap_between(a, b)
  spec gain = gain_between(a, b)
  claim are_level(a, b, time) == (gap * present.gain == gain * present.gap)
  claim if scaled_reach(a, time) > scaled_reach(b, time) and gain >= 0 { gap > 0 }
  claim if scaled_reach(a, time) < scaled_reach(b, time) and gain <= 0 { gap < 0 }
}

pub proof fn times_are_ordered(a: Crossing, b: Crossing, c: Crossing) {
  require a.gain > 0, b.gain > 0, c.gain > 0
  claim if precedes(a, c) { precedes(a, b) or precedes(b, c) }
  claim not (precedes(a, b) and precedes(b, a))
}

pub spec fn as_crossing(time: Instant) -> Crossing {
  Crossing { gap: time.numerator, gain: time.denominator }
}
