// The rule for one match: which of two tips is ahead, and when the other will overtake it.
import ./instant { Instant, Tick, max_speed, max_tick }

const max_growth = max_tick * max_speed
pub const max_start = 1_000_000_000_000_000_000

pub type Speed = Int where 0 <= it <= max_speed
pub type Origin = Int where -max_growth <= it <= max_start + max_growth

// A tip reaches origin + speed * time. The origin is where it would have been at time 0 if it had
// always had this speed, so two tips can be compared without knowing when their speeds changed.
// The narrow fields keep it to 16 bytes.
pub data Tip { origin: Origin, speed: u32 where it <= max_speed, crystal: u32 }

pub data Outcome { winner: Tip, overtaken_at: Instant? }

pub fn Tip.reach(self, tick: Tick) -> Int { @origin + Int(@speed) * tick }

// Returns the tip as it moves after a change of speed.
pub fn Tip.with_speed(self, speed: Speed, now: Tick) -> Tip {
  claim result.reach(now) == @reach(now)
  claim result.speed == speed and result.crystal == @crystal

  Tip { origin: @reach(now) - speed * now, speed: u32(speed), crystal: @crystal }
}

// Plays a match. An overtaking after max_tick is left out, since the clock can't get there.
pub inline fn play(a: Tip, b: Tip, now: Instant) -> Outcome {
  spec loser = if result.winner == a { b } else { a }

  claim result.winner == a or result.winner == b
  claim never panics

  // The winner stays ahead from now until the overtaking, and is behind from then on.
  claim if result.overtaken_at is some(at) { now.is_before(at) }
  claim if a.crystal != b.crystal {
    every time: Instant {
      if not time.is_before(now) {
        is_ahead(result.winner, loser, time)
          == (if result.overtaken_at is some(at) { time.is_before(at) } else { true })
      }
    }
  }

  if a.speed == b.speed {
    a_wins = a.origin > b.origin or (a.origin == b.origin and a.crystal < b.crystal)
    return Outcome { winner: if a_wins { a } else { b }, overtaken_at: none }
  }

  (slow, fast) = if a.speed < b.speed { (a, b) } else { (b, a) }
  gap = slow.origin - fast.origin
  gain = fast.speed - slow.speed
  if gap <= 0 { return Outcome { winner: fast, overtaken_at: none } }
  if gap > max_tick * Int(gain) { return Outcome { winner: slow, overtaken_at: none } }

  // The faster tip wins a tie, so a match that's replayed at its crossing never sets that timer
  // again.
  level = instant.fraction(gap, gain)
  if now.is_before(level) {
    Outcome { winner: slow, overtaken_at: level }
  } else {
    Outcome { winner: fast, overtaken_at: none }
  }
}

// Returns when two tips draw level, for a match that has a timer.
pub inline fn crossing(a: Tip, b: Tip) -> Instant {
  instant.fraction((a.origin - b.origin).abs(), u32((Int(a.speed) - b.speed).abs()))
}

// The order of the crystals: the farthest, then the fastest, then the lowest number.
pub spec fn is_ahead(a: Tip, b: Tip, time: Instant) -> Bool {
  lead = scaled_reach(a, time) - scaled_reach(b, time)
  lead > 0 or (lead == 0 and (a.speed > b.speed or (a.speed == b.speed and a.crystal < b.crystal)))
}

// A tip's reach, times the time's denominator.
spec fn scaled_reach(tip: Tip, time: Instant) -> Int {
  tip.origin * time.denominator + tip.speed * time.numerator
}
