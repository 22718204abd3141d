// The plain version that the tracker is tested against. It moves every crystal and scans them all,
// and shares no code with the tracker.

pub data Grower { reach: Int, speed: Int }
pub data Window { crystals: List<Grower>, now: Int = 0 }

// A time, as a numerator and a denominator in lowest terms.
pub type Fraction = (Int, Int)

pub fn Window.leader(self) -> Int { @leader_of(List.filled_by(@crystals.size, number => number)) }

pub fn Window.leader_of(self, numbers: [Int]) -> Int {
  numbers.max_by(n => (@crystals[n].reach, @crystals[n].speed, -n)) else panic("no crystals")
}

// Returns when two crystals will draw level, if that's after now.
pub fn Window.crossing(self, a: Int, b: Int) -> Fraction? {
  gap = @crystals[a].reach - @crystals[b].reach
  gain = @crystals[b].speed - @crystals[a].speed
  if gap.sign() * gain.sign() != 1 { return none }
  common = gap.gcd(gain)
  denominator = gain.abs() / common
  (@now * denominator + gap.abs() / common, denominator)
}

pub fn is_by(time: Fraction, tick: Int) -> Bool { time.0 <= tick * time.1 }

pub fn Window.advance(edit self, to: Int) {
  for edit crystal in @crystals { crystal.reach += crystal.speed * (to - @now) }
  @now = to
}
