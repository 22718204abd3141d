// Exact times. Two tips seldom cross on a whole tick, so a time is kept as a fraction.

// The limits are chosen together, so that a speed times a tick, and the gap between two tips, fit
// in an Int. Only comparing two fractions needs more.
pub const max_tick = 4_000_000_000
pub const max_speed = 1_000_000_000

pub type Tick = Int where 0 <= it <= max_tick

// The denominator of a crossing time is the difference between two speeds.
pub type Denominator = u32 where 1 <= it <= max_speed
pub type Numerator = Int where 0 <= it <= max_tick * max_speed

// A time of numerator / denominator ticks. `==` compares the two parts, so inside the package,
// where fractions aren't reduced, use is_before. Callers only ever get one in lowest terms.
pub type Instant { pub readonly numerator: Numerator, pub readonly denominator: Denominator }
  where numerator <= max_tick * Int(denominator)

pub Instant is Equal

pub Instant is Shown {
  fn text(self) -> Text {
    if @denominator == 1 { "{@numerator}" } else { "{@numerator}/{@denominator}" }
  }
}

pub fn Instant.of_tick(tick: Tick) -> Instant { Instant { numerator: tick, denominator: 1 } }

// Its spec twin, which a `proved require` must use so that importers can release (see README.md).
internal spec fn Instant.spec_of_tick(tick: Tick) -> Instant {
  Instant { numerator: tick, denominator: 1 }
}

pub fn fraction(numerator: Numerator, denominator: Denominator) -> Instant {
  require numerator <= max_tick * Int(denominator)

  Instant { numerator, denominator }
}

pub fn Instant.is_before(self, other: Instant) -> Bool {
  claim result == (@numerator * other.denominator < other.numerator * @denominator)
  claim never panics

  i128(@numerator) * i128(other.denominator) < i128(other.numerator) * i128(@denominator)
}

// Its spec twin, which a `proved require` must use so that importers can release (see README.md).
internal spec fn Instant.spec_is_before(self, other: Instant) -> Bool {
  @numerator * other.denominator < other.numerator * @denominator
}

pub proof fn stays_after(first: Instant, second: Instant, third: Instant) {
  require not second.is_before(first), not third.is_before(second)
  claim not third.is_before(first)
}

// Returns the first whole tick that isn't before this time.
pub fn Instant.ceil(self) -> Tick {
  claim (result - 1) * @denominator < @numerator <= result * @denominator
  claim never panics

  @numerator.ceil_div(Int(@denominator))
}

// A later time never rounds up to an earlier tick.
pub proof fn ceil_keeps_order(first: Instant, second: Instant) {
  require not second.is_before(first)
  claim first.ceil() <= second.ceil()

  stays_after(first, second, Instant.of_tick(second.ceil()))
}

// Returns the time in ticks, rounded, for drawing. A later time never gives a smaller float.
pub fn Instant.to_float(self) -> F64 {
  // Rounding never takes a time past a whole tick.
  claim F64(@numerator / @denominator) <= result <= F64(@ceil())

  // A numerator can have more bits than a float holds, but each of these three is exact.
  (whole, rest) = (@numerator / @denominator, @numerator % @denominator)
  proof stays_within_a_tick(whole, rest, @denominator)
  F64(whole) + F64(rest) / F64(@denominator)
}

proof fn stays_within_a_tick(whole: Tick, rest: Int, denominator: Denominator) {
  require 0 <= rest < denominator

  spec part = F64(rest) / F64(denominator)
  claim F64(whole) <= F64(whole) + part <= F64(if rest == 0 { whole } else { whole + 1 })

  // A whole tick is exact as a float, so rounding the sum can reach the next one but not pass it.
  prove F64(whole) + part <= F64(whole) + 1.0
}

pub spec fn is_reduced(time: Instant) -> Bool { time.numerator.gcd(Int(time.denominator)) == 1 }

pub fn lowest_terms(time: Instant) -> Instant {
  claim result.numerator * time.denominator == time.numerator * result.denominator
  claim is_reduced(result)
  claim if time.denominator == 1 { result == time }

  common = time.numerator.gcd(Int(time.denominator))
  proof divides_out(time.numerator, time.denominator)
  fraction(time.numerator / common, u32(Int(time.denominator) / common))
}

proof fn divides_out(numerator: Numerator, denominator: Denominator) {
  require numerator <= max_tick * denominator

  spec common = numerator.gcd(Int(denominator))
  spec top = numerator / common
  spec bottom = denominator / common
  claim top * common == numerator and bottom * common == denominator
  claim 1 <= bottom <= denominator and 0 <= top <= max_tick * bottom
  claim top.gcd(bottom) == 1

  rest = top.gcd(bottom)
  is_a_multiple(numerator, top / rest, rest * common)
}

proof fn is_a_multiple(n: Int, times: Int, divisor: Int) {
  require n >= 0, divisor > 0, n == times * divisor
  claim n % divisor == 0
}
