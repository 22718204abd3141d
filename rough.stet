// The rough timers of a heat's matches.
//
// A match is one word. Its low five bits are its winner's lane, and the rest are its timer, as the
// top 27 bits of an F32. Timers that are too close to call that way are compared exactly.
import ./tips { Crossing, Gain, Gap, precedes }

pub const lane_bits: u32 = 31
pub const no_timer = F32.infinity().bits()

// Every timer is between these, with room to spare.
pub const too_early = F32(1e-10).bits()
pub const too_late = F32(1e20).bits()

// True if a word's timer is a crossing's time, give or take its last five bits and three roundings.
pub spec fn is_timer_for(word: u32, time: Crossing) -> Bool {
  opaque
  time.gap > 0
    and time.gain > 0
    and too_early < word < too_late
    and F64(F32.from_bits(word & ~lane_bits)) <= ticks(time) * 1.0000003
    and ticks(time) <= F64(F32.from_bits(word | lane_bits)) * 1.0000003
}

spec fn ticks(time: Crossing) -> F64 { F64(time.gap) / F64(time.gain) }

// True if every timer whose word is above the limit comes after this time.
pub spec fn is_limit_for(limit: u32, time: Crossing) -> Bool {
  opaque
  every word: u32, other: Crossing {
    if word > limit and is_timer_for(word, other) { precedes(time, other) }
  }
}

// Returns a match's word, for two tips that cross at gap / gain ticks if they're closing.
pub inline fn word_for(gap: Gap, gain: Gain, is_closing: Bool, winner: u32) -> u32 {
  proved require winner <= lane_bits
  proved require if is_closing { (gap > 0 and gain >= 0) or (gap < 0 and gain < 0) }
  claim result & lane_bits == winner
  claim if is_closing and gain != 0 {
    is_timer_for(result, Crossing { gap: gap.abs(), gain: gain.abs() })
  } else {
    result >= no_timer
  }

  time = F32(gap) / F32(gain)
  word = (if is_closing { time.bits() & ~lane_bits } else { no_timer }) | winner
  proof if is_closing and gain != 0 {
    divides_closely(gap, gain)
    keeps_top_bits(time, word, Crossing { gap: gap.abs(), gain: gain.abs() })
  }

  word
}

// Returns the last word whose timer is too close to call against this one's. A millionth is
// more than the roundings of the two can add up to.
pub inline fn limit_after(word: u32) -> u32 {
  proved require too_early < word <= too_late
  claim word <= result < no_timer and result & lane_bits == lane_bits
  claim every time: Crossing {
    if is_timer_for(word, time) { is_limit_for(result, time) }
  }

  latest = F32.from_bits(word | lane_bits)
  limit = (latest * 1.000001).bits() | lane_bits
  prove 1e-10 <= latest <= 2e20 and latest.bits() == word | lane_bits
  prove latest <= latest * 1.000001 <= 3e20
  prove every time: Crossing {
    if is_timer_for(word, time) { is_limit_for(limit, time) }
  } by {
    prove every later: u32, other: Crossing {
      if later > limit and is_timer_for(later, other) { precedes(time, other) }
    } by {
      margin_is_enough(word, time, later, other)
    }
  }

  limit
}

pub proof fn is_in_range(word: u32, time: Crossing) {
  about is_timer_for(word, time)
  claim if is_timer_for(word, time) {
    too_early < word < too_late and time.gap > 0 and time.gain > 0
  }
}

pub proof fn is_later(limit: u32, time: Crossing, word: u32, other: Crossing) {
  require is_limit_for(limit, time), is_timer_for(word, other), word > limit
  claim not precedes(other, time)
}

pub proof fn limit_covers_earlier(limit: u32, time: Crossing, earlier: Crossing) {
  require is_limit_for(limit, time), not precedes(time, earlier), time.gain > 0, earlier.gain > 0
  claim is_limit_for(limit, earlier)

  prove every word: u32, other: Crossing {
    if word > limit and is_timer_for(word, other) { precedes(earlier, other) }
  }
}

proof fn divides_closely(gap: Gap, gain: Gain) {
  require (gap > 0 and gain > 0) or (gap < 0 and gain < 0)

  spec time = F32(gap) / F32(gain)
  spec exact = F64(gap.abs()) / F64(gain.abs())
  claim 5e-10 <= time <= 5e19
  claim F64(time) <= exact * 1.0000003 and exact <= F64(time) * 1.0000003
}

proof fn keeps_top_bits(time: F32, word: u32, exact: Crossing) {
  require exact.gap > 0, exact.gain > 0, 5e-10 <= time <= 5e19
  require F64(time) <= ticks(exact) * 1.0000003, ticks(exact) <= F64(time) * 1.0000003
  require word & ~lane_bits == time.bits() & ~lane_bits
  claim is_timer_for(word, exact)

  prove 1e-10 <= F32.from_bits(word & ~lane_bits) <= time <= F32.from_bits(word | lane_bits) <= 1e20
}

proof fn margin_is_enough(word: u32, time: Crossing, later: u32, other: Crossing) {
  require is_timer_for(word, time), is_timer_for(later, other)
  require later > (F32.from_bits(word | lane_bits) * 1.000001).bits() | lane_bits
  claim precedes(time, other)

  latest = F32.from_bits(word | lane_bits)
  earliest = F32.from_bits(later & ~lane_bits)
  prove 5e-11 <= latest <= 2e20 and 5e-11 <= earliest <= 2e20
  prove latest * 1.000001 <= earliest

  // This is what's left of the margin, once both timers' roundings are taken out of it.
  prove ticks(time) * 1.0000002 < ticks(other)
  floats_keep_order(time, other)
}

proof fn floats_keep_order(a: Crossing, b: Crossing) {
  require a.gap > 0, a.gain > 0, b.gap > 0, b.gain > 0, ticks(a) * 1.0000002 < ticks(b)
  claim a.gap * b.gain < b.gap * a.gain

  // The prover relates floats to Ints, so a product that's too large for one is scaled down.
  product = a.gap * b.gain
  if product < 1 << 62 {
    exceeds(b.gap, a.gain, product)
  } else {
    scaled = product / 4294967296 + 1
    scales_closely(a.gap, b.gain, scaled)
    exceeds_scaled(b.gap, a.gain, scaled)
  }
}

proof fn scales_closely(gap: Gap, gain: Gain, n: Gap) {
  require gap > 0, gain > 0, n > 1 << 30, (n - 1) * 4294967296 <= gap * gain
  claim F64(n) * 4294967296.0 <= F64(gap) * F64(gain) * 1.00000001
}

proof fn exceeds(gap: Gap, gain: Gain, n: Gap) {
  require gap > 0, gain > 0, n > 0, F64(n) * 1.00000001 < F64(gap) * F64(gain)
  claim n < gap * gain
}

proof fn exceeds_scaled(gap: Gap, gain: Gain, n: Gap) {
  require gap > 0, gain > 0, n > 0, F64(n) * 4294967296.0 * 1.00000001 < F64(gap) * F64(gain)
  claim n * 4294967296 < gap * gain
}
