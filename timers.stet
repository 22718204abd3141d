// An indexed priority queue of timers. Each node of the bracket has one timer, which is replaced
// in place, so the queue never holds one that is stale.
//
// The queue is a tree of the bracket's own shape, in which a node knows the earliest timer at or
// below it. So the timers that one repair replaces are all on one path, and are settled in one
// pass.
import ./instant { Instant, max_speed, max_tick }
import ./tips { Gain }

// A timer is one number, so that comparing two takes neither a multiplication nor a branch. Its
// top 96 bits are its time, rounded down to a 2^63rd of a tick, which still orders times exactly.
// Its low 32 bits are its node, so that of two timers at one instant the higher in the tree comes
// first.
pub type Timer = i128

const node_bits: u64 = 0xffff_ffff

// A timer that will never fire is parked on this tick, or at least after max_tick.
const parked: u32 = 0xffff_ffff
pub const unset: Timer = i128(parked) << 95

// A time of gap / gain ticks, in 2^63rds of a tick.
spec fn rounded(gap: Int, gain: Int) -> Int {
  opaque
  if gain > 0 { (gap << 63).floor_div(gain) } else { 0 }
}

// The timers that are due at an instant are those from its start to its end.
pub spec fn start_of(time: Instant) -> Int { rounded(time.numerator, time.denominator) << 32 }
pub spec fn end_of(time: Instant) -> Int { start_of(time) + node_bits }

// True if gap / gain is a time that the clock can get to.
pub spec fn is_in_range(gap: Int, gain: Int) -> Bool { gain > 0 and 0 <= gap <= max_tick * gain }

// True if this is a node's timer for gap / gain ticks, or will never fire if there's no such time.
pub spec fn is_set_for(timer: Timer, gap: Int, gain: Int, node: Int) -> Bool {
  if is_in_range(gap, gain) {
    0 <= node <= node_bits and timer == (rounded(gap, gain) << 32) + node
  } else {
    timer > (max_tick << 95) + node_bits
  }
}

// A timer comes before an instant, at it or after it just when its exact time does.
pub proof fn sorts_exactly(timer: Timer, gap: Int, gain: Gain, node: Int, time: Instant) {
  require is_set_for(timer, gap, gain, node), gap >= 0 or gain <= 0
  claim (timer < start_of(time)) == (gain > 0 and gap * time.denominator < time.numerator * gain)
  claim (timer <= end_of(time)) == (gain > 0 and gap * time.denominator <= time.numerator * gain)

  is_by_last_tick(time)
  if gain > 0 {
    rounding_keeps_order(gap, gain, time.numerator, time.denominator)
    rounding_keeps_order(time.numerator, time.denominator, gap, gain)
  }
}

// Two times that differ are at least 1 / max_speed^2 apart, which is more than a 2^60th.
proof fn rounding_keeps_order(a: Int, b: Int, c: Int, d: Int) {
  require 1 <= b <= max_speed, 1 <= d <= max_speed
  claim (rounded(a, b) < rounded(c, d)) == (a * d < c * b)

  x = rounded(a, b)
  y = rounded(c, d)
  prove x * b <= a << 63 < (x + 1) * b
  prove y * d <= c << 63 < (y + 1) * d
  prove x * (b * d) <= (a * d) << 63 < (x + 1) * (b * d)
  prove y * (b * d) <= (c * b) << 63 < (y + 1) * (b * d)
  prove 1 <= b * d <= 1 << 60
}

pub proof fn is_by_last_tick(time: Instant) { claim 0 <= start_of(time) <= max_tick << 95 }

pub type TimerQueue { timers: List<Timer>, pub readonly earliest: List<Timer> }

// Returns a node's timer for when a tip that's `gap` behind at time 0 will draw level, if it gains
// that much in each tick. If it doesn't gain, the timer is parked. That can't be predicted, so it's
// decided without a branch.
pub inline fn timer_for(gap: Int, gain: Gain, node: Size) -> Timer {
  claim if node <= node_bits { is_set_for(result, gap, gain, node) }

  // Read as unsigned, a negative gap is too far off as well.
  is_near = Int(u64.wrap(gap) >> 32) < gain
  numerator = u64(if is_near { gap } else { parked })
  denominator = u64(if is_near { gain } else { 1 })

  // This is a long division of the numerator, shifted up by 95 bits.
  (high, rest) = (numerator >> 33).div_wide(numerator <<% 31, denominator)
  (low, left) = rest.div_wide(0, denominator)
  prove is_near == (gain > 0 and 0 <= gap < gain << 32)
  prove (numerator >> 33) * (1 << 64) + (numerator <<% 31) == numerator * (1 << 31)
  proof long_division(numerator, denominator, high, rest, low, left)
  timer = (i128(high) << 64) | ((low & ~node_bits) | u64(node))
  prove if node <= node_bits { timer == (high << 64) + ((low >> 32) << 32) + node }
  timer
}

proof fn long_division(gap: Int, gain: Int, high: Int, rest: Int, low: Int, left: Int) {
  require gap >= 0, low >= 0, 0 <= left < gain
  require high * gain + rest == gap << 31, low * gain + left == rest << 64
  claim (high << 32) + (low >> 32) == rounded(gap, gain)
  claim (gap <= max_tick * gain) == (rounded(gap, gain) <= max_tick << 63) or gain > max_speed

  quotient = (high << 32) + (low >> 32)
  prove (quotient * gain) * (1 << 32) + (low % (1 << 32)) * gain + left == gap << 95
  prove 0 <= (low % (1 << 32)) * gain <= 0xffff_ffff * gain
  prove quotient * gain <= gap << 63 < (quotient + 1) * gain
}

pub fn will_fire(timer: Timer) -> Bool { timer <= end_of_tick(u32(max_tick)) }

pub fn node_of(timer: Timer) -> u32 {
  claim result == timer - ((timer >> 32) << 32)

  u32.wrap(timer)
}

// A timer is due by a tick just if it's at most this.
pub fn end_of_tick(tick: u32) -> Timer {
  claim result == (tick << 95) + node_bits
  claim if tick <= max_tick { result == end_of(Instant.of_tick(tick)) }

  (i128(tick) << 95) | node_bits
}

// A timer is due by another's instant just if it's at most this.
pub fn end_of_instant(timer: Timer) -> Timer {
  claim result == timer - node_of(timer) + node_bits

  ((timer >> 32) << 32) | node_bits
}

// Makes a queue for the nodes 1..2 * size, of which those from `size` on have no children.
pub fn TimerQueue.new(size: Size) -> TimerQueue {
  TimerQueue { timers: List.filled(size, unset), earliest: List.filled(2 * size, unset) }
}

pub fn TimerQueue.first(self) -> Timer { @earliest[1] }

pub inline fn TimerQueue.prefetch(self, node: Size) {
  @earliest.prefetch(node)
  @timers.prefetch(node >> 1)
}

// Replaces the timer of a node that has children. The queue is out of order until that's settled.
pub fn TimerQueue.put(edit self, node: Size, timer: Timer) { @timers[node] = timer }

// Does the same for a node that has none.
pub fn TimerQueue.put_leaf(edit self, node: Size, timer: Timer) { @earliest[node] = timer }

// Settles a timer that was put at a node, and any on its way to the root.
pub inline fn TimerQueue.settle(edit self, start: Size) {
  var node = start, earliest = @settle_node(start)
  while node > 1 {
    earliest = min(earliest, min(@earliest[node ^ 1], @timers[node >> 1]))
    node >>= 1
    @earliest[node] = earliest
  }
}

// Does the same if none was put above `top`, and stops once nothing changes.
pub inline fn TimerQueue.settle_to(edit self, start: Size, top: Size) {
  var node = start
  while node >= 1 {
    previous = @earliest[node]
    if @settle_node(node) == previous and node <= top { return }
    node >>= 1
  }
}

// Settles one node, whose children have been settled.
pub inline fn TimerQueue.settle_node(edit self, node: Size) -> ignorable Timer {
  earliest = min(@timers[node], min(@earliest[2 * node], @earliest[2 * node + 1]))
  @earliest[node] = earliest
  earliest
}
