// An indexed priority queue of timers. Each node of the bracket has one timer, which is replaced
// in place, so the queue never holds one that is stale.
//
// The queue is a tree of the bracket's own shape, in which a node knows the earliest timer at or
// below it. So the timers that one repair replaces are all on one path, and are settled in one
// pass.
import ./instant { Instant, max_speed, max_tick }
import ./tips { Gain }
import ./tree { is_under }

// A timer is one number, so that comparing two takes neither a multiplication nor a branch. Its
// top 96 bits are its time, rounded down to a 2^63rd of a tick, which still orders times exactly.
// Its low 32 bits are its node, so that of two timers at one instant the higher in the tree comes
// first.
pub type Timer = i128

const node_bits: u64 = 0xffff_ffff

// A timer that will never fire is parked on this tick, or at least after max_tick.
const parked: u32 = 0xffff_ffff
pub const unset: Timer = i128(parked) << 95

// A time of gap / gain ticks, in 2^63rds of a tick.
spec fn rounded(gap: Int, gain: Int) -> Int {
  opaque
  if gain > 0 { (gap << 63).floor_div(gain) } else { 0 }
}

// The timers that are due at an instant are those from its start to its end.
pub spec fn start_of(time: Instant) -> Int { rounded(time.numerator, time.denominator) << 32 }
pub spec fn end_of(time: Instant) -> Int { start_of(time) + node_bits }

// True if gap / gain is a time that the clock can get to.
pub spec fn is_in_range(gap: Int, gain: Int) -> Bool { gain > 0 and 0 <= gap <= max_tick * gain }

// True if this is a node's timer for gap / gain ticks, or will never fire if there's no such time.
pub spec fn is_set_for(timer: Timer, gap: Int, gain: Int, node: Int) -> Bool {
  if is_in_range(gap, gain) {
    0 <= node <= node_bits and timer == (rounded(gap, gain) << 32) + node
  } else {
    timer > (max_tick << 95) + node_bits
  }
}

// A timer comes before an instant, at it or after it just when its exact time does.
pub proof fn sorts_exactly(timer: Timer, gap: Int, gain: Gain, node: Int, time: Instant) {
  require is_set_for(timer, gap, gain, node), gap >= 0 or gain <= 0
  claim (timer < start_of(time)) == (gain > 0 and gap * time.denominator < time.numerator * gain)
  claim (timer <= end_of(time)) == (gain > 0 and gap * time.denominator <= time.numerator * gain)

  is_by_last_tick(time)
  if gain > 0 {
    rounding_keeps_order(gap, gain, time.numerator, time.denominator)
    rounding_keeps_order(time.numerator, time.denominator, gap, gain)
  }
}

// Two times that differ are at least 1 / max_speed^2 apart, which is more than a 2^60th.
proof fn rounding_keeps_order(a: Int, b: Int, c: Int, d: Int) {
  require 1 <= b <= max_speed, 1 <= d <= max_speed
  claim (rounded(a, b) < rounded(c, d)) == (a * d < c * b)

  x = rounded(a, b)
  y = rounded(c, d)
  prove x * (b * d) <= (a * d) << 63 < (x + 1) * (b * d)
  prove y * (b * d) <= (c * b) << 63 < (y + 1) * (b * d)
  prove 1 <= b * d <= 1 << 60
}

pub proof fn instants_sort_exactly(a: Instant, b: Instant) {
  claim if a.is_before(b) { end_of(a) < start_of(b) } else { start_of(b) <= start_of(a) }

  rounding_keeps_order(a.numerator, a.denominator, b.numerator, b.denominator)
}

// The last instant that a timer lets the clock get to.
pub spec fn time_limit(gap: Int, gain: Gain) -> Instant {
  if is_in_range(gap, gain) { instant.fraction(gap, u32(gain)) } else { Instant.of_tick(max_tick) }
}

pub proof fn is_by_last_tick(time: Instant) { claim 0 <= start_of(time) <= max_tick << 95 }

// Returns a node's timer for when a tip that's `gap` behind at time 0 will draw level, if it gains
// that much in each tick. If it doesn't gain, the timer is parked. That can't be predicted, so it's
// decided without a branch.
pub inline fn timer_for(gap: Int, gain: Gain, node: Size) -> Timer {
  claim if node <= node_bits { is_set_for(result, gap, gain, node) }

  // Read as unsigned, a negative gap is too far off as well.
  is_near = Int(u64.wrap(gap) >> 32) < gain
  numerator = u64(if is_near { gap } else { parked })
  denominator = u64(if is_near { gain } else { 1 })

  // This is a long division of the numerator, shifted up by 95 bits.
  (high, rest) = (numerator >> 33).div_wide(numerator <<% 31, denominator)
  (low, left) = rest.div_wide(0, denominator)
  proof long_division(numerator, denominator, high, rest, low, left)
  timer = (i128(high) << 64) | ((low & ~node_bits) | u64(node))
  prove if node <= node_bits { timer == (high << 64) + ((low >> 32) << 32) + node }
  timer
}

proof fn long_division(gap: Int, gain: Int, high: Int, rest: Int, low: Int, left: Int) {
  require gap >= 0, low >= 0, 0 <= left < gain
  require high * gain + rest == gap << 31, low * gain + left == rest << 64
  claim (high << 32) + (low >> 32) == rounded(gap, gain)
  claim (gap <= max_tick * gain) == (rounded(gap, gain) <= max_tick << 63) or gain > max_speed

  quotient = (high << 32) + (low >> 32)
  prove quotient * gain <= gap << 63 < (quotient + 1) * gain
}

pub fn will_fire(timer: Timer) -> Bool { timer <= end_of_tick(u32(max_tick)) }

pub fn node_of(timer: Timer) -> u32 {
  claim result == timer - ((timer >> 32) << 32)

  u32.wrap(timer)
}

// A timer is due by a tick just if it's at most this.
pub fn end_of_tick(tick: u32) -> Timer {
  claim result == (tick << 95) + node_bits
  claim if tick <= max_tick { result == end_of(Instant.of_tick(tick)) }

  (i128(tick) << 95) | node_bits
}

// A timer is due by another's instant just if it's at most this.
pub fn end_of_instant(timer: Timer) -> Timer {
  claim result == timer - node_of(timer) + node_bits

  ((timer >> 32) << 32) | node_bits
}

pub type TimerQueue { pub readonly timers: List<Timer>, pub readonly earliest: List<Timer> }
  claim @timers.size >= 1 and @earliest.size == 2 * @timers.size

// The timer that was last put at a node.
pub spec fn TimerQueue.timer(self, node: Int) -> Timer {
  require 0 <= node < 2 * @timers.size

  if node < @timers.size { @timers[node] } else { @earliest[node] }
}

// True if a node has the earliest of its own timer and its children's.
pub spec fn TimerQueue.is_settled(self, node: Int) -> Bool {
  require 0 <= node < @timers.size

  @earliest[node] == min(@timers[node], min(@earliest[2 * node], @earliest[2 * node + 1]))
}

pub spec fn TimerQueue.is_in_order(self) -> Bool {
  opaque
  every node in 1..@timers.size { @is_settled(node) }
}

// True if it's in order, except on the path from `start` up to `top`.
pub spec fn TimerQueue.is_in_order_off(self, start: Int, top: Int) -> Bool {
  opaque
  every node in 1..@timers.size {
    @is_settled(node) or node == start or (node >= top and is_under(start, node))
  }
}

pub spec fn TimerQueue.has_timers_of(self, other: TimerQueue) -> Bool {
  @timers == other.timers
    and every leaf in @timers.size..@earliest.size { @earliest[leaf] == other.earliest[leaf] }
}

// Makes a queue for the nodes 1..2 * size, of which those from `size` on have no children.
pub fn TimerQueue.new(size: Size) -> TimerQueue {
  proved require 1 <= size <= 1 << 31
  claim result.timers.size == size

  TimerQueue { timers: List.filled(size, unset), earliest: List.filled(2 * size, unset) }
}

pub fn TimerQueue.first(self) -> Timer { @earliest[1] }

// The queue gives the earliest of its timers.
pub proof fn first_is_earliest(queue: TimerQueue) {
  require queue.is_in_order()
  claim every node in 1..2 * queue.timers.size { queue.first() <= queue.timer(node) }
  claim 1 <= queue.source(1) < 2 * queue.timers.size
  claim queue.first() == queue.timer(queue.source(1))

  prove every node in 1..2 * queue.timers.size { queue.first() <= queue.timer(node) } by {
    first_is_no_later(queue, node)
  }

  source_has_earliest(queue, 1)
}

// The node whose timer is the earliest at or below this one.
pub spec fn TimerQueue.source(self, node: Int) -> Int {
  require 1 <= node < 2 * @timers.size
  decreases 2 * @timers.size - node
  claim node <= result < 2 * @timers.size

  if @earliest[node] == @timer(node) { return node }
  @source(if @earliest[node] == @earliest[2 * node] { 2 * node } else { 2 * node + 1 })
}

proof fn source_has_earliest(queue: TimerQueue, node: Int) {
  require queue.is_in_order(), 1 <= node < 2 * queue.timers.size
  decreases 2 * queue.timers.size - node
  claim queue.earliest[node] == queue.timer(queue.source(node))

  if node < queue.timers.size {
    source_has_earliest(queue, 2 * node)
    source_has_earliest(queue, 2 * node + 1)
  }
}

proof fn first_is_no_later(queue: TimerQueue, node: Int) {
  require queue.is_in_order(), 1 <= node < 2 * queue.timers.size
  decreases node
  claim queue.first() <= queue.earliest[node] <= queue.timer(node)

  if node > 1 { first_is_no_later(queue, node / 2) }
}

pub inline fn TimerQueue.prefetch(self, node: Size) {
  @earliest.prefetch(node)
  @timers.prefetch(node >> 1)
}

// Replaces the timer of a node that has children. The queue is out of order until that's settled.
pub fn TimerQueue.put(edit self, node: Size, timer: Timer) {
  proved require node < @timers.size

  @timers[node] = timer
}

// Does the same for a node that has none.
pub fn TimerQueue.put_leaf(edit self, node: Size, timer: Timer) {
  proved require @timers.size <= node < @earliest.size

  @earliest[node] = timer
}

// Settles a timer that was put at a node, and any on its way to the root.
pub inline fn TimerQueue.settle(edit self, start: Size) {
  proved require 1 <= start < @timers.size and @is_in_order_off(start, 1)
  claim @is_in_order() and @has_timers_of(old self)

  var node = start, earliest = @settle_node(start)
  while node > 1 {
    invariant 1 <= node < @timers.size and earliest == @earliest[node]
    invariant @has_timers_of(old self) and @is_in_order_off(node / 2, 1)

    prove node ^ 1 == 4 * (node / 2) + 1 - node
    earliest = min(earliest, min(@earliest[node ^ 1], @timers[node >> 1]))
    node >>= 1
    @earliest[node] = earliest
  }
}

// Does the same if none was put above `top`, and stops once nothing changes.
pub inline fn TimerQueue.settle_to(edit self, start: Size, top: Size) {
  proved require start < @timers.size and @is_in_order_off(start, top)
  claim @is_in_order() and @has_timers_of(old self)

  var node = start
  while node >= 1 {
    invariant @has_timers_of(old self) and @is_in_order_off(node, top)

    previous = @earliest[node]
    if @settle_node(node) == previous and node <= top { return }
    node >>= 1
  }
}

// Settles one node, whose children have been settled.
pub inline fn TimerQueue.settle_node(edit self, node: Size) -> ignorable Timer {
  proved require 1 <= node < @timers.size

  earliest = min(@timers[node], min(@earliest[2 * node], @earliest[2 * node + 1]))
  @earliest[node] = earliest
  earliest
}
