// An indexed priority queue of timers. Each node of the bracket has one timer, which is replaced
// in place, so the queue never holds one that is stale.
//
// The queue is a tree of the bracket's own shape, in which a node knows the earliest timer at or
// below it. So the timers that one repair replaces are all on one path, and are settled in one
// pass.
import ./instant { max_tick }
import ./tips { Gain }

// A timer is one number, so that comparing two takes neither a multiplication nor a branch. Its
// top 96 bits are its time, rounded down to a 2^63rd of a tick. That orders times exactly, since
// two that differ are at least 1 / max_speed^2 apart, which is more than a 2^60th. Its low 32 bits
// are its node, so that of two timers at one instant the higher in the tree comes first.
pub type Timer = i128

const node_bits: u64 = 0xffff_ffff

// A timer that will never fire is parked on this tick, or at least after max_tick.
const parked: u32 = 0xffff_ffff
pub const unset: Timer = i128(parked) << 95

pub type TimerQueue { timers: List<Timer>, pub readonly earliest: List<Timer> }

// Returns a node's timer for when a tip that's `gap` behind at time 0 will draw level, if it gains
// that much in each tick. If it doesn't gain, the timer is parked. That can't be predicted, so it's
// decided without a branch.
pub inline fn timer_for(gap: Int, gain: Gain, node: Size) -> Timer {
  // Read as unsigned, a negative gap is too far off as well.
  is_near = Int(u64.wrap(gap) >> 32) < gain
  numerator = u64(if is_near { gap } else { parked })
  denominator = u64(if is_near { gain } else { 1 })

  // This is a long division of the numerator, shifted up by 95 bits.
  (high, rest) = (numerator >> 33).div_wide(numerator <<% 31, denominator)
  (low, _) = rest.div_wide(0, denominator)
  (i128(high) << 64) | ((low & ~node_bits) | u64(node))
}

pub fn will_fire(timer: Timer) -> Bool { timer <= end_of_tick(u32(max_tick)) }

pub fn node_of(timer: Timer) -> u32 { u32.wrap(timer) }

// A timer is due by a tick just if it's at most this.
pub fn end_of_tick(tick: u32) -> Timer { (i128(tick) << 95) | node_bits }

// A timer is due by another's instant just if it's at most this.
pub fn end_of_instant(timer: Timer) -> Timer { timer | node_bits }

// Makes a queue for the nodes 1..2 * size, of which those from `size` on have no children.
pub fn TimerQueue.new(size: Size) -> TimerQueue {
  TimerQueue { timers: List.filled(size, unset), earliest: List.filled(2 * size, unset) }
}

pub fn TimerQueue.first(self) -> Timer { @earliest[1] }

pub inline fn TimerQueue.prefetch(self, node: Size) {
  @earliest.prefetch(node)
  @timers.prefetch(node >> 1)
}

// Replaces the timer of a node that has children. The queue is out of order until that's settled.
pub fn TimerQueue.put(edit self, node: Size, timer: Timer) { @timers[node] = timer }

// Does the same for a node that has none.
pub fn TimerQueue.put_leaf(edit self, node: Size, timer: Timer) { @earliest[node] = timer }

// Settles a timer that was put at a node, and any on its way to the root.
pub inline fn TimerQueue.settle(edit self, start: Size) {
  var node = start, earliest = @settle_node(start)
  while node > 1 {
    earliest = min(earliest, min(@earliest[node ^ 1], @timers[node >> 1]))
    node >>= 1
    @earliest[node] = earliest
  }
}

// Does the same if none was put above `top`, and stops once nothing changes.
pub inline fn TimerQueue.settle_to(edit self, start: Size, top: Size) {
  var node = start
  while node >= 1 {
    previous = @earliest[node]
    if @settle_node(node) == previous and node <= top { return }
    node >>= 1
  }
}

// Settles one node, whose children have been settled.
pub inline fn TimerQueue.settle_node(edit self, node: Size) -> ignorable Timer {
  earliest = min(@timers[node], min(@earliest[2 * node], @earliest[2 * node + 1]))
  @earliest[node] = earliest
  earliest
}
