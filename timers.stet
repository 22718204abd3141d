// An indexed priority queue of timers. Each key has at most one, which is moved or removed in
// place, so the queue never holds a timer that has been replaced.
//
// It's a heap with four children to a node, which halves the levels that miss the cache.
import ./instant { Denominator, Instant, Numerator, max_tick }

const unset: u32 = 0xffff_ffff
pub const max_keys = Int(unset)

// The time is stored as its two parts, since an Instant's padding would make this 24 bytes, not 16.
pub type Timer { numerator: Numerator, denominator: Denominator, pub readonly key: u32 }

// Fills the heap past its last timer. It's never before a real one, so a node's four children can
// be compared without asking how many of them exist.
const filler = Timer { numerator: max_tick, denominator: 1, key: unset }

pub type TimerQueue { heap: List<Timer>, positions: List<u32>, size: Size }

pub fn Timer.time(self) -> Instant { instant.fraction(@numerator, @denominator) }

// This is Instant.is_before, without the cost of checking an Instant's range on each comparison.
fn Timer.is_before(self, other: Timer) -> Bool {
  i128(@numerator) * i128(other.denominator) < i128(other.numerator) * i128(@denominator)
}

// Makes an empty queue for the keys 0..key_count.
pub fn TimerQueue.new(key_count: Size) -> TimerQueue {
  require key_count <= max_keys

  TimerQueue {
    heap: List.filled(key_count + 3, filler),
    positions: List.filled(key_count, unset),
    size: 0,
  }
}

pub fn TimerQueue.earliest(self) -> Timer? {
  if @size == 0 { none } else { @heap[0] }
}

// Hints that a key's timer will soon be set or canceled.
pub fn TimerQueue.prefetch(self, key: Int) { @positions.prefetch(key) }

// Sets a key's timer, in place of any that it had.
pub fn TimerQueue.set(edit self, key: u32, time: Instant) {
  timer = Timer { numerator: time.numerator, denominator: time.denominator, key }
  if @positions[key] == unset {
    @size += 1
    @sift_up(@size - 1, timer)
  } else {
    @settle(@positions[key], timer)
  }
}

// Removes a key's timer, if it has one.
pub fn TimerQueue.cancel(edit self, key: u32) {
  hole = replace(edit @positions[key], unset)
  if hole == unset { return }

  @size -= 1
  last = replace(edit @heap[@size], filler)
  if hole < @size { @settle(hole, last) }
}

// Puts a timer in a hole in the heap, after moving the hole to where the timer belongs.
fn TimerQueue.settle(edit self, hole: Size, timer: Timer) {
  if hole > 0 and timer.is_before(@heap[parent(hole)]) {
    @sift_up(hole, timer)
  } else {
    @sift_down(hole, timer)
  }
}

fn TimerQueue.sift_up(edit self, start: Size, timer: Timer) {
  var hole = start
  while hole > 0 and timer.is_before(@heap[parent(hole)]) {
    @put(hole, @heap[parent(hole)])
    hole = parent(hole)
  }

  @put(hole, timer)
}

fn TimerQueue.sift_down(edit self, start: Size, timer: Timer) {
  var hole = start
  while first_child(hole) < @size {
    // Start loading all 16 grandchildren, since the next level would otherwise wait for memory.
    for offset in 0..=16 by 4 { @heap.prefetch(first_child(first_child(hole)) + offset) }

    child = @earliest_of_four(first_child(hole))
    if not @heap[child].is_before(timer) { break }
    @put(hole, @heap[child])
    hole = child
  }

  @put(hole, timer)
}

// Which is earliest can't be predicted, so this uses arithmetic in place of branches.
inline fn TimerQueue.earliest_of_four(self, first: Size) -> Size {
  four = @heap[first..first + 4]
  left = Int(four[1].is_before(four[0]))
  right = 2 + Int(four[3].is_before(four[2]))
  first + left + (right - left) * Int(four[right].is_before(four[left]))
}

fn TimerQueue.put(edit self, position: Size, timer: Timer) {
  @heap[position] = timer
  @positions[timer.key] = u32(position)
}

fn parent(position: Size) -> Int { (position - 1) >> 2 }
fn first_child(position: Size) -> Int { 4 * position + 1 }
