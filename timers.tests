import random
import ./instant { Denominator, Instant, max_speed, max_tick }

fn timer_of(time: Instant, node: Int) -> Timer { timer_for(time.numerator, time.denominator, node) }

fn TimerQueue.set(edit self, node: Int, timer: Timer) {
  @put(node, timer)
  @settle(node)
}

// Every time here is a whole number of twelfths, so the model needs no fractions.
fn twelfths(time: Instant) -> Int { time.numerator * 12 / Int(time.denominator) }

fn expect_same_first(queue: TimerQueue, model: Map<Int, Instant>) {
  first = model.keys().min_by(node => (twelfths(model[node]), node))
  expect queue.first() == (first.map(node => timer_of(model[node], node)) else unset)
}

test "the queue agrees with a Map that's searched for its earliest time" (seed: u32) {
  var rng = random.new(seed)
  size = rng.between(2, 100)
  var queue = TimerQueue.new(size), model = Map<Int, Instant>()
  for _ in 0..300 {
    // Replace the timers of a node and of a few above it, as a repair does.
    start = rng.between(1, size - 1)
    var top = start
    loop {
      if rng.chance(0.3) {
        queue.put(top, unset)
        _ = model.swap_remove(top)
      } else {
        model[top] = instant.fraction(rng.below(50), u32(rng.between(1, 4)))
        queue.put(top, timer_of(model[top], top))
      }

      if top == 1 or rng.chance(0.5) { break }
      top /= 2
    }

    if rng.chance(0.5) { queue.settle(start) } else { queue.settle_to(start, top) }
    expect_same_first(queue, model)
  }

  while queue.first() != unset {
    node = node_of(queue.first())
    queue.set(node, unset)
    _ = model.swap_remove(node)
    expect_same_first(queue, model)
  }
}

test "a full queue of timers on the last tick isn't confused with an empty one" {
  size = each(2..=23)
  var queue = TimerQueue.new(size), fired = List<Int>()
  for node in 1..size { queue.set(node, timer_of(Instant.of_tick(max_tick), node)) }
  while will_fire(queue.first()) {
    node = node_of(queue.first())
    fired.push(node)
    queue.set(node, unset)
  }

  expect fired == List.filled_by(size - 1, n => n + 1)
}

test "timers that are as close as two can be fire in order" {
  tick = each(0, 1, max_tick - 1)
  (early, late) = each((1, 2), (2, 1))
  var queue = TimerQueue.new(3)
  queue.set(late, timer_for(tick * (max_speed - 1) + 1, max_speed - 1, late))
  queue.set(early, timer_for(tick * max_speed + 1, max_speed, early))
  expect node_of(queue.first()) == early
}

test "timers are in the order of their exact times" (a: Instant, denominator: Denominator) {
  // This is as near to a as its denominator allows.
  b = instant.fraction(Int(i128(a.numerator) * denominator / a.denominator), denominator)
  expect b.is_before(a) == (end_of_instant(timer_of(b, 1)) < timer_of(a, 0))
  expect timer_of(b, 0xffff_ffff) <= end_of_instant(timer_of(a, 2))
  expect timer_of(a, 0xffff_ffff) <= end_of_tick(u32(a.ceil()))
  expect a.ceil() == 0 or end_of_tick(u32(a.ceil() - 1)) < timer_of(a, 0)
}

expect TimerQueue.new(1).first() == unset

test "a timer never fires if its tip doesn't gain, or draws level after the last tick" {
  expect not will_fire(timer_for(each(Int.min_value(), -1, 0, 1, Int.max_value()), each(0, -1), 1))

  gain = each(1, 7, max_speed)
  expect will_fire(timer_for(max_tick * gain, gain, 1))
  for gap in [max_tick * gain + 1, (gain << 32) - 1, gain << 32, Int.max_value()] {
    expect not will_fire(timer_for(gap, gain, 1))
  }
}
