import random
import ./instant { max_speed }

// Every time here is a whole number of twelfths, so the model needs no fractions.
fn twelfths(time: Instant) -> Int { time.numerator * 12 / Int(time.denominator) }

fn expect_same_earliest(queue: TimerQueue, model: Map<u32, Int>) {
  expect queue.earliest().map(timer => twelfths(timer.time())) == model.values().min()
  if queue.earliest() is some(timer) { expect model.get(timer.key) == twelfths(timer.time()) }
}

test "the queue agrees with a Map that's searched for its earliest time" (seed: u32) {
  var rng = random.new(seed)
  key_count = rng.between(1, 100)
  var queue = TimerQueue.new(key_count), model = Map<u32, Int>()
  for _ in 0..300 {
    key = u32(rng.below(key_count))
    if rng.chance(0.3) {
      queue.cancel(key)
      _ = model.swap_remove(key)
    } else {
      time = instant.fraction(rng.below(50), u32(rng.between(1, 4)))
      queue.set(key, time)
      model[key] = twelfths(time)
    }

    expect_same_earliest(queue, model)
  }

  while queue.earliest() is some(timer) {
    queue.cancel(timer.key)
    _ = model.swap_remove(timer.key)
    expect_same_earliest(queue, model)
  }
}

test "a full queue of timers on the last tick isn't confused with its filler" {
  key_count = each(1..=22)
  var queue = TimerQueue.new(key_count), fired = List<Int>()
  for key in 0..key_count { queue.set(u32(key), Instant.of_tick(max_tick)) }
  while queue.earliest() is some(timer) {
    fired.push(timer.key)
    queue.cancel(timer.key)
  }

  expect fired.sorted() == List.filled_by(key_count, key => key)
}

test "timers that no float can tell apart fire in order" {
  late = max_tick - 1
  var queue = TimerQueue.new(2)
  queue.set(0, instant.fraction(late * (max_speed - 1) + 1, max_speed - 1))
  queue.set(1, instant.fraction(late * max_speed + 1, max_speed))
  expect queue.earliest()?.key == 1
}

expect TimerQueue.new(0).earliest() is none
