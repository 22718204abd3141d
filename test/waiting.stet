// Checks that next_overtaking takes about as long for each waiting change, whichever crystals the
// changes are to. Loads are compared with each other, so the machine's speed doesn't matter.
import frost { Crystal, Tracker }
import random

const count = 1_000_000

// One more would fill the batch, and then none would be waiting.
const waiting = 63

// No load may take more than this many times as long as changes to crystals that are far apart.
const most_ratio = 3

data TooSlow { load: Text }

// The last crystal is far ahead, so that a change to any other can wait.
fn tracker_of(size: Size, edit rng: random.Rng) -> Tracker {
  crystals = List.filled_by(size - 1, _ => {
    Crystal { reach: rng.below(1_000_000_000), speed: rng.below(1_000_000) }
  })

  Tracker.new(crystals + [Crystal { reach: frost.max_start, speed: 0 }])
}

// Leaves just these crystals' changes waiting.
fn change_speeds(edit tracker: Tracker, crystals: [Int], edit rng: random.Rng) {
  tracker.advance(tracker.now)
  for crystal in crystals { _ = tracker.set_speed(crystal, rng.below(1_000_000)) }
}

fn time_20_calls(tracker: Tracker) -> Duration {
  start = Clock.monotonic()
  for _ in 0..20 {
    if tracker.next_overtaking() is none { panic("random crystals always cross") }
  }

  Clock.monotonic() - start
}

// The two take turns, and the best try of each counts, since other programs can only slow one down.
fn compare(load: Str, tracker: Tracker, apart: Tracker) {
  var time = 1h, usual = 1h
  for _ in 0..100 {
    time = min(time, time_20_calls(tracker))
    usual = min(usual, time_20_calls(apart))
  }

  Console.print("{load}: {time}, against {usual}")
  if time > usual * most_ratio { fail TooSlow { load } }
}

fn main() {
  var rng = random.new(1), apart = tracker_of(count, edit rng)
  change_speeds(edit apart, List.filled_by(waiting, _ => rng.below(count - 1)), edit rng)

  for size in [20, 100, 5000, count] {
    var tracker = tracker_of(size, edit rng)

    // The changes are drawn from ever wider runs of neighbors, starting with one crystal alone.
    var width = 1
    while width < size {
      first = rng.below(size - width)
      change_speeds(edit tracker, List.filled_by(waiting, _ => first + rng.below(width)), edit rng)
      compare("{width} neighbors of {size}", tracker, apart)
      width *= 4
    }

    change_speeds(edit tracker, List.filled_by(waiting, number => number % (size - 1)), edit rng)
    compare("{size} crystals in order", tracker, apart)
  }
}
