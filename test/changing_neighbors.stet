// Checks that a batch of changes of speed takes about as long for neighbors, which share matches,
// as for crystals that are far apart. Loads are compared with each other, so the machine's speed
// doesn't matter. It calls next_overtaking to have each batch made, and asking.stet times that
// call.
import frost { Crystal, Tracker }
import random
import ./loads { check, random_crystals }

const count = 1_000_000

// One more would fill the batch, and then none would be waiting.
const waiting = 63

// No load may take more than this many times as long as changes to crystals that are far apart.
const most_ratio = 3

// The last crystal is far ahead, so that a change to any other can wait.
fn tracker_of(size: Size, edit rng: random.Rng) -> Tracker {
  crystals = random_crystals(size - 1, edit rng)
  Tracker.new(crystals + [Crystal { reach: frost.max_start, speed: 0 }])
}

// A tracker, and the crystals whose speeds are changed.
type Load { tracker: Tracker, crystals: List<Int> }

// A question leaves nothing waiting, so each has its own run of changes, which is timed with it.
fn Load.time_20_batches(edit self, edit rng: random.Rng) -> Duration {
  start = Clock.monotonic()
  for _ in 0..20 {
    for crystal in @crystals { _ = @tracker.set_speed(crystal, rng.below(1_000_000)) }
    if @tracker.next_overtaking() is none { panic("random crystals always cross") }
  }

  Clock.monotonic() - start
}

// The two take turns, and the best try of each counts, since other programs can only slow one down.
fn compare(name: Str, edit load: Load, edit apart: Load, edit rng: random.Rng) {
  var time = 1h, usual = 1h
  for _ in 0..100 {
    time = min(time, load.time_20_batches(edit rng))
    usual = min(usual, apart.time_20_batches(edit rng))
  }

  Console.print("{name}: {time}, against {usual}")
  check(time <= usual * most_ratio, "{name} took {time}")
}

fn main() {
  var rng = random.new(1)
  var apart = Load {
    tracker: tracker_of(count, edit rng),
    crystals: List.filled_by(waiting, _ => rng.below(count - 1)),
  }

  for size in [20, 100, 5000, count] {
    var load = Load { tracker: tracker_of(size, edit rng), crystals: [] }

    // The changes are drawn from ever wider runs of neighbors, starting with one crystal alone.
    var width = 1
    while width < size {
      first = rng.below(size - width)
      load.crystals = List.filled_by(waiting, _ => first + rng.below(width))
      compare("{width} neighbors of {size}", edit load, edit apart, edit rng)
      width *= 4
    }

    load.crystals = List.filled_by(waiting, number => number % (size - 1))
    compare("{size} crystals in order", edit load, edit apart, edit rng)
  }
}
