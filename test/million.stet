// Runs a million crystals through three loads, checks the answers, and prints the times.
import frost { Crystal, Tracker }
import random
import ./loads { check, random_crystals, report }

const count = 1_000_000

fn shuffled_ranks() -> List<Int> {
  var ranks = List.filled_by(count, rank => rank), rng = random.new(1)
  rng.shuffle(edit ranks)
  ranks
}

// Random crystals, of which 30,000 and the leader change speed in each of 100 frames. Each frame is
// checked against a scan, which isn't timed.
fn gusts() {
  var rng = random.new(2)
  var crystals = random_crystals(count, edit rng)
  var tracker = Tracker.new(crystals), time = 0s
  for frame in 1..=100 {
    var changes = List.filled_by(30_000, _ => (rng.below(count), rng.below(1_000_000)))
    changes.push((tracker.leader() else panic("no crystal melts here"), 0))

    start = Clock.monotonic()
    for (number, speed) in changes { _ = tracker.set_speed(number, speed) }
    tracker.advance(frame * 100)
    time += Clock.monotonic() - start

    for (number, speed) in changes { crystals[number].speed = speed }
    for edit crystal in crystals { crystal.reach += crystal.speed * 100 }
    check(tracker.leader() == scan(crystals), "the leader in frame {frame}")
  }

  report("3,000,000 changes of speed", tracker, time)
}

fn scan(crystals: [Crystal]) -> Int {
  var best = 0
  for number, crystal in crystals {
    if (crystal.reach, crystal.speed) > (crystals[best].reach, crystals[best].speed) {
      best = number
    }
  }

  best
}

// The crystal of rank r takes the lead at (2r - 1) / 7, so every crystal leads in turn.
fn relay() {
  ranks = shuffled_ranks()
  var tracker = Tracker.new(ranks.map(r => Crystal { reach: count * count - r * r, speed: 7 * r }))
  var heard = 0, wrong = 0

  start = Clock.monotonic()
  tracker.follow(frost.max_tick, change => {
    heard += 1
    is_on_time = change.at.numerator * 7 == (2 * heard - 1) * Int(change.at.denominator)
    if not is_on_time or ranks[change.leader] != heard { wrong += 1 }
  })

  report("every crystal leads in turn", tracker, Clock.monotonic() - start)
  check(heard == count - 1 and wrong == 0, "{wrong} of the relay's {heard} changes")
}

// Every tip is at the same place at 5/7 of a tick.
fn pileup() {
  ranks = shuffled_ranks()
  var tracker = Tracker.new(ranks.map(r => Crystal { reach: 5 * (count - r), speed: 7 * r }))
  var heard = List<Text>()

  start = Clock.monotonic()
  tracker.follow(1, change => heard.push("{ranks[change.leader]} at {change.at}"))
  report("all meet at one instant", tracker, Clock.monotonic() - start)
  check(heard == ["{count - 1} at 5/7"], "the pileup's changes")
}

fn main() {
  gusts()
  relay()
  pileup()
}
