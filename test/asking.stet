// Asks for the next overtaking between changes of speed, checks the answers, and compares the time
// with that of a caller who moves the clock to the present tick before each question.
import frost { Crystal, Instant, LeadChange, Tracker }
import random
import ./loads { check, random_crystal }

const count = 1_000_000

// Asking may take at most this many times as long as it does after moving the clock.
const most_ratio = 2

// A caller, with what they've been told, and how long each of their turns took.
type Asker {
  tracker: Tracker,
  moves_first: Bool,
  answers: List<Instant?> = [],
  turns: List<Duration> = [],
}

// Asks once after each run of changes.
fn Asker.ask(edit self, changes: [(Int, Int)], run: Size) {
  start = Clock.monotonic()
  for some_changes in changes.chunks(run) {
    for (crystal, speed) in some_changes { _ = @tracker.set_speed(crystal, speed) }
    if @moves_first { @tracker.advance(@tracker.now) }
    @answers.push(@tracker.next_overtaking())
  }

  @turns.push(Clock.monotonic() - start)
}

// The middle turn counts, since other programs can hold up a few.
fn Asker.usual_time(self) -> Duration { @turns.sorted()[@turns.size / 2] }

// The two take short turns, so that a busy machine slows both. Returns the one who only asks.
fn compare(load: Str, crystals: [Crystal], changes: [(Int, Int)], run: Size = 1) -> Asker {
  var asker = Asker { tracker: Tracker.new(crystals), moves_first: false }
  var mover = Asker { tracker: Tracker.new(crystals), moves_first: true }
  for turn in changes.chunks(1000) {
    asker.ask(turn, run)
    mover.ask(turn, run)
  }

  (time, usual) = (asker.usual_time(), mover.usual_time())
  Console.print("{load}: {time} for each 1,000 changes, against {usual}")
  check(asker.answers == mover.answers, "{load}: the answers")
  check(time <= usual * most_ratio, "{load} took {time}")
  asker
}

fn changes_until(edit tracker: Tracker, to: Int) -> List<LeadChange> {
  var changes = List<LeadChange>()
  tracker.follow(to, change => changes.push(change))
  changes
}

fn each_one_faster() -> List<(Int, Int)> { List.filled_by(count, i => (i, i + 1)) }

fn meeting() {
  crystals = List.filled_by(count, i => Crystal { reach: 1000 * (count - i), speed: i })
  var asker = compare("all meet", crystals, each_one_faster())
  at = Instant.of_tick(1000)
  check(asker.answers == List.filled<Instant?>(count, at), "when they meet")
  heard = changes_until(edit asker.tracker, 1000)
  check(heard == [LeadChange { at, previous: 0, leader: 999_999 }], "the meeting's changes")
  check(asker.tracker.reach(999_999) == 1_000_001_000, "the leader's reach")
}

fn nearly_meeting() {
  crystals =
    List.filled_by(count, i => Crystal { reach: 1_000_000_000 * (count - i) + i % 3, speed: i })
  var asker = compare("all nearly meet", crystals, each_one_faster())
  at = Instant.of_tick(999_999_999)
  check(asker.answers == List.filled<Instant?>(count, at), "when they nearly meet")
  check(changes_until(edit asker.tracker, 1000).is_empty(), "the near meeting's changes")
}

type Shape = scattered | level | meeting | nearly_meeting | relay

fn crystal_of(shape: Shape, rank: Int, edit rng: random.Rng) -> Crystal {
  match shape {
    :scattered => random_crystal(edit rng)
    :level => Crystal { reach: 0, speed: rng.below(10) }
    :meeting => Crystal { reach: 1000 * (count - rank), speed: rank }
    :nearly_meeting => Crystal { reach: 1_000_000_000 * (count - rank) + rng.below(3), speed: rank }
    :relay => Crystal { reach: count * count - rank * rank, speed: rank }
  }
}

// Every shape, in small and large trackers, with changes in order or anywhere, and in any runs.
fn drawn_loads() {
  var rng = random.new(1)
  for shape in Shape.all {
    for size in [20, 5000, count] {
      crystals = List.filled_by(size, rank => crystal_of(shape, rank, edit rng))
      for order in ["in order", "anywhere"] {
        changes = List.filled_by(30_000, i => {
          number = if order == "in order" { i % size } else { rng.below(size) }
          (number, crystals[number].speed + rng.below(2))
        })

        for run in [1, rng.between(2, 10), rng.between(11, 100)] {
          _ = compare("{size} {shape}, {run} at a time {order}", crystals, changes, run)
        }
      }
    }
  }
}

fn main() {
  drawn_loads()
  meeting()
  nearly_meeting()
}
