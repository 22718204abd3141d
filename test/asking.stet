// Asks for the next overtaking between changes of speed, checks the answers, and compares the time
// with that of a caller who moves the clock to the present tick before each question.
import frost { Crystal, Instant, LeadChange, Tracker }

const count = 1_000_000

// Asking may take at most this many times as long as it does after moving the clock.
const most_ratio = 2

data Failed { what: Text }

fn check(holds: Bool, what: Str) {
  if not holds { fail Failed { what } }
}

// A caller, with what they've been told and how long that took.
type Asker {
  tracker: Tracker,
  moves_first: Bool,
  answers: List<Instant?> = [],
  time: Duration = 0s,
}

fn Asker.ask(edit self, changes: [(Int, Int)]) {
  start = Clock.monotonic()
  for (crystal, speed) in changes {
    _ = @tracker.set_speed(crystal, speed)
    if @moves_first { @tracker.advance(@tracker.now) }
    @answers.push(@tracker.next_overtaking())
  }

  @time += Clock.monotonic() - start
}

// The two take short turns, so that a busy machine slows both. Returns the one who only asks.
fn compare(load: Str, crystals: [Crystal], changes: [(Int, Int)]) -> Asker {
  var asker = Asker { tracker: Tracker.new(crystals), moves_first: false }
  var mover = Asker { tracker: Tracker.new(crystals), moves_first: true }
  for turn in changes.chunks(1000) {
    asker.ask(turn)
    mover.ask(turn)
  }

  Console.print("{load}: {asker.time.ms()} ms, against {mover.time.ms()} ms")
  check(asker.answers == mover.answers, "{load}: the answers")
  check(asker.time <= mover.time * most_ratio, "{load} took {asker.time}")
  asker
}

fn changes_until(edit tracker: Tracker, to: Int) -> List<LeadChange> {
  var changes = List<LeadChange>()
  tracker.follow(to, change => changes.push(change))
  changes
}

fn each_one_faster() -> List<(Int, Int)> { List.filled_by(count, i => (i, i + 1)) }

fn meeting() {
  crystals = List.filled_by(count, i => Crystal { reach: 1000 * (count - i), speed: i })
  var asker = compare("all meet", crystals, each_one_faster())
  at = Instant.of_tick(1000)
  check(asker.answers == List.filled<Instant?>(count, at), "when they meet")
  heard = changes_until(edit asker.tracker, 1000)
  check(heard == [LeadChange { at, previous: 0, leader: 999_999 }], "the meeting's changes")
  check(asker.tracker.reach(999_999) == 1_000_001_000, "the leader's reach")
}

fn nearly_meeting() {
  crystals =
    List.filled_by(count, i => Crystal { reach: 1_000_000_000 * (count - i) + i % 3, speed: i })
  var asker = compare("all nearly meet", crystals, each_one_faster())
  at = Instant.of_tick(999_999_999)
  check(asker.answers == List.filled<Instant?>(count, at), "when they nearly meet")
  check(changes_until(edit asker.tracker, 1000).is_empty(), "the near meeting's changes")
}

fn main() {
  meeting()
  nearly_meeting()
}
