// Skips a million crystals from one change of leader to the next, checks the answers, and compares
// the time with that of moving the clock to the same ticks.
import frost { Crystal, Instant, LeadChange, Tracker, max_tick }
import random
import ./loads { check, random_crystals, time_limit }

const count = 1_000_000

// Skipping may take at most this many times as long as advance does.
const most_ratio = 3

// Skips to the last tick, and returns each tick that the clock stopped on.
fn stops_of(edit tracker: Tracker, on_change: fn(LeadChange)) -> List<frost.Tick> {
  var stops = List<frost.Tick>()
  while tracker.skip(max_tick, on_change) { stops.push(tracker.now) }
  stops + [tracker.now]
}

// The two take turns, and the best try of each counts, since other programs can only slow one down.
fn compare(load: Str, crystals: [Crystal]) {
  var time = 1h, usual = 1h, stops = List<frost.Tick>()
  for _ in 0..3 {
    var skipped = Tracker.new(crystals), advanced = Tracker.new(crystals)
    var start = Clock.monotonic()
    stops = stops_of(edit skipped, _ => {})
    time = min(time, Clock.monotonic() - start)

    start = Clock.monotonic()
    for stop in stops { advanced.advance(stop) }
    usual = min(usual, Clock.monotonic() - start)
    check(skipped.overtakings == advanced.overtakings, "{load}: the count of overtakings")
    check(skipped.leader() == advanced.leader(), "{load}: the last leader")
  }

  Console.print(
    "{load}: {stops.size.with_commas()} skips in {time.ms()} ms, against {usual.ms()} ms"
  )
  check(time < time_limit and time <= usual * most_ratio, "{load} took {time}")
}

// Crystal k + 1 takes the lead on tick 2k + 1.
fn relay() {
  crystals = List.filled_by(count, i => Crystal { reach: count * count - i * i, speed: i })
  var tracker = Tracker.new(crystals), heard = List<LeadChange>()
  stops = stops_of(edit tracker, change => heard.push(change))
  check(stops == List.filled_by(count - 1, k => 2 * k + 1) + [max_tick], "the relay's stops")
  expected = List.filled_by(count - 1, k => {
    LeadChange { at: Instant.of_tick(2 * k + 1), previous: k, leader: k + 1 }
  })

  check(heard == expected, "the relay's changes")
  compare("every crystal leads in turn", crystals)
}

// Nearly every overtaking is far back in the field.
fn scattered() {
  var rng = random.new(1)
  crystals = random_crystals(count, edit rng)
  var skipped = Tracker.new(crystals), heard = List<LeadChange>()
  stops = stops_of(edit skipped, change => heard.push(change))

  var followed = Tracker.new(crystals), expected = List<LeadChange>()
  followed.follow(max_tick, change => expected.push(change))
  check(heard == expected, "the random crystals' changes")

  var ticks = expected.map(change => change.at.ceil())
  ticks.dedup()
  check(stops == ticks + [max_tick], "the random crystals' stops")
  compare("random crystals", crystals)
}

fn main() {
  relay()
  scattered()
}
