// Short ways to make crystals and trackers, and to write down what a caller is told.
import random
import ../frost {
  Crystal, Handover, Instant, LeadChange, Speed, Start, Tick, Tracker, max_speed, max_start,
  max_tick,
}
import ../plain { Change, Fraction }

pub fn crystals_of(pairs: [(Start, Speed)]) -> List<Crystal> {
  pairs.map(((reach, speed)) => Crystal { reach, speed })
}

pub fn tracker_of(crystals: [(Start, Speed)]) -> Tracker { Tracker.new(crystals_of(crystals)) }

// The bounds of a random window. Small ones are full of ties and simultaneous overtakings.
pub table Scale | reach: Start | speed: Speed | step: Tick {
  tiny          | 6            | 3            | 1
  small         | 300          | 12           | 3
  large         | 10_000_000   | 100_000      | 20
  largest       | max_start    | max_speed    | max_tick / 40
}

pub fn random_crystal(edit rng: random.Rng, scale: Scale) -> Crystal {
  Crystal { reach: rng.between(0, scale.reach), speed: rng.between(0, scale.speed) }
}

// A time's two parts, just as the caller got them. So one that isn't in lowest terms won't equal
// the plain version's.
pub fn parts_of(time: Instant) -> Fraction { (time.numerator, Int(time.denominator)) }

pub fn plain_change(change: LeadChange) -> Change {
  Change { at: parts_of(change.at), previous: change.previous, leader: change.leader }
}

pub fn plain_handover(change: Handover) -> Change {
  Change { at: parts_of(change.at), previous: change.previous, leader: change.leader }
}

pub fn handover(tick: Tick, previous: Size?, leader: Size?) -> Handover {
  Handover { at: Instant.of_tick(tick), previous, leader }
}

pub fn changes_until(edit tracker: Tracker, to: Tick) -> List<Change> {
  var changes = List<Change>()
  tracker.follow(to, change => changes.push(plain_change(change)))
  changes
}

pub fn changes_of_skip(edit tracker: Tracker, limit: Tick) -> List<Change> {
  var changes = List<Change>()
  has_changed = tracker.skip(limit, change => changes.push(plain_change(change)))
  expect has_changed == not changes.is_empty()
  changes
}
