// What the programs in this folder share. It has no main, so it isn't run itself.
import frost { Crystal, Tracker }
import random

// Each load takes a few seconds at most. This leaves room for a slow machine, but not for a scan in
// each call, or other work that grows with the square of the count.
pub const time_limit = 60s

pub data Failed { what: Text }

pub fn check(holds: Bool, what: Str) {
  if not holds { fail Failed { what } }
}

// Prints a load's time, and fails if that's over the limit.
pub fn report(load: Str, tracker: Tracker, time: Duration) {
  Console.print("{load}: {tracker.overtakings.with_commas()} overtakings in {time.ms()} ms")
  check(time < time_limit, "{load} took {time}")
}

pub fn random_crystal(edit rng: random.Rng) -> Crystal {
  Crystal { reach: rng.below(1_000_000_000), speed: rng.below(1_000_000) }
}

pub fn random_crystals(count: Size, edit rng: random.Rng) -> List<Crystal> {
  List.filled_by(count, _ => random_crystal(edit rng))
}
