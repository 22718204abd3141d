// Times three animations of a million crystals, as a caller would write them, and checks all that
// the caller hears and reads. To run just one, pass its name.
import frost { Crystal, LeadChange, Tracker }
import random
import ./loads { random_crystals }

const count = 1_000_000
const frames = 3600
const ticks_per_frame = 16
const changes_per_frame = 2000

// The digests are those of the package's first version, which had a plain tree and a heap.
table Animation | digest: u64 {
  scattered     | 0x5efb_e3dc_732e_eaf0
  level         | 0x0d1d_5ec9_2e05_f1ce
  race          | 0x4a55_4a46_f9a0_bd33
}

// What the caller has heard and read.
data Record { new_leaders: Int = 0, digest: u64 = 0 }

data WrongAnswers { animation: Animation, digest: u64 }

fn Record.add(edit self, number: Int) { @digest = (@digest ^ u64.wrap(number)) *% 0x100_0000_01b3 }

fn Record.hear(edit self, change: LeadChange) {
  @new_leaders += 1
  @add(change.at.numerator)
  @add(change.at.denominator)
  @add(change.previous)
  @add(change.leader)
}

fn crystals_of(animation: Animation, edit rng: random.Rng) -> List<Crystal> {
  match animation {
    :scattered => random_crystals(count, edit rng)
    :level => List.filled_by(count, _ => Crystal { reach: 0, speed: rng.below(10) })
    :race => {
      var crystals =
        List.filled_by(count, r => Crystal { reach: count * count - r * r, speed: 35 * r })
      rng.shuffle(edit crystals)
      crystals
    }
  }
}

fn leader_of(tracker: Tracker) -> Size { tracker.leader() else panic("no crystal melts here") }

// Gives some crystals a new speed below a limit, and slows the leader to half.
fn gust(edit tracker: Tracker, limit: Int, edit rng: random.Rng, edit record: Record) {
  for _ in 0..changes_per_frame {
    if tracker.set_speed(rng.below(count), rng.below(limit)) is some(change) { record.hear(change) }
  }

  leader = leader_of(tracker)
  if tracker.set_speed(leader, tracker.speed(leader) / 2) is some(change) { record.hear(change) }
}

fn run(animation: Animation) {
  var rng = random.new(1), record = Record {}
  crystals = crystals_of(animation, edit rng)

  start = Clock.monotonic()
  var tracker = Tracker.new(crystals)
  for frame in 1..=frames {
    match animation {
      :scattered => gust(edit tracker, 1_000_000, edit rng, edit record)
      :level => gust(edit tracker, 10, edit rng, edit record)
      :race => {}
    }

    tracker.follow(frame * ticks_per_frame, change => record.hear(change))
    record.add(tracker.reach(leader_of(tracker)))
  }

  time = Clock.monotonic() - start
  counts = "{record.new_leaders} new leaders and {tracker.overtakings} overtakings"
  Console.print("{animation.name}: {counts} in {time.ms()} ms")
  if record.digest != animation.digest { fail WrongAnswers { animation, digest: record.digest } }
}

fn main() {
  names = Env.args()
  for animation in Animation.all {
    if names.is_empty() or names.any(name => name == animation.name) { run(animation) }
  }
}
