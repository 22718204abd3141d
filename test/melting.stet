// Runs two loads in which a million crystals form and melt, checks the answers, and prints the
// times.
import frost { Crystal, Handover, Instant, Tracker }
import random
import ./loads { check, random_crystal, report }

const room = 1_000_000
const frames = 3600
const ticks_per_frame = 16
const added_per_frame = 1250
const removed_per_frame = 1000
const frames_per_scan = 60

// A living crystal, and where its tip would have been at tick 0.
data Grower { number: Size, origin: Int, speed: Int }

// The caller's own record of the living crystals, from which it picks those that melt.
data Living { growers: List<Grower> = [], positions: List<Int> }

fn Living.add(edit self, grower: Grower) {
  @positions[grower.number] = @growers.size
  @growers.push(grower)
}

fn Living.remove(edit self, number: Size) {
  position = @positions[number]
  @positions[@growers[@growers.size - 1].number] = position
  _ = @growers.swap_remove(position)
}

fn Living.scan(self, now: Int) -> Size? {
  @growers.max_by(each => (each.origin + each.speed * now, each.speed, -each.number))?.number
}

// Who leads, going only by the changes that were reported.
data Heard { leader: Size? = none, out_of_turn: Int = 0 }

fn Heard.hear(edit self, previous: Size?, leader: Size?) {
  if previous != @leader or leader == @leader { @out_of_turn += 1 }
  @leader = leader
}

// A window starts bare. In each frame, crystals form, and then the leader and others melt. The time
// includes the caller's own record, but not the scans.
fn shot() {
  var rng = random.new(1), living = Living { positions: List.filled(room, 0) }, heard = Heard {}
  var start = Clock.monotonic(), time = 0s
  var tracker = Tracker.with_room(room, [])
  for frame in 1..=frames {
    tracker.follow(frame * ticks_per_frame, change => heard.hear(change.previous, change.leader))
    for _ in 0..added_per_frame {
      Crystal { reach, speed } = random_crystal(edit rng)
      added = tracker.add(Crystal { reach, speed })
      living.add(Grower { number: added.number, origin: reach - speed * tracker.now, speed })
      if added.change is some(change) { heard.hear(change.previous, change.leader) }
    }

    for turn in 0..removed_per_frame {
      number = if turn == 0 {
        tracker.leader() else panic("crystals have just formed")
      } else {
        living.growers[rng.below(living.growers.size)].number
      }

      if tracker.remove(number) is some(change) { heard.hear(change.previous, change.leader) }
      living.remove(number)
    }

    check(
      heard.leader == tracker.leader() and heard.out_of_turn == 0,
      "the changes that were heard",
    )
    if frame % frames_per_scan == 0 {
      time += Clock.monotonic() - start
      check(tracker.leader() == living.scan(tracker.now), "the leader in frame {frame}")
      start = Clock.monotonic()
    }
  }

  report("a shot that starts bare", tracker, time)
  check(tracker.alive_count() == frames * (added_per_frame - removed_per_frame), "the count alive")
}

// Each crystal takes the lead as it forms, and hands it back as it melts.
fn ladder() {
  start = Clock.monotonic()
  var tracker = Tracker.with_room(room, [])
  at = Instant.of_tick(0)
  for number in 0..room {
    added = tracker.add(Crystal { reach: number, speed: 0 })
    expected = Handover { at, previous: Size.of(number - 1), leader: number }
    check(added.number == number and added.change == expected, "an addition to the ladder")
  }

  for number in reverse 0..room {
    change = tracker.remove(tracker.leader() else panic("some are left"))
    expected = Handover { at, previous: number, leader: Size.of(number - 1) }
    check(change == expected, "a removal from the ladder")
  }

  report("each leads as it forms, and melts as it leads", tracker, Clock.monotonic() - start)
  check(tracker.overtakings == 0 and tracker.leader() is none, "the end of the ladder")
}

fn main() {
  shot()
  ladder()
}
