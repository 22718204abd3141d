// Five crystals grow across a window. After each frame, the leader runs into dry glass and slows to
// half its speed, so the lead keeps changing.
import frost { Crystal, LeadChange, Tracker }

const ticks_per_frame = 10
const units_per_column = 8

fn announce(change: LeadChange) {
  Console.print("crystal {change.leader} passes crystal {change.previous} at tick {change.at}")
}

fn draw(tracker: Tracker) {
  Console.print("tick {tracker.now}")
  for crystal in 0..tracker.size {
    stem = ">".repeat(tracker.reach(crystal) / units_per_column)
    Console.print("  {crystal} |{stem}{if crystal == tracker.leader() { "*" } else { "" }}")
  }
}

fn main() {
  var tracker = Tracker.new([
    Crystal { reach: 120, speed: 2 },
    Crystal { reach: 90, speed: 6 },
    Crystal { reach: 50, speed: 9 },
    Crystal { reach: 0, speed: 11 },
    Crystal { reach: 70, speed: 7 },
  ])

  draw(tracker)
  for frame in 1..=4 {
    tracker.follow(frame * ticks_per_frame, announce)
    draw(tracker)

    // If the leader is level with another crystal, slowing it changes the lead at once.
    leader = tracker.leader() else panic("no crystal melts here")
    if tracker.set_speed(leader, tracker.speed(leader) / 2) is some(change) { announce(change) }
  }
}
