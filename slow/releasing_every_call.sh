#!/bin/sh
# Releases a program that forbids every panic and uses every call, on numbers that it's given, and
# runs it. It keeps every core busy for up to a minute. Run it from the project's top.
set -eu

package=$(pwd)
work=$(mktemp -d)
trap 'rm -rf "$work"' EXIT
stet new "$work/program" tool empty > /dev/null
cd "$work/program"
stet add "$package" local/frost

cat > src/main.stet <<'END'
must not panic

import local/frost { Crystal, Instant, LeadChange, Speed, Start, Tracker }

fn describe(time: Instant) -> Text {
  is_early = time.is_before(Instant.of_tick(5))
  "{time} ({time.to_float()}, by tick {time.ceil()}, early: {is_early})"
}

fn announce(change: LeadChange) { Console.print("{change.leader} from {describe(change.at)}") }

fn show(tracker: Tracker, number: Int) {
  if not tracker.is_alive(number) { return }
  Console.print("{number} is at {tracker.reach(number)}, speed {tracker.speed(number)}")
}

// The number is used as a tick, a crystal, a reach and a speed. A tick needs no check.
fn use_every_call(edit tracker: Tracker, number: Int) {
  tracker.skip(number, announce) catch problem { Console.print("{problem}") }
  tracker.follow(number, announce) catch problem { Console.print("{problem}") }
  tracker.advance(number) catch problem { Console.print("{problem}") }
  show(tracker, number)
  _ = tracker.remove(number) catch problem { Console.print("{problem}"); none }

  reach = Start.of(number) else return
  speed = Speed.of(number) else return
  leader = tracker.leader() else return
  if tracker.is_alive(leader) and tracker.set_speed(leader, speed) is some(change) {
    announce(change)
  }

  added = tracker.add(Crystal { reach, speed }) catch problem {
    Console.print("{problem}")
    return
  }

  show(tracker, added.number)
}

fn main() {
  crystals = [Crystal { reach: 10, speed: 1 }, Crystal { reach: 3, speed: 3 }]
  is_roomy = Env.args().size > 1
  var tracker = if is_roomy { Tracker.with_room(3, crystals) } else { Tracker.new(crystals) }
  for arg in Env.args() {
    use_every_call(edit tracker, arg.to_int() else continue)
    if tracker.next_overtaking() is some(time) { Console.print("next at {describe(time)}") }
  }

  Console.print("tick {tracker.now}: {tracker.alive_count()} of {tracker.size} alive")
  Console.print("overtakings: {tracker.overtakings}")
}
END

stet release src/main.stet -o program
./program -1 4 4000000001 > printed
diff - printed <<'END'
the clock is at tick 0, and can't go back to -1
the clock is at tick 0, and can't go back to -1
the clock is at tick 0, and can't go back to -1
no living crystal has the number -1
next at 7/2 (3.5, by tick 4, early: true)
1 from 7/2 (3.5, by tick 4, early: true)
no living crystal has the number 4
2 is at 4, speed 4
the clock can't go to 4000000001, which is past the last tick, 4000000000
the clock can't go to 4000000001, which is past the last tick, 4000000000
the clock can't go to 4000000001, which is past the last tick, 4000000000
no living crystal has the number 4000000001
tick 4: 3 of 3 alive
overtakings: 1
END
