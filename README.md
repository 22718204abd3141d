# frost
A Stet package that follows the foremost of a million growing frost crystals. Each tip advances at its own steady speed until you change it. A kinetic tournament jumps from one overtaking to the next, so moving the clock costs only the overtakings on the way.

Add it to a program with `stet add DIR local/frost`, where DIR is this folder.

```stet
import local/frost { Crystal, Tracker }

fn main() {
  // Crystals are numbered from 0, in this order.
  var tracker = Tracker.new([Crystal { reach: 10, speed: 1 }, Crystal { reach: 3, speed: 3 }])

  // This prints "1 leads from tick 7/2".
  tracker.follow(5, change => Console.print("{change.leader} leads from tick {change.at}"))

  // If the lead is tied, a change of speed can change it at once. Here it isn't.
  if tracker.set_speed(1, 0) is some(change) { Console.print("{change.leader} leads now") }

  // This prints "0 leads, at 30".
  tracker.advance(20)
  Console.print("{tracker.leader()} leads, at {tracker.reach(tracker.leader())}")
}
```

demo/main.stet draws a few frames of an animation. Build it with `stet build demo/main.stet -o tmp/demo`, and run tmp/demo.

| Call | What it does |
|-|-|
| `Tracker.new(crystals)` | Starts at tick 0. It fails if there are no crystals, or more than 2^32 - 1. |
| `leader()` | Returns the crystal that reaches farthest now. A tie goes to the faster one, and then to the lower number. |
| `advance(to)` | Moves the clock to a tick. It fails, and changes nothing, if that's in the past. |
| `follow(to, on_change)` | Does the same, and passes each `LeadChange { at, previous, leader }` to `on_change`, in order. Overtakings at one instant make one change. |
| `set_speed(crystal, speed)` | Changes a speed from now on. It returns a `LeadChange` if that breaks a tie for the lead. |
| `next_overtaking()` | Returns when the next timer fires, in any match, or none. `advance(time.ceil())` jumps there. |
| `reach(crystal)`, `speed(crystal)`, `now`, `size`, `overtakings` | Read the current state. The last counts the timers that have fired. |

The clock stops only on whole ticks, but a change's time is an `Instant`: an exact fraction in lowest terms, with `numerator`, `denominator`, `is_before`, `ceil` and `to_float`.

You choose the units. A `Tick` is 0 to 4×10^9 (46 days of milliseconds), a `Speed` is 0 to 10^9 per tick, and a starting reach, a `Start`, is 0 to 10^18. A number outside its range, or a crystal that doesn't exist, is a panic, so check outside input first, as with `Speed.of(n)`.

## Speed and memory
A tracker takes 18.5 bytes a crystal and about 1 KB besides, all allocated by `new`. These loads have a million crystals, on one core of a shared Xeon. The first three are test/animations.stet's, and are timed from `new` through 3,600 frames. The last is from test/million.stet.

| Load | Overtakings | Time |
|-|-:|-:|
| Random crystals, with 7 million changes of speed | 1.8 million | 0.6 s |
| A level start and ten speeds, with 7 million changes | 1.2 million | 0.55 s |
| Every crystal leads in turn | 10.0 million | 0.9 s |
| All meet at one instant | 1.0 million | 0.1 s |

Changes of speed that can't change the leader are made in batches of up to 64. No answer depends on that, but `next_overtaking` has to work through those that are waiting, at about 0.1 µs each. So ask for it after a run of changes, and not after each one.

## How it works
| File | What it holds |
|-|-|
| heats.stet | The first five rounds, for 32 crystals at a time. A match is one word, with its winner and a rough timer. Timers that are too close to call are compared exactly. |
| bracket.stet | The later rounds, between the heats' winners. |
| timers.stet | The indexed priority queue, with a timer for each heat and each later match. A timer is one number that sorts as its exact time does. |
| tournament.stet | Firing the earliest timer, and making a batch of changes (batch.stet). preview.stet answers `next_overtaking` while a batch waits. |
| seating.stet | Which crystal sits where. |

## What's proved
- The rule that plays every match at the start (`tips.play`) picks the tip that's ahead under the tie rule, without overflow. The overtaking that it gives is later than the time that it was played at, and is exactly when the winner stops being ahead. If it gives none, the winner stays ahead to the last tick. The timers that are stored, and every replay of a match, use quicker forms of that rule, which are only tested.
- `Instant.is_before` is exact.
- `advance` and `follow` refuse a tick just when it's in the past, and then change nothing. Otherwise they leave the clock on that tick. `set_speed` doesn't move the clock.
- A tip that's given a new speed starts from where it was.
- `advance` and `set_speed` never allocate. `advance` is `follow` with a closure that does nothing.

## What's only tested
- The whole tournament: the leader is the one that a scan finds, each change is reported once, in order and at its exact time, and no stale timer is left. After every step of random and exhaustive small runs, the leader, its changes, every pending timer, `next_overtaking` and `overtakings` are compared with a plain version (plain.tests). Some runs have long batches of changes, and some have crossings that no float can tell apart.
- The priority queue, that its timers and the heats' sort as their exact times do, and that times are returned in lowest terms.
- The answers for a million crystals, and that test/million.stet's loads each take under a minute. The times and the memory were measured by hand.

The indexes and most of the arithmetic in the tournament and the queue, and the range of a tip after a change of speed, are checked at run time.
