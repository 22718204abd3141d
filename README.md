# frost
This Stet package tells you which of a million growing frost crystals reaches farthest, and exactly when the lead changes. It's for animating frost on a window, where each crystal grows at its own steady speed until you change it, and crystals form and melt as the clock runs. It jumps from one overtaking to the next, so moving the clock costs only the overtakings on the way.

## A first program
Time is counted in *ticks*, from 0. A crystal's *reach* is how far it has grown, and its *speed* is how much farther it grows in each tick. The *leader* is the crystal that reaches farthest. You choose the units.

Run these two commands in an empty folder, where DIR is the folder that holds this README:

```sh
stet new . tool empty
stet add DIR local/frost
```

Replace src/main.stet with this program. Crystal 0 starts ahead, but crystal 1 is faster. `follow` moves the clock to tick 5, and reports each change of leader on the way.

```stet
import local/frost { Crystal, Tracker }

fn main() {
  var tracker = Tracker.new([Crystal { reach: 10, speed: 1 }, Crystal { reach: 3, speed: 3 }])
  tracker.follow(5, change => Console.print("{change.leader} leads from tick {change.at}"))
}
```

Then run it with `stet run`. It prints the exact time at which the two draw level:

```text
1 leads from tick 7/2
```

## More examples
A tracker's *room* is the most crystals that can be alive in it at once. This program leaves room to spare, changes a speed, and has a crystal form and melt:

```stet
import local/frost { Crystal, Tracker }

fn main() {
  // There's room for 100 crystals. These are numbered from 0, in this order.
  crystals = [Crystal { reach: 10, speed: 1 }, Crystal { reach: 3, speed: 3 }]
  var tracker = Tracker.with_room(100, crystals)

  // This prints "1 leads from tick 7/2".
  tracker.follow(5, change => Console.print("{change.leader} leads from tick {change.at}"))

  // If the lead is tied, a change of speed can change it at once. Here it isn't.
  if tracker.set_speed(1, 0) is some(change) { Console.print("{change.leader} leads now") }

  // This prints "0 leads, at 30".
  tracker.advance(20)
  if tracker.leader() is some(leader) {
    Console.print("{leader} leads, at {tracker.reach(leader)}")
  }

  // A crystal forms, with this reach now. This prints "2 takes the lead".
  added = tracker.add(Crystal { reach: 40, speed: 2 })
  if added.change is not none { Console.print("{added.number} takes the lead") }

  // It melts. This prints "0 leads again". If it had been the last, change.leader would be none.
  if tracker.remove(added.number) is some(change) and change.leader is some(leader) {
    Console.print("{leader} leads again")
  }
}
```

To act whenever the lead changes, skip from one change to the next:

```stet
import local/frost { Crystal, LeadChange, Tracker }

fn announce(change: LeadChange) { Console.print("{change.leader} leads from tick {change.at}") }

fn main() {
  var tracker = Tracker.new([Crystal { reach: 10, speed: 1 }, Crystal { reach: 3, speed: 3 }])

  // This stops on ticks 4 and 5, and stills the leader each time. Then it goes on to tick 100.
  while tracker.skip(100, announce) {
    leader = tracker.leader() else panic("a crystal has just taken the lead")
    if tracker.set_speed(leader, 0) is some(change) { announce(change) }
  }
}
```

demo/main.stet draws a few frames of an animation. In this package's folder, build it with `stet build demo/main.stet -o tmp/demo`, and run tmp/demo.

## The calls
An *overtaking* is one crystal passing another. The tracker plays the crystals against each other in a knockout tournament, and each *match* has a *timer* for when its loser will overtake its winner. So it sees every change of leader, but only some of the overtakings that are back in the field.

| Call | What it does |
|-|-|
| `Tracker.with_room(room, crystals)` | Starts at tick 0, with room for 1 to 2^32 - 1 crystals, which never changes. `crystals` may be empty. It fails with `BadRoom.out_of_range` for any other room, and otherwise with `BadRoom.too_small` if the crystals don't fit. |
| `Tracker.new(crystals)` | Does what `with_room` does, with just enough room. It fails with `BadCount.no_crystals` if there are none, and with `BadCount.too_many_crystals` if there are more than 2^32 - 1. |
| `leader()` | Returns the living crystal that reaches farthest now, or none if none is alive. A tie goes to the faster one, and then to the lower number, whatever their ages. |
| `advance(to)` | Moves the clock to a tick, which may be any Int. It fails with `InThePast { now, asked }` if that's before now, and with `PastTheLastTick { asked }` if it's after `max_tick`, and then changes nothing. `follow` and `skip` fail in the same way, and tell of nothing. |
| `follow(to, on_change)` | Does what `advance` does, and passes each `LeadChange { at, previous, leader }` to `on_change`, in order. Overtakings at one instant make one change. `on_change` can't use the tracker or fail, so for that, collect the changes and handle them afterward. |
| `skip(limit, on_change)` | Does what `follow` does, but stops on the first whole tick at or after a change of leader, and returns true. If there's no change by `limit`, it stops there and returns false. The lead can change again before the whole tick, so `on_change` may hear several changes, and the last names the present leader. |
| `set_speed(crystal, speed)` | Changes a speed from now on. It returns a `LeadChange` if that breaks a tie for the lead. |
| `add(crystal)` | Adds a crystal that has this reach now. It returns `Added { number, change }`: the lowest number that wasn't in use, and a `Handover` if the crystal takes the lead. It fails with `NoRoom { size }` if the tracker is full, and then changes nothing. |
| `remove(number)` | Removes a living crystal, and frees its number at once. It returns a `Handover` if that was the leader. It fails with `NotAlive { number }` for any Int that isn't a living crystal's number, and then changes nothing. |
| `next_overtaking()` | Returns when the next timer fires, in any match, or none. `advance(time.ceil())` jumps there. It needs a tracker that it can change, such as a `var`, but changes nothing that you can read. |
| `reach(crystal)`, `speed(crystal)`, `is_alive(number)`, `alive_count()`, `now`, `size`, `overtakings` | Read the current state. `is_alive` takes any Int, and is false for one that's out of range. `size` is the room. `overtakings` counts the timers that have fired, which adding and removing never do. It stops at 2^63 - 1. |

A `Handover { at, previous, leader }` is like a `LeadChange`, but either crystal may be none, which means nobody. A change that `set_speed`, `add` or `remove` returns isn't reported again by `follow` or `skip`.

The clock stops only on whole ticks, but a change's time is an `Instant`: an exact fraction in lowest terms, with `numerator`, `denominator`, `is_before`, `ceil` and `to_float`. The float is for drawing, since two close times may get the same one.

A `Tick` is 0 to `max_tick`, which is 4×10^9 (46 days of milliseconds), a `Speed` is 0 to 10^9 per tick, and a new crystal's reach, a `Start`, is 0 to 10^18. If a room, a tick that you move to or a number that you remove is negative or too large, the call just fails. Any other number outside its range is a panic, and so is passing `reach`, `speed` or `set_speed` a crystal that isn't alive. So check outside input first, as with `Speed.of(n)` and `is_alive(n)`.

## What's proved
These hold for any crystals and any series of calls, and are about the code that runs. They assume that each reach and speed is in its range, that `reach`, `speed` and `set_speed` are given a living crystal, and that there's memory for the room. Otherwise the call panics. That `follow` and `skip` end, don't panic and don't allocate is proved with an `on_change` that does nothing.

- **The leader is the one that a scan of the living crystals finds:** the farthest, then the fastest, then the lowest number. It's nobody just when none is alive.
- **Crystals grow as they were told to.** Each starts with the reach and speed that you gave it, whichever crystal had its number before, and grows by its speed in each tick. `set_speed` changes that one speed, and no reach.
- **Crystals come and go only when you say.** `add` takes the lowest free number, `remove` frees just the one that you name, and `alive_count` counts the living. Neither call changes another crystal or `overtakings`. `add` fails just when the tracker is full, and `remove` just when the number isn't in use, and then they change nothing.
- **No timer is stale.** When a timer fires, its two crystals are drawing level, whatever has changed speed, formed or melted since it was set.
- **Times are exact.** Overtakings happen in their true order, however close they are. The times that you're given are in lowest terms, and their `is_before` and `ceil` are exact. `to_float` may round a time onto a whole tick, but never past one, so use `ceil` to pick a frame.
- **No leader is missed or made up.** `follow` and `skip` find each change of leader on their way, in order, with its exact time and both crystals. Passing those on to `on_change` is only tested. `set_speed`, `add` and `remove` return a change just when the leader changes, with the present tick and both leaders.
- **A skip stops on the first tick that has another leader,** and returns true. If there's no such tick by its limit, it stops on the limit, and returns false.
- **Time never runs backwards.** Only `advance`, `follow` and `skip` move the clock. They take any integer, and refuse it just when it's in the past or after the last tick. They say which, and then change nothing. Otherwise `advance` and `follow` leave the clock on that tick.
- **A time from `next_overtaking` is after now, and asking changes nothing that you can read:** not the clock, the leader, any crystal or `overtakings`. That it's the right time is only tested.
- **Every call of a tracker ends, and none panics.**
- **No call of a tracker allocates after the start.** How many bytes it takes at the start is only tested.

## What's only tested
These rules have tests, but no proof.

- `next_overtaking` gives the earliest timer (so the leader can't change before it), and none only if there's none.
- `overtakings` counts every timer, whether or not you've asked for the next one, and is the same after a skip as after `advance` to the same tick.
- `on_change` hears every change that `follow` or `skip` passes, once and in order, and nothing if the call fails.
- `to_float` keeps two times between the same ticks in order, though it may give both the same float.
- A tracker asks for at most 18.75 bytes for each place of room and 1 KB besides, for a room of up to a million.
- A failure's message says what was wrong, such as the tick that was refused, and a start that fails gives the right reason. No test reaches `too_many_crystals`.
- A copy of a tracker goes on by itself, whatever is done to the original.
- `reach`, `speed` and `set_speed` panic for a crystal that isn't alive.
- It's fast. The loads of test/million.stet, test/melting.stet and test/skipping.stet each take under a minute, and give the right answers. Skipping takes at most three times as long as `advance` to the same ticks. `next_overtaking` takes at most twice as long as it does if you move the clock to the present tick first (test/asking.stet), and changes of speed take at most three times as long for neighbors as for crystals that are far apart (test/changing_neighbors.stet). The times under "Speed and memory" were measured by hand.

The answers of `next_overtaking`, the count of `overtakings` and what `on_change` hears are compared with a plain version (plain.tests) after every step of random and exhaustive small runs, as are the leader and every pending timer. Some runs have crystals that form and melt, some have long or full batches of changes, and some have crossings that no float can tell apart.

## Speed and memory
A tracker takes 18.75 bytes for each place of room and about 1 KB besides, all allocated at the start. These loads have room for a million crystals, on one core of a shared Xeon. Those of test/animations.stet are timed from `new` through 3,600 frames.

| Load | Program | Overtakings | Time |
|-|-|-:|-:|
| Random crystals, with 7 million changes of speed | test/animations.stet | 1.8 million | 0.6 s |
| A level start and ten speeds, with 7 million changes | test/animations.stet | 1.2 million | 0.55 s |
| Every crystal leads in turn | test/animations.stet | 10.0 million | 0.9 s |
| All meet at one instant | test/million.stet | 1.0 million | 0.1 s |
| A bare start, and in each of 3,600 frames 1,250 crystals form, and the leader and 999 others melt | test/melting.stet | 1.2 million | 2.6 s |
| A million form and take the lead in turn, and then melt from the front | test/melting.stet | 0 | 0.85 s |

A skip costs what `advance` to the same tick does, however far off its limit is. In test/skipping.stet, a million crystals that lead in turn take a million skips and 0.4 s, and a million random ones take 8 skips and 0.1 s.

Changes of speed that can't change the leader are made in batches of up to 64. No answer depends on that. `next_overtaking` makes any that are waiting, so you can ask for it after each change. In test/asking.stet, a million changes and questions take 0.4 s, with crystals that all meet at one instant. `add` and `remove` make the waiting changes too, and then replay only the matches above one crystal.

### In a browser
**Choose Wasm.** As a script, a million crystals can take a minute, since JavaScript is slow at the 64-bit and 128-bit arithmetic that exact times need. This is the load in which every crystal leads in turn (`race` in test/animations.stet), on the same machine. Each time is the middle one of three runs, and node is version 22.

| Form | Built with | Time |
|-|-|-:|
| Native | `stet build` | 0.9 s |
| Wasm, in node | `stet build --target wasm32-wasip1` | 3.6 s |
| A script, in node | `stet build --js DIR` | 56 s |

Put the code that uses the tracker in a module of your own, and mark its functions `export`. Build that with `--lib wasm`, and not `--lib js`. A Stet page is a script unless you say otherwise, so name the module in its `site.Config { wasm: […] }` (`stet doc BROWSER.heavy`).

## Releasing a program that uses it
A program that says `must not panic` or `must only panic explicitly` can use every call. Stet then has it check each number that might be out of range, as with `Speed.of(n)` and `is_alive(n)`. A tick that it moves to, a room and a number that it removes need no check. The three examples in this README release under either line.

A program that imports the package proves part of this again when it's released. Its first release took about 35 s here. `stet publish` proves the claims for any importer, so a program that adds a published release, and ends its line in package.stet with `trusted`, takes them as proved. That took about 20 s.

## For maintainers
NOTES.md has the rules that must always hold.

### Where things are
| File or folder | What it's for |
|-|-|
| frost.stet | This is the one module that callers import. It has every call, with its claims. |
| tracker/ | These parts of frost.stet have the failures, the words that the calls' claims use, and the calls' helpers. |
| heats.stet | It plays the first five rounds, for 32 crystals at a time. A match is one word, with its winner and a rough timer (rough.stet). Timers that are too close to call are compared exactly. |
| bracket.stet | It plays the later rounds, between the heats' winners. |
| timers.stet | It's the indexed priority queue, with a timer for each heat and each later match. A timer is one number that sorts as its exact time does. |
| tournament.stet | It fires the earliest timer, and makes a batch of changes (batch.stet). |
| seating.stet | It says which number sits where. The seat of one that isn't in use holds a tip that's behind every crystal, and never moves. |
| roster.stet | It knows which numbers are in use, and the lowest that isn't. |
| tips.stet, instant.stet | They have the rule for one match, and exact times. |
| lemmas/ | They show why the code keeps every match right. The words that the claims use, such as `is_right`, start beside each type. `ProofOnly` values are never built. These files can't go in proofs/, which Stet keeps from a published package's importers. |
| tests/ | It has the tracker's tests, in a file for each rule. pair.tests runs a tracker beside the plain version in plain.tests, which must share no code with it. The tests of a smaller module are beside that module. |
| test/ | These scripts run a million crystals through built programs, and release a small importer. |
| slow/ | These scripts take too long for the gate. |

### Checking a change
The gate is `stet prove --thorough`, and then `stet test --thorough --scripts`. Commit whatever it changes in proofs/.

The gate doesn't show whether an importer can use the proofs, since an importer has to find them again under stricter rules. **So run both scripts in slow/, from the project's top, before you land any change to the package's code, claims, spec functions or lemmas, and after you upgrade Stet.** A change to only tests or documents doesn't need them.

- `sh slow/releasing_every_call.sh` releases and runs a program that forbids every panic and uses every call. It takes up to a minute. The gate's test/releasing_two_calls.sh covers only `with_room` and `leader`.
- `sh slow/publishing.sh` checks that publishing prints no error or warning, and proves the claims for any importer. It takes about two minutes, and sees only the files that git tracks.

### Spec twins
Some small functions are written twice. The twin of `tip` is the spec function `spec_tip`, which stands just below it and returns the same answer, and every twin is named and placed in that way.

- **Why they exist.** A `proved require` that calls ordinary code holds only if that code returns, and an importer's `must not panic` won't assume that it does. One index or sum in a getter is enough to have the importer's release refused. A spec function never runs, so it can't panic.
- **When to use the twin.** Use it in a `proved require`, and in every spec function and `spec` value that one reaches, at any depth. If the function that you need there has no twin, write one.
- **If a new twin breaks a proof,** make it `inline`, as several are. The prover then sees its body in place of the call.
- **When to use the function.** Code that runs has to. Other claims, invariants and lemmas may use either.
- **Keep them apart.** If a twin calls its function, or is replaced by it, `stet prove` can still pass here. Only the scripts that release an importer show the harm, so run slow/releasing_every_call.sh.
