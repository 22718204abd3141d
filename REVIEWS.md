# Reviews

## 2027-01-07, of commit 1433a86
**No bug found.** Everything was tried from a program that imports the package.

### What I tried
- **Answers.** Some 9,000 random runs, of 6 million calls in all, agreed with a new model that uses exact fractions. That covered every change heard, each skip's stop, the leader, reaches, speeds, `overtakings` and `next_overtaking`. They had rooms of 1 to 2,100, twins, crystals that meet or nearly meet, many changes in one tick, the ends of each range, the last ticks, runs of 1 to 130 changes of speed, and crystals that form and melt.
- **Time.** I ran 9 shapes of a million crystals, in order and shuffled, through 8 uses each, such as slowing each new leader, or melting and replacing it. The slowest took 2.6 s, for 20 million overtakings. `follow`, `skip` and jumping by `next_overtaking` counted the same overtakings.
- **Memory.** Rooms of 100 million and 2^28 + 1 took 18.75 bytes a place, and gave the right answers. The largest room, 2^32 - 1, needs 80 GB, and wasn't tried.
- **Importing.** Both README examples print what they should, and a program made from the second releases. A listener that uses the tracker, or fails, doesn't compile. The tests that can run as JavaScript and as Wasm pass there too.

### For the owner to decide
Each of these is a known gap that could hurt a user. README.md or NOTES.md names all but the last.

1. **A skip can tell of several changes,** where the ticket has one. With (3, 0), (2, 3) and (0, 6), `skip(100, …)` stops on tick 1, and tells of 0 to 1 at 1/3, and then 1 to 2 at 2/3. A listener that slows "the new leader" for each change would slow 1, which no longer leads. This is the open question in NOTES.md.
2. **A tick that's out of range is a panic, and not a failure.** `skip(-1, …)` ends the program, though the ticket says that a limit in the past fails. So does a limit of 4,000,000,001, so "no limit" has to be written as `max_tick`.
3. **Using a melted crystal is a panic.** After `remove(1)`, `set_speed(1, 5)` ends the program, while a second `remove(1)` only fails.
4. **A crystal can grow farther than a new one may start.** (10^18, 1) reaches 10^18 + 1 on tick 1, and making a crystal with that reach, say to branch from its tip, is a panic.
5. **`to_float` can round a time back onto the tick before.** The change in the ticket's case 6 gives 3999999999, though its `ceil` is 4,000,000,000. An animator who picks the frame from the float would be one early.
6. **A room that's allowed but doesn't fit in memory ends the program.** With 1 GB to use, `with_room(200_000_000, [])` stopped with "out of memory", and not with a failure.

## 2027-01-07, a second review, of commit d076157
**No bug found.** This one looked where the first didn't: at the answers in large rooms, at other builds, and at other ways to use the package.

### What I tried
- **Answers in large rooms.** 60 random runs, in rooms of 4,095 to 1,048,577, agreed with a new exact model on every change heard, each skip's stop, the leader, reaches, speeds, new numbers, `overtakings` and `next_overtaking`. They had twins, crystals that nearly meet, the ends of each range, up to 100,000 changes, additions or removals in a row, and going back to a saved copy of the tracker.
- **Other builds.** All 60 gave the same answers in a plain build, and with `--dev`, `--min` and `--no-avx512`. So did six in a release, and nine as JavaScript and as Wasm. Node's WASI needs `--no-turbo-fast-api-calls` to read a large file, with or without this package. An ARM program builds, but there was nothing to run it on.
- **Other uses.** A tracker works as a `const`, in a `Frozen`, and copied into several tasks. A listener can drive a second tracker, and one that sleeps past a deadline still hears every change. A caller can't set `now`, or build an `Instant` from its parts.
- **Memory.** It didn't grow in 20 million rounds of adding, changing a speed and skipping, with the leader removed once the room was full. With thousands of trackers, each in a room of 1 to 16,385, the whole process kept within rule 6 of NOTES.md, but for 90 bytes a tracker in a room of 1,025.
- **Time.** On five shapes of a million crystals, I stopped and restarted the leader 3 million times, made a million twins of it, and reversed every speed five times. Each took 2 s at most. The one slow use is 1 below.
- **Shipping.** `stet release` and `stet publish` pass for the package, and `stet prove deps` does in an importer. An importer that uses every call but `new` releases under `must only panic explicitly`, and one can prove claims of its own from those of `leader` and `skip`.

### For the owner to decide
The first review's six gaps still stand. These are new.

1. **Asking for `next_overtaking` after each change of speed is far slower than README.md says, if many crystals meet at once.** README.md advises against that use, but puts its cost at about 0.1 µs for each waiting change. Start with a million crystals, where number i is (1,000 × (1,000,000 - i), i), so that all meet on tick 1,000. Raise each one's speed by 1 in turn, and ask after each. That took 25 s, or 0.8 µs for each waiting change, against 3 s for random crystals. Crystals that nearly meet took up to 50 s, so a few million changes would take minutes. Calling `advance(tracker.now)` before each question gave the same answers in 0.6 s, and README.md doesn't mention that.
2. **A program that says `must not panic` can't be released with this package.** README.md says that no call panics, and mentions only `must only panic explicitly`. A `main` that just calls `Tracker.with_room(9, …)` with two crystals, and then `leader()`, is refused with "`with_room` may panic" and "`leader` may panic", even with `--thorough`.
3. **As JavaScript, a million crystals can take a minute.** Two runs that took 1.1 s and 1.7 s natively took 27 s and 62 s with `--js`, and about 3 s and 5 s as Wasm. README.md gives only native times, so an animator who wants it in a browser isn't told to choose Wasm.
4. **Publishing passes, but prints six `malformed-claim` errors,** the first at bracket.stet:284, for claims that use the proofs folder. It says that importers will therefore have to prove the claims that they rely on. README.md names that wait, and an importer's first release took 59 s here.
