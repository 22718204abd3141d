# Reviews

## 2027-01-07, of commit 1433a86
**No bug found.** Everything was tried from a program that imports the package.

### What I tried
- **Answers.** Some 9,000 random runs, of 6 million calls in all, agreed with a new model that uses exact fractions. That covered every change heard, each skip's stop, the leader, reaches, speeds, `overtakings` and `next_overtaking`. They had rooms of 1 to 2,100, twins, crystals that meet or nearly meet, many changes in one tick, the ends of each range, the last ticks, runs of 1 to 130 changes of speed, and crystals that form and melt.
- **Time.** I ran 9 shapes of a million crystals, in order and shuffled, through 8 uses each, such as slowing each new leader, or melting and replacing it. The slowest took 2.6 s, for 20 million overtakings. `follow`, `skip` and jumping by `next_overtaking` counted the same overtakings.
- **Memory.** Rooms of 100 million and 2^28 + 1 took 18.75 bytes a place, and gave the right answers. The largest room, 2^32 - 1, needs 80 GB, and wasn't tried.
- **Importing.** Both README examples print what they should, and a program made from the second releases. A listener that uses the tracker, or fails, doesn't compile. The tests that can run as JavaScript and as Wasm pass there too.

### For the owner to decide
Each of these is a known gap that could hurt a user. README.md or NOTES.md names all but the last.

1. **A skip can tell of several changes,** where the ticket has one. With (3, 0), (2, 3) and (0, 6), `skip(100, …)` stops on tick 1, and tells of 0 to 1 at 1/3, and then 1 to 2 at 2/3. A listener that slows "the new leader" for each change would slow 1, which no longer leads. This is the open question in NOTES.md.
2. **A tick that's out of range is a panic, and not a failure.** `skip(-1, …)` ends the program, though the ticket says that a limit in the past fails. So does a limit of 4,000,000,001, so "no limit" has to be written as `max_tick`.
3. **Using a melted crystal is a panic.** After `remove(1)`, `set_speed(1, 5)` ends the program, while a second `remove(1)` only fails.
4. **A crystal can grow farther than a new one may start.** (10^18, 1) reaches 10^18 + 1 on tick 1, and making a crystal with that reach, say to branch from its tip, is a panic.
5. **`to_float` can round a time back onto the tick before.** The change in the ticket's case 6 gives 3999999999, though its `ceil` is 4,000,000,000. An animator who picks the frame from the float would be one early.
6. **A room that's allowed but doesn't fit in memory ends the program.** With 1 GB to use, `with_room(200_000_000, [])` stopped with "out of memory", and not with a failure.
