# Notes

## What must always hold
1. **The leader** is the crystal that a scan of the living crystals would find: the farthest, then the fastest, then the lowest number, whatever their ages. It's nobody just when none is alive.
2. **Crossing times** are compared exactly, however close they are.
3. **The clock** never runs backwards, and no tick that I pass can end my program. Moving it fails just when the tick is before now or after the last one.
4. **An overtaking that's called off** or put off, by a change of speed or by a crystal melting, never happens at its old time.
5. **I hear of every change of leader** once, in order and at its exact time, and never of one that didn't happen.
6. **A call changes only what it's for.** A change of speed never moves a tip. Adding or removing a crystal leaves the others' numbers, reaches and speeds alone. Asking for the next overtaking changes no later answer, nor the count of overtakings. A call that fails changes nothing, and I hear nothing from it.
7. **Numbers** are never shared by two living crystals. A new crystal gets the lowest that's not in use, and inherits nothing from the last one that had it. A melted crystal never leads again.
8. **A skip** never takes the clock past its limit. It stops short only for a change of leader, and then on the first whole tick at or after that change. The leader, every reach and speed, and the count of overtakings are then just what moving the clock to that tick would have given.
9. **Memory.** A tracker takes at most 19 bytes for each place of room, and 2 KB besides. Nothing is allocated after the start, however many crystals come and go.
10. **Speed.** A million crystals go through a few million overtakings, additions and removals in seconds. Neither adding nor removing scans all the crystals or all the room. A skip costs about what moving the clock to the same tick does, however far off its limit is. Asking for the next overtaking takes at most twice as long as moving the clock to the present tick and then asking, whatever the crystals.

## Other rules
- Every timer that comes due fires, and is counted in `overtakings`, even if others are due at the same instant.
