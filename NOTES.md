# Notes

## Open questions about the spec
- May `overtakings` stop at 2^63 - 1? Moving the clock to a valid tick may neither panic nor fail, and nothing else limits the count, so it stops there. At ten million a second, that takes 29,000 years. An i128 would always be exact, but callers use it as an Int.

## What must always hold
1. The leader is the crystal that a scan of the living crystals would find: the farthest, then the fastest, then the lowest number, whatever their ages. It's nobody just when none is alive.
2. Crossing times are compared exactly, however close they are.
3. Time never runs backwards.
4. A change of speed never moves a tip, and no overtaking that it has called off or put off happens at its old time.
5. I hear of every change of leader once, in order and at its exact time, and never of one that didn't happen.
6. A tracker takes at most 19 bytes for each place of room, and 2 KB besides. Nothing is allocated after the start, however many crystals come and go.
7. A million crystals go through a few million overtakings, additions and removals in seconds. Neither adding nor removing scans all the crystals or all the room.
8. A melted crystal leaves no trace: it never leads again, none of its overtakings happens, and the next crystal to get its number inherits nothing from it.
9. No two living crystals share a number. A new one gets the lowest that's not in use.
10. Adding or removing a crystal leaves the others' numbers, reaches and speeds alone, and a call that fails changes nothing.
11. A skip never takes the clock past its limit. It stops short of the limit only for a change of leader, and then on the first whole tick at or after that change.
12. After a skip, the leader, every reach and speed, and the count of overtakings are just what moving the clock to that tick would have given.
13. A skip costs about what moving the clock to the same tick does, however far off its limit is.
14. No tick that I pass can end my program. Moving the clock fails just when the tick is before now or after the last one, and then nothing changes and I hear nothing.
15. Asking for the next overtaking changes no later answer, nor the count of overtakings, and allocates nothing. It takes at most twice as long as moving the clock to the present tick and then asking, whatever the crystals.

## Other rules
- Every timer that comes due fires, and is counted in `overtakings`, even if others are due at the same instant.
- A negative number is treated like any other that's out of range: it's refused as a room, it isn't alive, and removing it fails.
- If a room is both out of range and too small for its crystals, the failure says that it's out of range.
