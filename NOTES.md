# Notes

## Open questions about the spec
- SPEC.md doesn't say whether a caller may act between whole units of time. Here the clock stops, and speeds change, only on whole ticks, since a change at an arbitrary fraction would need numbers that grow without limit. Overtakings still happen, and are reported, at their exact fractions of a tick.
- SPEC.md speaks only of growing crystals. Here a speed may be 0 but not negative, and no crystal is added or removed after the start.
- SPEC.md leaves open how callers hear of a new leader. Here `on_change` can't read the tracker, fail or stop the clock, so a caller can't react before the next whole tick. The alternative is a call that stops at each change.

## What must always hold
1. The leader is the crystal that a scan of every crystal would find: the farthest, then the fastest, then the lowest number.
2. Crossing times are compared exactly, however close they are.
3. Time never runs backwards.
4. A change of speed never moves a tip, and no overtaking that it has called off or put off happens at its old time.
5. I hear of every new leader once, in order and at its exact time, and never of one that didn't lead.
6. Memory is proportional to the number of crystals, and nothing is allocated after the start.
7. A million crystals go through a few million overtakings in seconds.

## Other rules
- Every timer that comes due fires, and is counted in `overtakings`, even if others are due at the same instant.
