# Notes

## Open questions
- **Which rings can be combined?** SPEC.md doesn't say. A plate can't be changed in the middle of a
  move, so only two rings of the same plate are combined. The back pin is taken to reach any ring,
  though on some heads it only reaches the outer one.
- **What does an angle ask for?** The shop cuts evenly spaced slots, so an angle is taken as the
  spacing between cuts, and not as one position in an uneven pattern.
- **Can the ratio be a fraction?** It's taken to be a whole number, as a single-start worm gives.

## Rules that must always hold
1. If my rings can do the job exactly, I'm never given an approximation. If one ring can, I'm never
   asked to use two.
2. The moves for a full set of divisions total exactly one turn of the work.
3. Errors never build up: every cut, however late, is as near its true place as its rings allow.
4. Every backward move is followed by the steps that take up the slack, before I cut.
5. I'm only told to use rings that I own, and two rings only if they're on the same plate.
6. When nothing is exact, no other choice of my rings has a smaller worst error.
7. A ring that I'm told to make does what's promised of it.
