# Notes

## Open questions
- **Which rings can be combined?** SPEC.md doesn't say. A plate can't be changed in the middle of a
  move, so only two rings of the same plate are combined. The back pin is taken to reach any ring,
  though on some heads it only reaches the outer one.
- **Should a head with no back pin get advice of its own?** SPEC.md takes it that two rings can be
  combined, so the ring worth making may only help beside an owned one, and the page then says "if
  you have a back pin". An option such as `--no-back-pin` could name the best single ring instead.
- **What does an angle ask for?** The shop cuts evenly spaced slots, so an angle is taken as the
  spacing between cuts, and not as one position in an uneven pattern.
- **Can the ratio be a fraction?** It's taken to be a whole number, as a single-start worm gives.
- **How much closer makes a ring worth making?** SPEC.md gives no tolerance, so any gain counts, even
  from one error that's under 0.1" to another, as for `10d0m2s` on the Brown & Sharpe plates. It
  could say instead that no ring is worth making below some error.

## Rules that must always hold
1. If my rings can do the job exactly, I'm never given an approximation. If one ring can, I'm never
   asked to use two.
2. The moves for a full set of divisions total exactly one turn of the work.
3. Errors never build up: every cut, however late, is as near its true place as its rings allow.
4. Every backward move is followed by the steps that take up the slack, before I cut.
5. I'm only told to use rings that I own, and two rings only if they're on the same plate.
6. When nothing is exact, no other choice of my rings has a smaller worst error.
7. A ring that I'm told to make does what's promised of it.

## Other rules
- Among equally close choices, one ring beats two. Then come the fewest backward moves, the fewest
  holes to count and the smallest rings. The holes are those on the checklist, with the slack's and
  without whole turns. The order in which rings are listed doesn't matter.
- Only the plate ever goes backward, and only when the move can't be made forward on those rings.
- The first cut is the datum. A later cut that's halfway between two stops goes to the later one.
- A full circle ends with a move back to cut 1, as a check on the counting. Cuts that come to exactly
  one turn, such as `12x30deg`, are a full circle too.
- Cuts may go on past one turn. Their angles are printed without the whole turns.
- If the rings are so coarse that two cuts meant for different places fall in the same one, on any
  turn, the checklist comes with a warning. Cuts that are meant to repeat, as in `24x12`, get none.
- The ring worth making is the smallest that's exact alone, or else the smallest that's exact beside
  an owned ring, or else the one that gets closest. Ties go to a ring that works alone, then to the
  smallest, then to the smallest partner. None is suggested if none gets closer.
- Angles and errors are those of the work, to a tenth of a second. An error never prints as zero.
  A spacing that rounds to nothing or to a whole turn is under 0.1" or over 359°59'59.9".
- The slack is rounded up to a whole hole.
- To keep the arithmetic exact, a ring or a ratio is at most 10,000, a job has 2 to 1,000,000 cuts,
  and an angle is over 0 and under 360 degrees, with at most 12 decimal places on its last part.
- If any argument is bad, no job is printed.
