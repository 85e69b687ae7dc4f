# Notes

## Open questions
- A two-ring job leaves the back pin seated, and a geared page doesn't say to pull it. With
  `-r 21,23 --gears 24,24 161 41`, the gears for the second job would then drive a plate that's held
  still. Should a geared page begin with "Pull the back pin."? It doesn't, since the owner's example
  pages have no such step.

## Rules that must always hold
1. If my head can do the job exactly with my rings and gears, I'm never given an approximation. If
   one ring can, alone or with an allowed train, I'm never asked to use two. If it can alone, I'm
   never asked to fit gears.
2. The moves for a full set of divisions total exactly one turn of the work.
3. Errors never build up: every cut, however late, is as near its true place as its rings allow.
4. Every backward move is followed by the steps that take up the slack, before I cut.
5. I'm only told to use rings that I own, and two rings only if they're on the same plate.
6. When nothing is exact, no other choice of my rings that my head can use has a smaller worst
   error. With `--no-back-pin`, those choices are the single rings of every plate.
7. A ring that I'm told to make does what's promised of it.
8. With `--no-back-pin`, nothing that I'm told to do or to make needs a back pin, and no other new
   ring alone is closer than the one suggested.
9. A ring that I'm told to make is exact, or has a worst error that prints smaller than the one I
   have.
10. Following a geared page puts every cut in its true place, with no backward move.
11. I'm only told to fit gears that I own, each once.
12. Once I list the gear worth getting, the job is exact.
13. `--short` doesn't change the rings, the gears, the advice or the preparation.
14. Without `--short`, every cut and every move is printed.
15. When I list gears, every page tells me either to fit them or to take them off, before I crank.
16. If a ring that I can drill would make the job exact, with or without my gears, the ring worth
    making is exact once I list it.

## Other rules
- A back pin reaches any ring.
- An angle is the spacing between cuts.
- The ratio is a whole number.
- With `--no-back-pin`, the plate stays locked unless gears turn it, so a job that's only exact on
  two rings is approximate. No line of the page speaks of a back pin.
- `--gears` lists up to 30 gears in all, of 1 to 1000 teeth. As with `-r`, spaces around a number are
  ignored. If there are too many, the message names the list that went over.
- A train is two or four gears, and turns the plate g times for each turn of the work. It's allowed
  if g is at most half the ratio, whichever way the plate turns. It goes with one ring, from any
  plate, and is only used if that's exact. Any gears are taken to fit and mesh.
- Among exact trains, two gears beat four. Then come the smallest g, with the crank before against
  it, the smallest ring, and the smallest gears in the order printed. The order in which gears are
  listed doesn't matter.
- If gears are listed and the job is approximate, the gear worth getting is the smallest of 20 to 127
  teeth that makes an exact train with my gears and a ring that I own. It may be a size that I have.
- Among equally close choices, one ring beats two. Then come the fewest backward moves, the fewest
  holes to count and the smallest rings. The holes are those on the checklist, with the slack's and
  without whole turns. The order in which rings are listed doesn't matter.
- Only the plate ever goes backward, and only when the move can't be made forward on those rings.
- The first cut is the datum. A later cut that's halfway between two stops goes to the later one.
- A full circle ends with a move back to cut 1, as a check on the counting. Cuts that come to exactly
  one turn, such as `12x30deg`, are a full circle too.
- With `--short`, one line stands for the cuts from 3 to the last but one, and the moves that lead
  to them. Its numbers have no commas. A job prints in full if it has four cuts or fewer, or if any
  of those moves differs from the move to cut 2. The moves to the last cut and to the check are
  always printed, so they may differ. Each job on the command line is judged by itself.
- Cuts may go on past one turn. Their angles are printed without the whole turns.
- If the rings are so coarse that two cuts meant for different places fall in the same one, on any
  turn, the checklist comes with a warning. Cuts that are meant to repeat, as in `24x12`, get none.
- The ring worth making is the smallest that's exact alone or with an allowed train of my gears, or
  else the smallest that's exact beside an owned ring, or else the one that gets closest without
  gears. Ties go to a ring that works alone, then to the smallest, then to the smallest partner.
  With `--no-back-pin`, no ring has a partner.
- The advice only says "with your gears" if the ring needs them. When gears are listed, "An exact
  ring would need …" ends with "without gears".
- If no new ring is closer, the page says that none "gets closer". If the best is closer but not
  exact, and its worst error would print just as the present one does, the page says that none "gets
  noticeably closer". Going from 0.1" to under 0.1" counts as noticeable.
- Angles and errors are those of the work, to a tenth of a second. An error never prints as zero.
  A spacing that rounds to nothing or to a whole turn is under 0.1" or over 359°59'59.9".
- The slack is rounded up to a whole hole.
- To keep the arithmetic exact, a ring or a ratio is at most 10,000, a job has 2 to 1,000,000 cuts,
  and an angle is over 0 and under 360 degrees, with at most 12 decimal places on its last part.
- An angle with no count of cuts is refused if the job just before it is an angle that ends in a
  larger unit than this one begins with. Only the units count, so `12.5d 30m` and `12d 75m` are
  refused too, though they can't be joined as they stand.
- Each value of `--ratio`, `--slack` or `--largest-ring` has to be valid. They're compared as
  numbers, so `40` and `040` agree.
- If any argument is bad, no job is printed.
