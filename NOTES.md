# Notes

## Rules that must always hold
1. If my head can do the job exactly with my rings and gears, I'm never given an approximation. If
   one ring can, alone or with an allowed train, I'm never asked to use two. If it can alone, I'm
   never asked to fit gears.
2. When nothing is exact, no other choice of my rings that my head can use has a smaller worst error.
3. I'm only told to use what I have: my own rings, two of them only if they're on the same plate,
   and my own gears, each once. With `--no-back-pin`, nothing that I'm told to do or to make needs a
   back pin.
4. The moves for a full set of divisions total exactly one turn of the work.
5. Errors never build up: every cut, however late, is as near its true place as its rings allow. On
   a geared page, every cut is in its true place.
6. Every backward move is followed by the steps that take up the slack, before I cut. A geared page
   has no backward move.
7. When I list gears, every page tells me either to fit them or to take them off, before I crank.
8. The ring worth making does what's promised of it, and no other new ring that my head can use is
   closer. So it's exact if any ring that I can drill would be, with or without my gears. Otherwise
   its worst error prints smaller than the one I have.
9. Once I list the gear worth getting, the job is exact.
10. A short page has the same rings, gears, advice and preparation as the full one.

## Other rules
- A back pin reaches any ring, and any gears are taken to fit and mesh.
- A train goes with one ring, from any plate. Trains that are otherwise equal go by their smallest
  gears in the order printed.
- The gear worth getting may be a size that I have.
- Among equally close choices with as many rings, the fewest backward moves win, then the fewest
  holes to count, then the smallest rings. The holes are those on the checklist, with the slack's and
  without whole turns.
- Among equally close new rings, one that works alone wins, then the smallest, then the one with the
  smallest partner.
- If the best new ring is closer but not exact, and its worst error would print just as the present
  one does, the page says that none "gets noticeably closer". Going from 0.1" to under 0.1" counts as
  noticeable.
- When gears are listed, "An exact ring would need …" ends with "without gears".
- The first cut is the datum. A later cut that's halfway between two stops goes to the later one.
- Cuts may go on past one turn. Their angles are printed without the whole turns.
- If the rings are so coarse that two cuts meant for different places fall in the same one, on any
  turn, the checklist comes with a warning. Cuts that are meant to repeat, as in `24x12`, get none.
- Angles and errors are those of the work, to a tenth of a second. An error never prints as zero.
  A spacing that rounds to nothing or to a whole turn is under 0.1" or over 359°59'59.9".
- The numbers in a short page's "Cuts 3 to …" line have no commas.
- With `--no-back-pin`, no line of the page speaks of a back pin.
- To keep the arithmetic exact, a ring or a ratio is a whole number of at most 10,000, a job has 2 to
  1,000,000 cuts, and an angle is over 0 and under 360 degrees, with at most 12 decimal places on its
  last part.
- Spaces around a number in a list of rings or gears are ignored. If there are too many gears, the
  message names the list that went over.
- An angle with no count of cuts is refused if the job just before it is an angle that ends in a
  larger unit than this one begins with. Only the units count, so `12.5d 30m` and `12d 75m` are
  refused too, though they can't be joined as they stand.
- Each value of `--ratio`, `--slack` or `--largest-ring` has to be valid. They're compared as
  numbers, so `40` and `040` agree.
- If any argument is bad, no job is printed.
