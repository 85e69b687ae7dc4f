# Reviews

## 2027-01-08, at bbdeeb3

No bug found.

### What I tried
- About 4,900 random commands, each with and without `--short`, against a separate model in exact
  fractions. It followed each printed page, and searched every ring, pair, train, new ring and new
  gear. All agreed. They had rings and ratios of 1 to 10,000, slack of over a turn, angles to 12
  places, jobs that pass one turn, and `--no-back-pin`. 130 were geared and about 1,300 were
  shortened. It didn't judge which of several equally close choices is the easiest.
- About 70 odd arguments: empty, huge, signed, not UTF-8, units out of order, and the edges of the
  limits. None panicked.
- Times, with up to 67 rings and 30 gears. The jobs of up to 21,600 cuts took at most 8 s.

### For the owner to decide
These look deliberate, or are beyond real use, but could cost a machinist something. Worst first.

1. **A short page's check on the counting can miss a miscount.** With `-r 20 --short 40`, every move
   is "1 turn, to hole 0", so the hole matches after a skipped cut or an extra turn. On any job, it
   misses a slip that comes to whole turns. That only shows when cut 1 fails to line up, after the
   last cut, and a part circle has no such check. Should the page say to check the work's angle too?
2. **The ring advice ignores the gears, and the page doesn't say so.** With
   `-r 15,16,17,18,19,20 --gears 24,24,28,32,40,44,48,56,64,72,86,100 227`, it suggests drilling 199
   holes, for an error of 4.1", and says "An exact ring would need 227 holes". Add `-r 11` and the job
   is exact. With those gears, `-r 37,39,41,43,47,49 --no-back-pin --largest-ring 49 153` says "No new
   ring of up to 49 holes gets closer", though adding `-r 4` makes it exact. NOTES.md allows this,
   and both pages do name a gear that would be exact.
3. **No page says to take the gears off.** With the rings and gears of the 227 job, `127 36` has you
   fit gears for the first job, and begins the second with "Lock the plate." Cranking with the plate
   locked and still geared to the spindle would jam the head.
4. **Rings with spaces in place of commas become jobs.** `-r 15 16 17 18 19 20 36` prints six jobs on
   the 15-hole ring. The page for 36 is approximate, though the 18-hole ring is exact. Only the five
   extra pages give it away. `--gears 24 56` is read the same way.
5. **`--short` does nothing for most approximate jobs,** and doesn't say so.
   `-r 37,39,41,43,47,49 --short 127` prints all 437 lines. The ticket has no such exception, but
   repeating one move would let errors build up. This is the open question in NOTES.md.
6. **A huge approximate job with a huge `--largest-ring` takes minutes.**
   `-r 15,16,17,18,19,20 -r 21,23,27,29,31,33 -r 37,39,41,43,47,49 --largest-ring 10000 99991` took
   over 3 minutes, and 1000000 divisions on those rings took 35 s with the default limit. I don't
   count it as a bug, since nobody cranks that many cuts by hand.

## 2027-01-08, a second review, at fe9f935

No bug found. I looked where the review above didn't. "The standard plates" are
`-r 15,16,17,18,19,20 -r 21,23,27,29,31,33 -r 37,39,41,43,47,49`.

### What I tried
- Ties. 12,000 random commands against a separate model of the tie rules in NOTES.md. About 9,000 had
  equally close choices of rings, and about 1,250 had equally close new rings. All agreed.
- 3,000 jobs built from a known exact train, with up to 1000 teeth, and rings and ratios up to 10,000.
  Each page was exact when followed, and used only the gears listed. No train had more gears than the
  known one, or as many and a larger g.
- That the last three tickets left other pages as they were. I built the program from before each,
  and compared 999 jobs on the standard plates, with and without the gears and back pin options that
  it had. Only three pages differed, each one that now says "noticeably closer", as its ticket asked.
- The owner's figures for 2 to 400 divisions: 181 are approximate, 254 with no back pin, and one with
  the twelve standard gears. Those jobs print the same alone as together on one command line.
- About 85 ways to write, repeat or mistype the options and jobs. None panicked. See points 1 and 3.
- A full disk gives a message and exit code 101. The four examples in README.md print as shown.
- Times with many ties, 199 rings on a plate, or 999 jobs at once. None took over 5 s.

### For the owner to decide
Each follows the rules as they're written, but could cost a machinist something. Worst first.

1. **An angle with a space in it becomes two jobs.** `-r 18 5x12d 30m` prints an "Exact" page for
   five cuts 12° apart, and then one for two cuts 30' apart. Someone who meant 12°30' would make cut 5
   two degrees short. The titles do show it, and in quotes it's refused.
2. **A rounded angle that's meant as a full circle gets no hint.** On the standard plates,
   `55x6.545deg` has 54 backward moves and no closing check, and suggests drilling 200 holes. Plain
   `55` is exact on the 33-hole ring. Should the page say "Did you mean 55 divisions?" when the cuts
   come very near to one turn?
3. **A second `--ratio` silently replaces the first, for every job.**
   `-r 18 --ratio 40 36 --ratio 90 36` prints both pages for a 90:1 head, and only their titles say
   so. A repeated `-r` or `--gears` adds to the first. Should two different ratios be refused?
4. **A two-ring page doesn't say how to number the holes.** If forward is clockwise, the crank's ring
   is numbered clockwise, but the back pin's is numbered anticlockwise, since there the plate moves
   and the pin stays. README.md's rule implies this. With `-r 21,23 2x69`, someone who numbers both
   clockwise counts back 8 holes and finds hole 8, where the page says 15.
5. **A gain too small to print can cost a backward move.** `-r 37,39,41,43,47,49 4d13m` moves the
   plate back, for an error of under 0.1". `-r 41,43 4d13m` only goes forward, and is under 0.1" too.
   Rule 6 in NOTES.md requires this, though such a gain doesn't count for a ring worth making.
