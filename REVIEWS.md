# Reviews

## 2027-01-08, at bbdeeb3

No bug found.

### What I tried
- About 4,900 random commands, each with and without `--short`, against a separate model in exact
  fractions. It followed each printed page, and searched every ring, pair, train, new ring and new
  gear. All agreed. They had rings and ratios of 1 to 10,000, slack of over a turn, angles to 12
  places, jobs that pass one turn, and `--no-back-pin`. 130 were geared and about 1,300 were
  shortened. It didn't judge which of several equally close choices is the easiest.
- About 70 odd arguments: empty, huge, signed, not UTF-8, units out of order, and the edges of the
  limits. None panicked.
- Times, with up to 67 rings and 30 gears. The jobs of up to 21,600 cuts took at most 8 s.

### For the owner to decide
These look deliberate, or are beyond real use, but could cost a machinist something. Worst first.

1. **A short page's check on the counting can miss a miscount.** With `-r 20 --short 40`, every move
   is "1 turn, to hole 0", so the hole matches after a skipped cut or an extra turn. On any job, it
   misses a slip that comes to whole turns. That only shows when cut 1 fails to line up, after the
   last cut, and a part circle has no such check. Should the page say to check the work's angle too?
2. **The ring advice ignores the gears, and the page doesn't say so.** With
   `-r 15,16,17,18,19,20 --gears 24,24,28,32,40,44,48,56,64,72,86,100 227`, it suggests drilling 199
   holes, for an error of 4.1", and says "An exact ring would need 227 holes". Add `-r 11` and the job
   is exact. With those gears, `-r 37,39,41,43,47,49 --no-back-pin --largest-ring 49 153` says "No new
   ring of up to 49 holes gets closer", though adding `-r 4` makes it exact. NOTES.md allows this,
   and both pages do name a gear that would be exact.
3. **No page says to take the gears off.** With the rings and gears of the 227 job, `127 36` has you
   fit gears for the first job, and begins the second with "Lock the plate." Cranking with the plate
   locked and still geared to the spindle would jam the head.
4. **Rings with spaces in place of commas become jobs.** `-r 15 16 17 18 19 20 36` prints six jobs on
   the 15-hole ring. The page for 36 is approximate, though the 18-hole ring is exact. Only the five
   extra pages give it away. `--gears 24 56` is read the same way.
5. **`--short` does nothing for most approximate jobs,** and doesn't say so.
   `-r 37,39,41,43,47,49 --short 127` prints all 437 lines. The ticket has no such exception, but
   repeating one move would let errors build up. This is the open question in NOTES.md.
6. **A huge approximate job with a huge `--largest-ring` takes minutes.**
   `-r 15,16,17,18,19,20 -r 21,23,27,29,31,33 -r 37,39,41,43,47,49 --largest-ring 10000 99991` took
   over 3 minutes, and 1000000 divisions on those rings took 35 s with the default limit. I don't
   count it as a bug, since nobody cranks that many cuts by hand.
