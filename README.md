# crank

crank is a command for a machinist who cuts evenly spaced slots or teeth with a dividing head. You
list the rings that you own and the divisions or angle that you want. It works out the turns and
holes to count, and prints a checklist for every cut.

A dividing head's crank turns the work through a fixed ratio, usually 40 turns to one. The rest of
this page relies on these words:

- A **ring** is a circle of evenly spaced holes, and is known by how many it has. A pin in the crank
  drops into one of them, so that you can stop at a fraction of a turn.
- A **plate** is the disc behind the crank, which carries several rings.
- A **back pin** is a second, fixed pin, which holds the plate by another of its rings. It lets you
  move the plate by a count of holes too. Some heads don't have one.
- **Slack**, or backlash, is the free play between the crank and the work. After a backward move, the
  work isn't in its place until you've gone forward again far enough to take the slack up.
- **Change gears** connect the spindle, which holds the work, to the plate, so that the plate turns
  as you crank.

The program uses one ring if that's exact, then one ring with your change gears, and otherwise two
rings of the same plate. If nothing is exact, it gives the closest approximation, each cut's error,
and a ring worth making if there is one.

## Running it

Build it with `stet build -o tmp/crank`. Then list your rings, with one `-r` for each plate, and one
or more jobs. This divides a full circle into six, with one plate:

    $ tmp/crank -r 15,16,17,18,19,20 6
    6 divisions on a 40:1 head
    Exact, with the crank pin in the 15-hole ring.

        [ ] Lock the plate.
        [ ] Crank forward until the work turns, to take up the slack.
        [ ] Go on to a hole of the 15-hole ring, and seat the crank pin. Mark that hole 0.
    [ ] Cut 1 at 0°00'00.0"
        [ ] Crank forward 6 turns + 10 holes, to hole 10
    [ ] Cut 2 at 60°00'00.0"
        [ ] Crank forward 6 turns + 10 holes, to hole 5
    [ ] Cut 3 at 120°00'00.0"
        [ ] Crank forward 6 turns + 10 holes, to hole 0
    [ ] Cut 4 at 180°00'00.0"
        [ ] Crank forward 6 turns + 10 holes, to hole 10
    [ ] Cut 5 at 240°00'00.0"
        [ ] Crank forward 6 turns + 10 holes, to hole 5
    [ ] Cut 6 at 300°00'00.0"
        [ ] Crank forward 6 turns + 10 holes, to hole 0
    [ ] Check: the work has made exactly one turn, so cut 1 should line up again

Work down the page, and tick off each line. Don't count the hole that a pin is leaving. Holes are
numbered from your mark, in the order that the pin meets them going forward.

### Two rings

When no ring is exact by itself, two on the same plate may be, with the back pin in the second. This
is called compound indexing. Here are the first two cuts of 69 divisions, which need a backward move:

    $ tmp/crank -r 15,16,17,18,19,20 -r 21,23,27,29,31,33 2x69
    2 cuts 5°13'02.6" apart on a 40:1 head
    Exact, with the crank pin in the 21-hole ring and the back pin in the 23-hole ring.
    To move the plate, pull the back pin and leave the crank pin seated.
    Number the 21-hole ring the way that the crank goes forward, and the 23-hole ring the opposite way.

        [ ] Unlock the plate, and seat the back pin in the 23-hole ring. Mark that hole 0.
        [ ] Crank forward until the work turns, to take up the slack.
        [ ] Go on to a hole of the 21-hole ring, and seat the crank pin. Mark that hole 0.
    [ ] Cut 1 at 0°00'00.0"
        [ ] Crank forward 14 holes, to hole 14
        [ ] Plate back 8 holes, to hole 15
        [ ] Plate forward 6 holes, to hole 21, to take up the slack
    [ ] Cut 2 at 5°13'02.6"

Forward is the same way around for the crank and the plate. The back pin stays still while the plate
moves, so its ring is numbered the opposite way to the crank's.

### When nothing is exact

These rings can't make 127 divisions exactly:

    $ tmp/crank -r 37,39,41,43,47,49 127 | head -5
    127 divisions on a 40:1 head
    Approximate, with the crank pin in the 49-hole ring and the back pin in the 47-hole ring.
    The worst cut is 7.0" from its true place.
    The moves differ, so that errors don't build up. Read each one.
    Ring worth making: 127 holes. It would be exact.

A ring is only suggested if it's exact, or if its worst error prints smaller than the one that you
have.

An approximate job's time grows with its cuts and with `--largest-ring`. On the three Brown & Sharpe
plates (15 to 20, 21 to 33 and 37 to 49 holes), 99991 divisions took about 5 seconds, and 1000000
took nearly a minute. It also took nearly a minute for 19997 with `--largest-ring 10000`.

### Change gears

Change gears can make 127 divisions exactly. This is called differential indexing:

    $ tmp/crank -r 15,16,17,18,19,20 --gears 24,24,28,32,40,44,48,56,64,72,86,100 127 | head
    127 divisions on a 40:1 head
    Exact, with the crank pin in the 15-hole ring and change gears.
    Gears: 56 on the spindle drives 24 on the plate's shaft.

        [ ] Unlock the plate. Fit the gears, with idlers so that the plate turns against the crank.
        [ ] Crank forward until the work and the plate both turn, to take up the slack.
        [ ] Go on to a hole of the 15-hole ring, and seat the crank pin. Mark that hole 0.
    [ ] Cut 1 at 0°00'00.0"
        [ ] Crank forward 5 holes, to hole 5
    [ ] Cut 2 at 2°50'04.7"

A train is two or four of your gears. Don't list your idlers, which only set the way that the plate
turns. Count the turns and holes on the plate as it moves. If the job is still approximate, the page
names the smallest gear of 20 to 127 teeth that would make it exact, or says that none would. When you
list gears, a page that doesn't use them has "Take off any change gears." as its first step.

**On a geared page, "Unlock the plate" means freeing it from whatever holds it, a back pin included.**

The ring advice counts your gears too. If a new ring would be exact, alone or with them, the smallest
such ring is the one worth making:

    $ tmp/crank -r 15,16,17,18,19,20 --gears 24,24,28,32,40,44,48,56,64,72,86,100 227 | grep worth
    Ring worth making: 11 holes, with your gears. It would be exact.
    Gear worth getting: 20 teeth. It would be exact.

**Leave `--gears` off for a tilted head or a helix,** where the spindle can't be geared to the plate.

### A short page

For a page to pin up by the mill, add `--short`. One line then stands for the cuts from 3 to the
last but one. The move to the last cut names its hole, so it checks your counting, though it can't
show a slip that comes to whole turns:

    $ tmp/crank -r 15,16,17,18,19,20 --short 36 | tail -8
    [ ] Cut 1 at 0°00'00.0"
        [ ] Crank forward 1 turn + 2 holes, to hole 2
    [ ] Cut 2 at 10°00'00.0"
    [ ] Cuts 3 to 35: before each one, repeat the counts that led to cut 2
        [ ] Crank forward 1 turn + 2 holes, to hole 16
    [ ] Cut 36 at 350°00'00.0"
        [ ] Crank forward 1 turn + 2 holes, to hole 0
    [ ] Check: the work has made exactly one turn, so cut 1 should line up again

A job of four cuts or fewer prints in full. **So does a job in which a move that would be left out
differs from the move to cut 2,** since repeating that one would build up errors. That never happens
in an exact job, but it does in most approximate ones.

### Jobs and options

| Job | Meaning |
|-|-|
| `57` | a full circle of 57 divisions |
| `12.5deg`, `12d30m15s`, `"12°30'"` | two cuts, that far apart |
| `5x12.5deg`, `5x57` | five cuts at that spacing |

Don't put a space in an angle. `12d 30m` is refused, since it could be one job or two. Write `12d30m`
for one, or `12d 2x30m` for two.

**Put commas between rings and between gears, never just spaces.** Those can't be told from jobs, so
`-r 15 16 36` is one ring of 15 holes and two jobs, and `--gears 24 56` is one gear and a job.

| Option | Meaning |
|-|-|
| `-r 15,16,17` | the rings of one plate |
| `--gears 24,24,28` | the teeth of each change gear, from 1 to 1000. A number listed twice is two gears. Repeat it to add more, up to 30 in all |
| `--no-back-pin` | your head has no back pin. The plate stays locked unless gears turn it, each job uses one ring, and the ring worth making works alone |
| `--short` | for each job, print one line for cuts 3 to the last but one, if they repeat the move to cut 2 |
| `--ratio 90` | turns of the crank for one turn of the work (40 by default) |
| `--slack 45` | how far a backward move overshoots, in degrees of the crank (90). It has to be at least your worm's backlash |
| `--largest-ring 100` | the most holes that you could drill in a new ring (200) |

Each option applies to every job, wherever it stands. So two different values of `--ratio`, `--slack`
or `--largest-ring` are refused.

It exits with 0 for an exact or an approximate answer, and with 2 for a bad argument.

## What's proved

The compiler proves the statements below, so they hold for every answer that the program works out,
from the rings, gears and job as it has read them. In short, it finds an exact method if there is
one, the counts put each cut as near its true place as the rings allow, and a ring or a gear that
it suggests does what's promised. With `--no-back-pin`, only single rings count, whether they're
yours or new.

The choice of rings:

- If one of your rings, or two on the same plate, can make the spacing exactly, the answer is exact.
  If one ring can, it uses one, and no gears.
- It only uses rings that you own, and two rings only if they differ and are on the same plate.
  With `--no-back-pin`, it uses one, and every count on the checklist is the crank's.
- No other choice of your rings has a smaller worst error. If one ring is as close as two, it uses
  one.
- The order in which you list the rings, plates and gears doesn't change the choice, or the moves.

The gears:

- It only uses gears that you own, each once. For each turn of the work, they turn the plate at most
  half the ratio, which is 20 times on a 40:1 head.
- If any such train is exact on a ring of yours, you never get two rings or an approximation.
- It uses the best exact train: two gears before four, then the one that turns the plate least, then
  one that turns it the same way as the crank, then the smallest ring, then the smallest gears.
- Going by the gears' teeth and the way that they turn the plate, the counts put every cut in its
  true place, and a full set turns the work exactly once. Every count is the crank's, and is forward.
- The gear worth getting is the smallest of 20 to 127 teeth that makes an exact train, and one is
  found if there is one. With it added to your gears, the job is exact. If you've listed 30 already,
  the command line won't take another, so it has to replace one that its train doesn't use.

The numbers on the full checklist, for someone who counts off its turns and holes from the top:

- Every motion is there, in order, and every cut is there once, in order. Each has its own line.
- Each count ends in the hole that it names.
- An exact answer puts every cut in its true place.
- Errors never build up: no holes of the chosen rings are nearer to any cut's true place.
- Each cut's error is how far the counts leave it from its true place, and on which side. The worst
  error is the largest of those.
- Cuts that come to one turn end with the check, after exactly one turn, even when they're
  approximate. No other job has the check.
- You never crank backward. You only move the plate back if the chosen rings can't make the
  move forward. The very next step goes forward by `--slack`, rounded up to a whole hole.
- You never move a locked plate. Slack aside, you never move the plate a whole turn by hand in one
  move, though gears may turn it further.

The short page:

- All that's above the checklist, and the preparation, are as on the full page.
- It keeps the full checklist as far as cut 2, and from the move to the last cut, with one line
  between them.
- Repeating the counts that led to cut 2 puts each cut that's left out in the nearest holes, or in
  its true place if the answer is exact. Those counts take up their own slack.
- The repeats take the crank and the plate just as far as the moves that they stand for. So the
  holes that are named afterward are right, and a full set still totals one turn.
- A job prints in full just when it has four cuts or fewer, or a move that would be left out differs
  from the first. An exact job of five cuts or more is always shortened.

The ring worth making. Here a new ring is one of up to `--largest-ring` holes. It may work alone,
beside one of yours, or with an allowed train of your gears if that's exact.

- It's no larger than you can drill, and any ring that it's paired with is one that you own. With
  `--no-back-pin`, it has no partner.
- If it goes with gears, you own them, and it's exact with them but not without.
- It makes the worst error smaller, and no other new ring does better.
- It's exact, or its worst error is smaller than yours when both are rounded to a tenth of a second.
  If none is suggested, no new ring is either of those.
- It finds that no new ring "gets closer" just when none lowers the worst error at all.
- If a new ring could be exact, the suggestion is: the smallest that's exact alone or with your
  gears, or else the smallest that's exact beside one of yours.
- Once you've made it and listed it, on its partner's plate if it has one, the job comes out at
  least as close as was promised. A ring with a partner needs a back pin, and one that goes with
  gears needs them listed.
- The number in "An exact ring would need …" is the smallest ring that's exact by itself, even if
  that's more holes than you can drill.

## What's only tested

The proofs start after the arguments are read, and stop before the numbers are put into words. So
these are only tested:

- Reading the arguments, including that a typed angle such as `12x30deg` comes to one turn.
- Refusing an angle with a space in it, or two different values of an option.
- The words of every line, with the right numbers in them. That includes the summary above the
  checklist, and the preparation.
- Writing angles as degrees, minutes and seconds.
- Printing the warnings. Whether two cuts fall in the same place is proved, but not that the page
  then says so.
- Printing advice on a ring or a gear when it's due.
- Leaving the back pin out of every line with `--no-back-pin`.
- Naming each gear in its place, and saying which way the plate turns.
- Saying to fit the gears or to take them off.
- Saying how to number the holes.
- Choosing the short page for `--short`, and the words and numbers of its "Cuts 3 to …" line.
- Which choice of rings counts as the easiest when several are equally close.
- Which new ring is suggested when several are equally close but not exact, or have more than one
  possible partner.

To test those, src/inspector.tests checks whole pages. It reads the printed words (src/reader.tests),
and has a model machinist follow them on a head with slack (src/machinist.tests). The machinist begins
each page with any gears left on, and numbers the holes only as the page says. The page's choices are
compared with a search of every hole (src/searcher.tests) and of every train (src/fitter.tests), and a
short page is compared with the words of the full one. In these tests, an owned ring has up to 49
holes, a new one has up to 200, and there are up to 12 gears.

It isn't proved that it always gives an answer. Overflow is checked at run time, and test/largest.sh
runs the largest numbers that are accepted.
