#!/bin/sh
# Runs the largest numbers that the built program, $PROGRAM, accepts.
set -eu

"$PROGRAM" -r 9999,10000 --ratio 10000 --largest-ring 3 1000000x359d59m59.123456789011s > out
grep -q '^Approximate' out
test "$(grep -c '^\[ \] Cut' out)" = 1000000

# The holes of a million approximate divisions add up to one turn of the work.
"$PROGRAM" -r 9973 --ratio 9999 --largest-ring 3 1000000 > out
holes=$(awk '/Crank forward [0-9]+ holes/ { total += $5 } END { print total }' out)
test "$holes" = $((9999 * 9973))

"$PROGRAM" -r 37,39,41,43,47,49 --largest-ring 10000 9973 100x12.3456789d > out
grep -q 'Ring worth making: 9973 holes. It would be exact.' out
grep -q 'An exact ring would need 10000000 holes.' out

"$PROGRAM" -r 37,39,41,43,47,49 --no-back-pin --largest-ring 10000 9973 100x12.3456789d > out
grep -q 'Ring worth making: 9973 holes. It would be exact.' out
test "$(grep -c 'back pin' out)" = 0

# On the finest head, every error is already under 0.1".
"$PROGRAM" -r 9997,9999 --ratio 10000 --largest-ring 10000 100x359d59m59.123456789011s > out
grep -q 'No new ring of up to 10000 holes gets noticeably closer.' out

# Four large gears on the finest head, with a million cuts that are nearly a turn apart.
"$PROGRAM" -r 10000 --ratio 10000 --gears 910,980,1000,1000 1000000x355d33m20s > out
grep -q '^Gears: 910 on the spindle drives 1000 on the stud, and 980 on the stud drives 1000' out
test "$(grep -c 'Crank forward 9,877 turns + 4,240 holes' out)" = 999999

# With 30 gears and no exact train, every train is tried with every new gear.
"$PROGRAM" -r 37,39,41,43,47,49 --gears "$(seq -s , 971 1000)" 12.3456789d > out
grep -q 'No new gear of 20 to 127 teeth would be exact.' out

# Every train of 30 gears is tried with the largest new rings.
"$PROGRAM" -r 15,16,17,18,19,20 --gears "$(seq -s , 971 1000)" --largest-ring 10000 9993 > out
grep -q 'Ring worth making: 975 holes, with your gears. It would be exact.' out
"$PROGRAM" -r 975 --gears "$(seq -s , 971 1000)" 9993 > out
grep -q '^Exact' out

"$PROGRAM" -r 9997,9999 --ratio 10000 --gears "$(seq -s , 971 1000)" --largest-ring 10000 \
  100x359d59m59.123456789011s > out
grep -q '^An exact ring would need [0-9]* holes without gears.' out

# A million cuts fit on a short page, unless their moves differ.
"$PROGRAM" -r 10000 --ratio 10000 --gears 910,980,1000,1000 --short 1000000x355d33m20s > out
grep -q '^\[ \] Cuts 3 to 999999: ' out
test "$(wc -l < out)" -eq 13

"$PROGRAM" -r 9973 --ratio 9999 --largest-ring 3 --short 1000000 > out
test "$(grep -c '^\[ \] Cut ' out)" = 1000000
