// What the command prints for a job that change gears could make exact.
import server/scenarios { CommandResult, run_command }
import ./main { three_plates, twelve_gears, two_plates, with_tool }

test "two gears make 127 exact" with scenarios {
  expected = """
    3 cuts 2°50'04.7" apart on a 40:1 head
    Exact, with the crank pin in the 15-hole ring and change gears.
    Gears: 56 on the spindle drives 24 on the plate's shaft.

        [ ] Unlock the plate. Fit the gears, with idlers so that the plate turns against the crank.
        [ ] Crank forward until the work and the plate both turn, to take up the slack.
        [ ] Go on to a hole of the 15-hole ring, and seat the crank pin. Mark that hole 0.
    [ ] Cut 1 at 0°00'00.0"
        [ ] Crank forward 5 holes, to hole 5
    [ ] Cut 2 at 2°50'04.7"
        [ ] Crank forward 5 holes, to hole 10
    [ ] Cut 3 at 5°40'09.4"

    """
  with_tool(() => {
    expect run_command("{three_plates} {twelve_gears} 3x127") == CommandResult { stdout: expected }
  })
}

test "four gears are used when two won't do" with scenarios {
  expected = """
    3 cuts 2°04'51.3" apart on a 40:1 head
    Exact, with the crank pin in the 43-hole ring and change gears.
    Gears: 24 on the spindle drives 48 on the stud, and 40 on the stud drives 86 on the plate's shaft.

        [ ] Unlock the plate. Fit the gears, with idlers so that the plate turns against the crank.
        [ ] Crank forward until the work and the plate both turn, to take up the slack.
        [ ] Go on to a hole of the 43-hole ring, and seat the crank pin. Mark that hole 0.
    [ ] Cut 1 at 0°00'00.0"
        [ ] Crank forward 10 holes, to hole 10
    [ ] Cut 2 at 2°04'51.3"
        [ ] Crank forward 10 holes, to hole 20
    [ ] Cut 3 at 4°09'42.7"

    """
  with_tool(() => {
    expect run_command("{three_plates} --gears 100,86,72,64,56,48,44,40,32,28,24,24 3x173")
      == CommandResult { stdout: expected }
  })
}

test "a full set with gears and no back pin, with the plate at half the ratio" with scenarios {
  expected = """
    9 divisions on a 4:1 head
    Exact, with the crank pin in the 15-hole ring and change gears.
    Gears: 48 on the spindle drives 24 on the plate's shaft.

        [ ] Unlock the plate. Fit the gears, with idlers so that the plate turns against the crank.
        [ ] Crank forward until the work and the plate both turn, to take up the slack.
        [ ] Go on to a hole of the 15-hole ring, and seat the crank pin. Mark that hole 0.
    [ ] Cut 1 at 0°00'00.0"
        [ ] Crank forward 10 holes, to hole 10
    [ ] Cut 2 at 40°00'00.0"
        [ ] Crank forward 10 holes, to hole 5
    [ ] Cut 3 at 80°00'00.0"
        [ ] Crank forward 10 holes, to hole 0
    [ ] Cut 4 at 120°00'00.0"
        [ ] Crank forward 10 holes, to hole 10
    [ ] Cut 5 at 160°00'00.0"
        [ ] Crank forward 10 holes, to hole 5
    [ ] Cut 6 at 200°00'00.0"
        [ ] Crank forward 10 holes, to hole 0
    [ ] Cut 7 at 240°00'00.0"
        [ ] Crank forward 10 holes, to hole 10
    [ ] Cut 8 at 280°00'00.0"
        [ ] Crank forward 10 holes, to hole 5
    [ ] Cut 9 at 320°00'00.0"
        [ ] Crank forward 10 holes, to hole 0
    [ ] Check: the work has made exactly one turn, so cut 1 should line up again

    """
  with_tool(() => {
    expect run_command("-r 15 --gears 24,48 --no-back-pin --ratio 4 9")
      == CommandResult { stdout: expected }
  })
}

test "one exact ring comes before gears" with scenarios {
  expected = """
    3 divisions on a 40:1 head
    Exact, with the crank pin in the 15-hole ring.

        [ ] Take off any change gears.
        [ ] Lock the plate.
        [ ] Crank forward until the work turns, to take up the slack.
        [ ] Go on to a hole of the 15-hole ring, and seat the crank pin. Mark that hole 0.
    [ ] Cut 1 at 0°00'00.0"
        [ ] Crank forward 13 turns + 5 holes, to hole 5
    [ ] Cut 2 at 120°00'00.0"
        [ ] Crank forward 13 turns + 5 holes, to hole 10
    [ ] Cut 3 at 240°00'00.0"
        [ ] Crank forward 13 turns + 5 holes, to hole 0
    [ ] Check: the work has made exactly one turn, so cut 1 should line up again

    """
  with_tool(() => {
    expect run_command("{two_plates} {twelve_gears} 3") == CommandResult { stdout: expected }
  })
}

test "gears come before two exact rings" with scenarios {
  expected = """
    3 cuts 5°13'02.6" apart on a 40:1 head
    Exact, with the crank pin in the 21-hole ring and change gears.
    Gears: 32 on the spindle drives 56 on the plate's shaft.

        [ ] Unlock the plate. Fit the gears, with idlers so that the plate turns with the crank.
        [ ] Crank forward until the work and the plate both turn, to take up the slack.
        [ ] Go on to a hole of the 21-hole ring, and seat the crank pin. Mark that hole 0.
    [ ] Cut 1 at 0°00'00.0"
        [ ] Crank forward 12 holes, to hole 12
    [ ] Cut 2 at 5°13'02.6"
        [ ] Crank forward 12 holes, to hole 3
    [ ] Cut 3 at 10°26'05.2"

    """
  with_tool(() => {
    expect run_command("{two_plates} {twelve_gears} 3x69") == CommandResult { stdout: expected }
  })
}

test "a geared page after a two-ring page has no step for the back pin" with scenarios {
  expected = """
    2 cuts 2°14'09.7" apart on a 40:1 head
    Exact, with the crank pin in the 23-hole ring and the back pin in the 21-hole ring.
    To move the plate, pull the back pin and leave the crank pin seated.
    Number the 23-hole ring the way that the crank goes forward, and the 21-hole ring the opposite way.

        [ ] Take off any change gears.
        [ ] Unlock the plate, and seat the back pin in the 21-hole ring. Mark that hole 0.
        [ ] Crank forward until the work turns, to take up the slack.
        [ ] Go on to a hole of the 23-hole ring, and seat the crank pin. Mark that hole 0.
    [ ] Cut 1 at 0°00'00.0"
        [ ] Crank forward 9 holes, to hole 9
        [ ] Plate back 9 holes, to hole 12
        [ ] Plate forward 6 holes, to hole 18, to take up the slack
    [ ] Cut 2 at 2°14'09.7"

    2 cuts 8°46'49.8" apart on a 40:1 head
    Exact, with the crank pin in the 21-hole ring and change gears.
    Gears: 24 on the spindle drives 24 on the plate's shaft.

        [ ] Unlock the plate. Fit the gears, with idlers so that the plate turns against the crank.
        [ ] Crank forward until the work and the plate both turn, to take up the slack.
        [ ] Go on to a hole of the 21-hole ring, and seat the crank pin. Mark that hole 0.
    [ ] Cut 1 at 0°00'00.0"
        [ ] Crank forward 1 turn, to hole 0
    [ ] Cut 2 at 8°46'49.8"

    """
  with_tool(() => {
    expect run_command("-r 21,23 --gears 24,24 2x161 2x41") == CommandResult { stdout: expected }
  })
}
