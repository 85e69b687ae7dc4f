// What the command prints for a job on one ring or two, without gears.
import server/scenarios { CommandResult, run_command }
import ./main { page_for, quoted, two_plates, with_tool }

// One exact ring.

test "divisions and an angle, each on one ring" with scenarios {
  expected = """
    3 divisions on a 40:1 head
    Exact, with the crank pin in the 15-hole ring.

        [ ] Lock the plate.
        [ ] Crank forward until the work turns, to take up the slack.
        [ ] Go on to a hole of the 15-hole ring, and seat the crank pin. Mark that hole 0.
    [ ] Cut 1 at 0°00'00.0"
        [ ] Crank forward 13 turns + 5 holes, to hole 5
    [ ] Cut 2 at 120°00'00.0"
        [ ] Crank forward 13 turns + 5 holes, to hole 10
    [ ] Cut 3 at 240°00'00.0"
        [ ] Crank forward 13 turns + 5 holes, to hole 0
    [ ] Check: the work has made exactly one turn, so cut 1 should line up again

    2 cuts 18°40'00.0" apart on a 40:1 head
    Exact, with the crank pin in the 27-hole ring.

        [ ] Lock the plate.
        [ ] Crank forward until the work turns, to take up the slack.
        [ ] Go on to a hole of the 27-hole ring, and seat the crank pin. Mark that hole 0.
    [ ] Cut 1 at 0°00'00.0"
        [ ] Crank forward 2 turns + 2 holes, to hole 2
    [ ] Cut 2 at 18°40'00.0"

    """
  with_tool(() => {
    expect run_command("-r 15,16 -r 27 3 18d40m") == CommandResult { stdout: expected }
  })
}

test "with no back pin, one ring can still be exact" with scenarios {
  expected = """
    3 divisions on a 40:1 head
    Exact, with the crank pin in the 15-hole ring.

        [ ] Lock the plate.
        [ ] Crank forward until the work turns, to take up the slack.
        [ ] Go on to a hole of the 15-hole ring, and seat the crank pin. Mark that hole 0.
    [ ] Cut 1 at 0°00'00.0"
        [ ] Crank forward 13 turns + 5 holes, to hole 5
    [ ] Cut 2 at 120°00'00.0"
        [ ] Crank forward 13 turns + 5 holes, to hole 10
    [ ] Cut 3 at 240°00'00.0"
        [ ] Crank forward 13 turns + 5 holes, to hole 0
    [ ] Check: the work has made exactly one turn, so cut 1 should line up again

    """
  with_tool(() => {
    expect run_command("{two_plates} --no-back-pin 3") == CommandResult { stdout: expected }
  })
}

// Two exact rings.

test "two rings, with a backward move" with scenarios {
  expected = """
    3 cuts 5°13'02.6" apart on a 40:1 head
    Exact, with the crank pin in the 33-hole ring and the back pin in the 23-hole ring.
    To move the plate, pull the back pin and leave the crank pin seated.
    Number the 33-hole ring the way that the crank goes forward, and the 23-hole ring the opposite way.

        [ ] Unlock the plate, and seat the back pin in the 23-hole ring. Mark that hole 0.
        [ ] Crank forward until the work turns, to take up the slack.
        [ ] Go on to a hole of the 33-hole ring, and seat the crank pin. Mark that hole 0.
    [ ] Cut 1 at 0°00'00.0"
        [ ] Crank forward 22 holes, to hole 22
        [ ] Plate back 5 holes, to hole 18
        [ ] Plate forward 3 holes, to hole 21, to take up the slack
    [ ] Cut 2 at 5°13'02.6"
        [ ] Crank forward 22 holes, to hole 11
        [ ] Plate back 5 holes, to hole 16
        [ ] Plate forward 3 holes, to hole 19, to take up the slack
    [ ] Cut 3 at 10°26'05.2"

    """
  with_tool(() => {
    expect run_command("-r 23,33 --slack 45 3x69") == CommandResult { stdout: expected }
  })
}

test "a two-ring page says how to number the holes" with scenarios {
  expected = """
    2 cuts 5°13'02.6" apart on a 40:1 head
    Exact, with the crank pin in the 21-hole ring and the back pin in the 23-hole ring.
    To move the plate, pull the back pin and leave the crank pin seated.
    Number the 21-hole ring the way that the crank goes forward, and the 23-hole ring the opposite way.

        [ ] Unlock the plate, and seat the back pin in the 23-hole ring. Mark that hole 0.
        [ ] Crank forward until the work turns, to take up the slack.
        [ ] Go on to a hole of the 21-hole ring, and seat the crank pin. Mark that hole 0.
    [ ] Cut 1 at 0°00'00.0"
        [ ] Crank forward 14 holes, to hole 14
        [ ] Plate back 8 holes, to hole 15
        [ ] Plate forward 6 holes, to hole 21, to take up the slack
    [ ] Cut 2 at 5°13'02.6"

    """
  with_tool(() => {
    expect run_command("-r 21,23 2x69") == CommandResult { stdout: expected }
  })
}

test "slack of over a turn is counted in turns and holes" with scenarios {
  expected = """
    2 cuts 5°13'02.6" apart on a 40:1 head
    Exact, with the crank pin in the 33-hole ring and the back pin in the 23-hole ring.
    To move the plate, pull the back pin and leave the crank pin seated.
    Number the 33-hole ring the way that the crank goes forward, and the 23-hole ring the opposite way.

        [ ] Unlock the plate, and seat the back pin in the 23-hole ring. Mark that hole 0.
        [ ] Crank forward until the work turns, to take up the slack.
        [ ] Go on to a hole of the 33-hole ring, and seat the crank pin. Mark that hole 0.
    [ ] Cut 1 at 0°00'00.0"
        [ ] Crank forward 22 holes, to hole 22
        [ ] Plate back 1 turn + 5 holes, to hole 18
        [ ] Plate forward 1 turn + 3 holes, to hole 21, to take up the slack
    [ ] Cut 2 at 5°13'02.6"

    """
  with_tool(() => {
    expect run_command("-r 23,33 --slack 400 2x69") == CommandResult { stdout: expected }
  })
}

test "the holes that take up the slack count in a tie" with scenarios {
  with_tool(() => {
    // With the crank on 39 it's 21 + 34 + 13 holes, and on 49 it's 28 + 28 + 10.
    expect page_for("-r 39,49 364")[1].contains("crank pin in the 49-hole ring")

    // With less slack, it's 21 + 22 + 1 against 28 + 19 + 1.
    expect page_for("-r 39,49 --slack 1 364")[1].contains("crank pin in the 39-hole ring")
  })
}

// Approximations.

test "an approximation gives each cut's error" with scenarios {
  expected = """
    3 divisions on a 40:1 head
    Approximate, with the crank pin in the 20-hole ring.
    The worst cut is 9'00.0" from its true place.
    The moves differ, so that errors don't build up. Read each one.
    Ring worth making: 3 holes. It would be exact.

        [ ] Lock the plate.
        [ ] Crank forward until the work turns, to take up the slack.
        [ ] Go on to a hole of the 20-hole ring, and seat the crank pin. Mark that hole 0.
    [ ] Cut 1 at 0°00'00.0"
        [ ] Crank forward 13 turns + 7 holes, to hole 7
    [ ] Cut 2 at 120°00'00.0" (9'00.0" past)
        [ ] Crank forward 13 turns + 6 holes, to hole 13
    [ ] Cut 3 at 240°00'00.0" (9'00.0" short)
        [ ] Crank forward 13 turns + 7 holes, to hole 0
    [ ] Check: the work has made exactly one turn, so cut 1 should line up again

    """
  with_tool(() => {
    expect run_command("-r 16 -r 20 3") == CommandResult { stdout: expected }
  })
}

test "with no back pin, a job that needs two rings is approximate" with scenarios {
  expected = """
    3 cuts 5°13'02.6" apart on a 40:1 head
    Approximate, with the crank pin in the 19-hole ring.
    The worst cut is 49.4" from its true place.
    Ring worth making: 69 holes. It would be exact.

        [ ] Lock the plate.
        [ ] Crank forward until the work turns, to take up the slack.
        [ ] Go on to a hole of the 19-hole ring, and seat the crank pin. Mark that hole 0.
    [ ] Cut 1 at 0°00'00.0"
        [ ] Crank forward 11 holes, to hole 11
    [ ] Cut 2 at 5°13'02.6" (24.7" short)
        [ ] Crank forward 11 holes, to hole 3
    [ ] Cut 3 at 10°26'05.2" (49.4" short)

    """
  with_tool(() => {
    expect run_command("{two_plates} --no-back-pin 3x69") == CommandResult { stdout: expected }
  })
}

test "a page warns of coarse rings, and says when not to move" with scenarios {
  expected = """
    5 divisions on a 1:1 head
    Approximate, with the crank pin in the 4-hole ring.
    The worst cut is 36°00'00.0" from its true place.
    The moves differ, so that errors don't build up. Read each one.
    Warning: these rings are so coarse that some cuts fall in the same place.
    Ring worth making: 5 holes. It would be exact.

        [ ] Lock the plate.
        [ ] Crank forward until the work turns, to take up the slack.
        [ ] Go on to a hole of the 4-hole ring, and seat the crank pin. Mark that hole 0.
    [ ] Cut 1 at 0°00'00.0"
        [ ] Crank forward 1 hole, to hole 1
    [ ] Cut 2 at 72°00'00.0" (18°00'00.0" past)
        [ ] Crank forward 1 hole, to hole 2
    [ ] Cut 3 at 144°00'00.0" (36°00'00.0" past)
        [ ] Don't move. No other hole is nearer.
    [ ] Cut 4 at 216°00'00.0" (36°00'00.0" short)
        [ ] Crank forward 1 hole, to hole 3
    [ ] Cut 5 at 288°00'00.0" (18°00'00.0" short)
        [ ] Crank forward 1 hole, to hole 0
    [ ] Check: the work has made exactly one turn, so cut 1 should line up again

    """
  with_tool(() => {
    expect run_command("-r 4 --ratio 1 5") == CommandResult { stdout: expected }
  })
}

test "cuts that fall in the same place get a warning" with scenarios {
  with_tool(() => {
    printed = run_command("-r 4 --ratio 1 5").stdout
    expect printed.contains("Warning: these rings are so coarse")
    expect printed.count("Don't move.") == 1
  })
}

test "cuts that come round onto an earlier one get a warning" with scenarios {
  word = each("359.9d", "3x179.9d", "13x29.99d")
  with_tool(() => {
    expect run_command("-r 15 {word}").stdout.contains("Warning: these rings are so coarse")
  })
}

test "no cut is announced after the last one" with scenarios {
  with_tool(() => {
    page = page_for("-r 15 2000")
    expect page[page.size - 3].starts_with("[ ] Cut 2000 ")
    expect page[page.size - 2] == "    [ ] Don't move. No other hole is nearer."
  })
}

// Spacings that come to one turn, and those that don't.

test "cuts at an angle may come to one turn, or go on past it" with scenarios {
  expected = """
    3 divisions on a 40:1 head
    Exact, with the crank pin in the 18-hole ring.

        [ ] Lock the plate.
        [ ] Crank forward until the work turns, to take up the slack.
        [ ] Go on to a hole of the 18-hole ring, and seat the crank pin. Mark that hole 0.
    [ ] Cut 1 at 0°00'00.0"
        [ ] Crank forward 13 turns + 6 holes, to hole 6
    [ ] Cut 2 at 120°00'00.0"
        [ ] Crank forward 13 turns + 6 holes, to hole 12
    [ ] Cut 3 at 240°00'00.0"
        [ ] Crank forward 13 turns + 6 holes, to hole 0
    [ ] Check: the work has made exactly one turn, so cut 1 should line up again

    4 cuts 150°30'00.0" apart on a 40:1 head
    Exact, with the crank pin in the 18-hole ring.

        [ ] Lock the plate.
        [ ] Crank forward until the work turns, to take up the slack.
        [ ] Go on to a hole of the 18-hole ring, and seat the crank pin. Mark that hole 0.
    [ ] Cut 1 at 0°00'00.0"
        [ ] Crank forward 16 turns + 13 holes, to hole 13
    [ ] Cut 2 at 150°30'00.0"
        [ ] Crank forward 16 turns + 13 holes, to hole 8
    [ ] Cut 3 at 301°00'00.0"
        [ ] Crank forward 16 turns + 13 holes, to hole 3
    [ ] Cut 4 at 91°30'00.0"

    """
  with_tool(() => {
    expect run_command("-r 18 3x120d {quoted("4x150°30'")}") == CommandResult { stdout: expected }
  })
}

test "cuts that don't come to exactly one turn end with the last cut" with scenarios {
  word = each("11x30d", "13x30d", "24x30d", "12x60d", "12x30d0.000000000001s", "7x51.428571428571d")
  with_tool(() => {
    page = page_for("-r 15 {word}")
    expect page[0].contains("apart") and page[page.size - 1].starts_with("[ ] Cut")
  })
}

test "a spacing that's nearly nothing, or nearly a turn, isn't headed as zero" with scenarios {
  with_tool(() => {
    expect page_for("-r 15 0.04s")[0] == `2 cuts under 0.1" apart on a 40:1 head`
    expect page_for("-r 15 0.05s")[0] == `2 cuts 0°00'00.1" apart on a 40:1 head`
    expect page_for("-r 15 359d59m59.94s")[0] == `2 cuts 359°59'59.9" apart on a 40:1 head`
    expect page_for("-r 15 359d59m59.95s")[0] == `2 cuts over 359°59'59.9" apart on a 40:1 head`
  })
}
