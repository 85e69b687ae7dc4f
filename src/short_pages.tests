// What the command prints with `--short`.
import server/scenarios { CommandResult, run_command }
import ./main { page_for, three_plates, twelve_gears, two_plates, with_tool }

test "a short page of five cuts at an angle ends with the last cut" with scenarios {
  expected = """
    5 cuts 12°00'00.0" apart on a 40:1 head
    Exact, with the crank pin in the 15-hole ring.

        [ ] Lock the plate.
        [ ] Crank forward until the work turns, to take up the slack.
        [ ] Go on to a hole of the 15-hole ring, and seat the crank pin. Mark that hole 0.
    [ ] Cut 1 at 0°00'00.0"
        [ ] Crank forward 1 turn + 5 holes, to hole 5
    [ ] Cut 2 at 12°00'00.0"
    [ ] Cuts 3 to 4: before each one, repeat the counts that led to cut 2
        [ ] Crank forward 1 turn + 5 holes, to hole 5
    [ ] Cut 5 at 48°00'00.0"

    """
  with_tool(() => {
    expect run_command("-r 15,16,17,18,19,20 --short 5x12deg") == CommandResult { stdout: expected }
  })
}

test "a short page on two rings" with scenarios {
  expected = """
    69 divisions on a 40:1 head
    Exact, with the crank pin in the 21-hole ring and the back pin in the 23-hole ring.
    To move the plate, pull the back pin and leave the crank pin seated.
    Number the 21-hole ring the way that the crank goes forward, and the 23-hole ring the opposite way.

        [ ] Unlock the plate, and seat the back pin in the 23-hole ring. Mark that hole 0.
        [ ] Crank forward until the work turns, to take up the slack.
        [ ] Go on to a hole of the 21-hole ring, and seat the crank pin. Mark that hole 0.
    [ ] Cut 1 at 0°00'00.0"
        [ ] Crank forward 14 holes, to hole 14
        [ ] Plate back 8 holes, to hole 15
        [ ] Plate forward 6 holes, to hole 21, to take up the slack
    [ ] Cut 2 at 5°13'02.6"
    [ ] Cuts 3 to 68: before each one, repeat the counts that led to cut 2
        [ ] Crank forward 14 holes, to hole 7
        [ ] Plate back 8 holes, to hole 19
        [ ] Plate forward 6 holes, to hole 2, to take up the slack
    [ ] Cut 69 at 354°46'57.4"
        [ ] Crank forward 14 holes, to hole 0
        [ ] Plate back 8 holes, to hole 17
        [ ] Plate forward 6 holes, to hole 0, to take up the slack
    [ ] Check: the work has made exactly one turn, so cut 1 should line up again

    """
  with_tool(() => {
    expect run_command("{two_plates} --short 69") == CommandResult { stdout: expected }
  })
}

const short_geared_page = """
  127 divisions on a 40:1 head
  Exact, with the crank pin in the 15-hole ring and change gears.
  Gears: 56 on the spindle drives 24 on the plate's shaft.

      [ ] Unlock the plate. Fit the gears, with idlers so that the plate turns against the crank.
      [ ] Crank forward until the work and the plate both turn, to take up the slack.
      [ ] Go on to a hole of the 15-hole ring, and seat the crank pin. Mark that hole 0.
  [ ] Cut 1 at 0°00'00.0"
      [ ] Crank forward 5 holes, to hole 5
  [ ] Cut 2 at 2°50'04.7"
  [ ] Cuts 3 to 126: before each one, repeat the counts that led to cut 2
      [ ] Crank forward 5 holes, to hole 0
  [ ] Cut 127 at 357°09'55.3"
      [ ] Crank forward 5 holes, to hole 5
  [ ] Check: the work has made exactly one turn, so cut 1 should line up again

  """

test "a short page with gears" with scenarios {
  with_tool(() => {
    expect run_command("-r 15,16,17,18,19,20 {twelve_gears} --short 127")
      == CommandResult { stdout: short_geared_page }
  })
}

test "the gears come off before the plate is locked" with scenarios {
  second_page = """
    36 divisions on a 40:1 head
    Exact, with the crank pin in the 18-hole ring.

        [ ] Take off any change gears.
        [ ] Lock the plate.
        [ ] Crank forward until the work turns, to take up the slack.
        [ ] Go on to a hole of the 18-hole ring, and seat the crank pin. Mark that hole 0.
    [ ] Cut 1 at 0°00'00.0"
        [ ] Crank forward 1 turn + 2 holes, to hole 2
    [ ] Cut 2 at 10°00'00.0"
    [ ] Cuts 3 to 35: before each one, repeat the counts that led to cut 2
        [ ] Crank forward 1 turn + 2 holes, to hole 16
    [ ] Cut 36 at 350°00'00.0"
        [ ] Crank forward 1 turn + 2 holes, to hole 0
    [ ] Check: the work has made exactly one turn, so cut 1 should line up again

    """
  with_tool(() => {
    expect run_command("-r 15,16,17,18,19,20 {twelve_gears} --short 127 36")
      == CommandResult { stdout: "{short_geared_page}\n{second_page}" }
  })
}

test "the cuts to repeat on a short page are numbered without commas" with scenarios {
  expected = """
    1500 divisions on a 60:1 head
    Exact, with the crank pin in the 25-hole ring.

        [ ] Lock the plate.
        [ ] Crank forward until the work turns, to take up the slack.
        [ ] Go on to a hole of the 25-hole ring, and seat the crank pin. Mark that hole 0.
    [ ] Cut 1 at 0°00'00.0"
        [ ] Crank forward 1 hole, to hole 1
    [ ] Cut 2 at 0°14'24.0"
    [ ] Cuts 3 to 1499: before each one, repeat the counts that led to cut 2
        [ ] Crank forward 1 hole, to hole 24
    [ ] Cut 1500 at 359°45'36.0"
        [ ] Crank forward 1 hole, to hole 0
    [ ] Check: the work has made exactly one turn, so cut 1 should line up again

    """
  with_tool(() => {
    expect run_command("-r 25,50 --no-back-pin --ratio 60 --short 1500")
      == CommandResult { stdout: expected }
  })
}

test "an approximate job is short if its moves are the same" with scenarios {
  expected = """
    5 cuts 2°50'04.7" apart on a 40:1 head
    Approximate, with the crank pin in the 49-hole ring and the back pin in the 37-hole ring.
    The worst cut is 1.7" from its true place.
    Ring worth making: 127 holes. It would be exact.
    To move the plate, pull the back pin and leave the crank pin seated.
    Number the 49-hole ring the way that the crank goes forward, and the 37-hole ring the opposite way.

        [ ] Unlock the plate, and seat the back pin in the 37-hole ring. Mark that hole 0.
        [ ] Crank forward until the work turns, to take up the slack.
        [ ] Go on to a hole of the 49-hole ring, and seat the crank pin. Mark that hole 0.
    [ ] Cut 1 at 0°00'00.0"
        [ ] Crank forward 30 holes, to hole 30
        [ ] Plate back 21 holes, to hole 16
        [ ] Plate forward 10 holes, to hole 26, to take up the slack
    [ ] Cut 2 at 2°50'04.7" (0.4" short)
    [ ] Cuts 3 to 4: before each one, repeat the counts that led to cut 2
        [ ] Crank forward 30 holes, to hole 22
        [ ] Plate back 21 holes, to hole 20
        [ ] Plate forward 10 holes, to hole 30, to take up the slack
    [ ] Cut 5 at 11°20'18.9" (1.7" short)

    """
  with_tool(() => {
    expect run_command("{three_plates} --short 5x127") == CommandResult { stdout: expected }
  })
}

test "the move to the last cut may differ on a short page" with scenarios {
  repeats = "[ ] Cuts 3 to 4: before each one, repeat the counts that led to cut 2"
  with_tool(() => {
    expect page_for("-r 1 --short 5x10.2d").last_items(5) == [
      "    [ ] Crank forward 1 turn, to hole 0",
      `[ ] Cut 2 at 10°12'00.0" (1°12'00.0" short)`,
      repeats,
      "    [ ] Crank forward 2 turns, to hole 0",
      `[ ] Cut 5 at 40°48'00.0" (4°12'00.0" past)`,
    ]
  })
}

test "`--short` applies to each job, and four cuts print in full" with scenarios {
  expected = """
    4 divisions on a 40:1 head
    Exact, with the crank pin in the 15-hole ring.

        [ ] Lock the plate.
        [ ] Crank forward until the work turns, to take up the slack.
        [ ] Go on to a hole of the 15-hole ring, and seat the crank pin. Mark that hole 0.
    [ ] Cut 1 at 0°00'00.0"
        [ ] Crank forward 10 turns, to hole 0
    [ ] Cut 2 at 90°00'00.0"
        [ ] Crank forward 10 turns, to hole 0
    [ ] Cut 3 at 180°00'00.0"
        [ ] Crank forward 10 turns, to hole 0
    [ ] Cut 4 at 270°00'00.0"
        [ ] Crank forward 10 turns, to hole 0
    [ ] Check: the work has made exactly one turn, so cut 1 should line up again

    36 divisions on a 40:1 head
    Exact, with the crank pin in the 18-hole ring.

        [ ] Lock the plate.
        [ ] Crank forward until the work turns, to take up the slack.
        [ ] Go on to a hole of the 18-hole ring, and seat the crank pin. Mark that hole 0.
    [ ] Cut 1 at 0°00'00.0"
        [ ] Crank forward 1 turn + 2 holes, to hole 2
    [ ] Cut 2 at 10°00'00.0"
    [ ] Cuts 3 to 35: before each one, repeat the counts that led to cut 2
        [ ] Crank forward 1 turn + 2 holes, to hole 16
    [ ] Cut 36 at 350°00'00.0"
        [ ] Crank forward 1 turn + 2 holes, to hole 0
    [ ] Check: the work has made exactly one turn, so cut 1 should line up again

    """
  with_tool(() => {
    expect run_command("-r 15,16,17,18,19,20 --short 4 36") == CommandResult { stdout: expected }
  })
}

test "`--short` prints every cut of a full circle whose moves differ" with scenarios {
  expected = """
    7 divisions on a 40:1 head
    Approximate, with the crank pin in the 20-hole ring.
    The worst cut is 11'34.3" from its true place.
    The moves differ, so that errors don't build up. Read each one.
    Ring worth making: 7 holes. It would be exact.

        [ ] Lock the plate.
        [ ] Crank forward until the work turns, to take up the slack.
        [ ] Go on to a hole of the 20-hole ring, and seat the crank pin. Mark that hole 0.
    [ ] Cut 1 at 0°00'00.0"
        [ ] Crank forward 5 turns + 14 holes, to hole 14
    [ ] Cut 2 at 51°25'42.9" (7'42.9" short)
        [ ] Crank forward 5 turns + 15 holes, to hole 9
    [ ] Cut 3 at 102°51'25.7" (11'34.3" past)
        [ ] Crank forward 5 turns + 14 holes, to hole 3
    [ ] Cut 4 at 154°17'08.6" (3'51.4" past)
        [ ] Crank forward 5 turns + 14 holes, to hole 17
    [ ] Cut 5 at 205°42'51.4" (3'51.4" short)
        [ ] Crank forward 5 turns + 14 holes, to hole 11
    [ ] Cut 6 at 257°08'34.3" (11'34.3" short)
        [ ] Crank forward 5 turns + 15 holes, to hole 6
    [ ] Cut 7 at 308°34'17.1" (7'42.9" past)
        [ ] Crank forward 5 turns + 14 holes, to hole 0
    [ ] Check: the work has made exactly one turn, so cut 1 should line up again

    """
  with_tool(() => {
    expect run_command("-r 20 --short 7") == CommandResult { stdout: expected }
  })
}

test "`--short` prints a job in full if a move that would be left out differs" with scenarios {
  // In the last two, only the move to cut 3 differs, and only the move to the last cut but one.
  job = each("-r 20 7", "{three_plates} 127", "-r 20 5x7", "-r 1 5x10.8d")
  with_tool(() => {
    page = page_for("--short {job}")
    expect page == page_for(job) and page[3].starts_with("The moves differ")
  })
}
