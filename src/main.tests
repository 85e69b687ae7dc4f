// These tests run the real main on a simulated machine.
import server/scenarios { CommandResult, run_command }
import ./fixtures { brown_and_sharpe, head_with }
import ./job { Job }
import ./machinist
import ./typing { GearedShop, Shop, Spelling, TypedJob, job_shapes }

// The Brown & Sharpe plates and the standard gears, as they're typed.
pub const two_plates = "-r 15,16,17,18,19,20 -r 21,23,27,29,31,33"
pub const three_plates = "{two_plates} -r 37,39,41,43,47,49"
pub const twelve_gears = "--gears 24,24,28,32,40,44,48,56,64,72,86,100"

pub fn with_tool(scene: fn()) { scenarios.run(main, autostart: false, scene) }

// Returns the lines that a command prints, which has to succeed.
pub fn page_for(arguments: Str) -> List<Text> {
  outcome = run_command(arguments)
  expect outcome.exit_code == 0 and outcome.stderr == ""
  outcome.stdout.lines().map(line => "{line}")
}

// Quotes a word, so that the signs for minutes and seconds reach the program.
fn quoted(word: Str) -> Text { "'" + word.replace("'", `'"'"'`) + "'" }

fn refusal(message: Str) -> CommandResult {
  CommandResult { exit_code: 2, stderr: "crank: {message}\n" }
}

test "a bad argument is named, and nothing else is printed" with scenarios {
  with_tool(() => {
    expect run_command("-r 15 6 1d75m")
      == refusal(`"1d75m": minutes and seconds have to be less than 60`)
    expect run_command("-r 15 -r 21,0 6")
      == refusal(`"21,0": expected hole counts from 1 to 10000, such as 15,16,17`)
  })
}

test "a command with no rings, no job or a ratio of 0 is refused" with scenarios {
  with_tool(() => {
    for arguments in ["", "6", "-r 15", "-r 15 6 --ratio 0"] {
      outcome = run_command(arguments)
      expect outcome.exit_code == 2 and outcome.stdout == ""
    }
  })
}

test "a second ratio is refused" with scenarios {
  with_tool(() => {
    expect run_command("-r 18 --ratio 40 36 --ratio 90 36")
      == refusal("--ratio applies to every job, so it can't be both 40 and 90 (see --help)")
  })
}

// The long names of the options that a record has, in the order of its help.
fn options_in<T: cli.Cli + Owned>() -> List<Text> {
  _ = cli.parse<T>("crank", ["--help"]) catch e {
    return e.help.filter_map(line => {
      "{line}".words().first_where(word => word.starts_with("--")).map(name => "{name}")
    })
  }

  panic("asking for help stops the reading")
}

test "both readings of the command line have the same options" {
  expect options_in<LastValues>().has("--ratio")
  expect options_in<LastValues>() == options_in<AllValues>()
}

test "no option in the help has a value ignored" with scenarios {
  with_tool(() => {
    var tried = 0
    for line in page_for("--help") {
      (names, some(_)) = line.trim().cut_text("  ") else continue
      [.., option, value] = names.words().list() else continue
      if value.starts_with("-") or line.ends_with("(can be repeated)") { continue }

      command = "-r 21,23 {option} 7 2x251"
      expect page_for("{command} {option}=07") == page_for(command)
      for more in ["{option} 9", "{option}=9 {option} 7", "{option} 7 {option} 9"] {
        outcome = run_command("{command} {more}")
        expect outcome.exit_code == 2 and outcome.stdout == "" and outcome.stderr.contains(option)
      }

      expect run_command("{option} 0 {command}") == run_command("{option} 0 -r 21,23 2x251")
      tried += 1
    }

    expect tried >= 3
  })
}

test "an angle with a space in it is refused" with scenarios {
  with_tool(() => {
    expect run_command("-r 18 5x12d 30m") == refusal(
      `"30m": this looks like the rest of "5x12d". Join the two, or write 2x30m for a separate job`
    )
  })
}

test "only the job just before counts as the start of an angle" with scenarios {
  with_tool(() => {
    expect run_command("-r 18 36 12d 30m").exit_code == 2
    expect run_command("-r 18 12d 36 30m").exit_code == 0
  })
}

test "angles that can't be joined are separate jobs" with scenarios {
  expected = """
    2 cuts 0°30'00.0" apart on a 40:1 head
    Exact, with the crank pin in the 18-hole ring.

        [ ] Lock the plate.
        [ ] Crank forward until the work turns, to take up the slack.
        [ ] Go on to a hole of the 18-hole ring, and seat the crank pin. Mark that hole 0.
    [ ] Cut 1 at 0°00'00.0"
        [ ] Crank forward 1 hole, to hole 1
    [ ] Cut 2 at 0°30'00.0"

    2 cuts 12°00'00.0" apart on a 40:1 head
    Exact, with the crank pin in the 18-hole ring.

        [ ] Lock the plate.
        [ ] Crank forward until the work turns, to take up the slack.
        [ ] Go on to a hole of the 18-hole ring, and seat the crank pin. Mark that hole 0.
    [ ] Cut 1 at 0°00'00.0"
        [ ] Crank forward 1 turn + 6 holes, to hole 6
    [ ] Cut 2 at 12°00'00.0"

    2 cuts 0°30'00.0" apart on a 40:1 head
    Exact, with the crank pin in the 18-hole ring.

        [ ] Lock the plate.
        [ ] Crank forward until the work turns, to take up the slack.
        [ ] Go on to a hole of the 18-hole ring, and seat the crank pin. Mark that hole 0.
    [ ] Cut 1 at 0°00'00.0"
        [ ] Crank forward 1 hole, to hole 1
    [ ] Cut 2 at 0°30'00.0"

    """
  with_tool(() => {
    expect run_command("-r 18 --ratio 40 --ratio 40 30m 12d 2x30m")
      == CommandResult { stdout: expected }
  })
}

test "two jobs print as they do alone, unless they could be one angle" with scenarios {
  shop = "-r 18 --largest-ring 3"
  shapes = job_shapes(each(Spelling.all))
  between = each("", "-r 18")
  with_tool(() => {
    alone = shapes.map(shape => run_command("{shop} {quoted(shape.word())}").stdout)
    for i, first in shapes {
      for j, second in shapes {
        outcome = run_command("{shop} {quoted(first.word())} {between} {quoted(second.word())}")
        if first.joins(second) {
          expect outcome.exit_code == 2 and outcome.stdout == ""
          expect outcome.stderr.contains("Join the two, or write 2x{second.word()} for")
        } else {
          expect outcome == CommandResult { stdout: "{alone[i]}\n{alone[j]}" }
        }
      }
    }
  })
}

test "divisions and an angle, each on one ring" with scenarios {
  expected = """
    3 divisions on a 40:1 head
    Exact, with the crank pin in the 15-hole ring.

        [ ] Lock the plate.
        [ ] Crank forward until the work turns, to take up the slack.
        [ ] Go on to a hole of the 15-hole ring, and seat the crank pin. Mark that hole 0.
    [ ] Cut 1 at 0°00'00.0"
        [ ] Crank forward 13 turns + 5 holes, to hole 5
    [ ] Cut 2 at 120°00'00.0"
        [ ] Crank forward 13 turns + 5 holes, to hole 10
    [ ] Cut 3 at 240°00'00.0"
        [ ] Crank forward 13 turns + 5 holes, to hole 0
    [ ] Check: the work has made exactly one turn, so cut 1 should line up again

    2 cuts 18°40'00.0" apart on a 40:1 head
    Exact, with the crank pin in the 27-hole ring.

        [ ] Lock the plate.
        [ ] Crank forward until the work turns, to take up the slack.
        [ ] Go on to a hole of the 27-hole ring, and seat the crank pin. Mark that hole 0.
    [ ] Cut 1 at 0°00'00.0"
        [ ] Crank forward 2 turns + 2 holes, to hole 2
    [ ] Cut 2 at 18°40'00.0"

    """
  with_tool(() => {
    expect run_command("-r 15,16 -r 27 3 18d40m") == CommandResult { stdout: expected }
  })
}

test "two rings, with a backward move" with scenarios {
  expected = """
    3 cuts 5°13'02.6" apart on a 40:1 head
    Exact, with the crank pin in the 33-hole ring and the back pin in the 23-hole ring.
    To move the plate, pull the back pin and leave the crank pin seated.
    Number the 33-hole ring the way that the crank goes forward, and the 23-hole ring the opposite way.

        [ ] Unlock the plate, and seat the back pin in the 23-hole ring. Mark that hole 0.
        [ ] Crank forward until the work turns, to take up the slack.
        [ ] Go on to a hole of the 33-hole ring, and seat the crank pin. Mark that hole 0.
    [ ] Cut 1 at 0°00'00.0"
        [ ] Crank forward 22 holes, to hole 22
        [ ] Plate back 5 holes, to hole 18
        [ ] Plate forward 3 holes, to hole 21, to take up the slack
    [ ] Cut 2 at 5°13'02.6"
        [ ] Crank forward 22 holes, to hole 11
        [ ] Plate back 5 holes, to hole 16
        [ ] Plate forward 3 holes, to hole 19, to take up the slack
    [ ] Cut 3 at 10°26'05.2"

    """
  with_tool(() => {
    expect run_command("-r 23,33 --slack 45 3x69") == CommandResult { stdout: expected }
  })
}

test "a two-ring page says how to number the holes" with scenarios {
  expected = """
    2 cuts 5°13'02.6" apart on a 40:1 head
    Exact, with the crank pin in the 21-hole ring and the back pin in the 23-hole ring.
    To move the plate, pull the back pin and leave the crank pin seated.
    Number the 21-hole ring the way that the crank goes forward, and the 23-hole ring the opposite way.

        [ ] Unlock the plate, and seat the back pin in the 23-hole ring. Mark that hole 0.
        [ ] Crank forward until the work turns, to take up the slack.
        [ ] Go on to a hole of the 21-hole ring, and seat the crank pin. Mark that hole 0.
    [ ] Cut 1 at 0°00'00.0"
        [ ] Crank forward 14 holes, to hole 14
        [ ] Plate back 8 holes, to hole 15
        [ ] Plate forward 6 holes, to hole 21, to take up the slack
    [ ] Cut 2 at 5°13'02.6"

    """
  with_tool(() => {
    expect run_command("-r 21,23 2x69") == CommandResult { stdout: expected }
  })
}

test "the holes that take up the slack count in a tie" with scenarios {
  with_tool(() => {
    // With the crank on 39 it's 21 + 34 + 13 holes, and on 49 it's 28 + 28 + 10.
    expect page_for("-r 39,49 364")[1].contains("crank pin in the 49-hole ring")

    // With less slack, it's 21 + 22 + 1 against 28 + 19 + 1.
    expect page_for("-r 39,49 --slack 1 364")[1].contains("crank pin in the 39-hole ring")
  })
}

test "an approximation gives each cut's error" with scenarios {
  expected = """
    3 divisions on a 40:1 head
    Approximate, with the crank pin in the 20-hole ring.
    The worst cut is 9'00.0" from its true place.
    The moves differ, so that errors don't build up. Read each one.
    Ring worth making: 3 holes. It would be exact.

        [ ] Lock the plate.
        [ ] Crank forward until the work turns, to take up the slack.
        [ ] Go on to a hole of the 20-hole ring, and seat the crank pin. Mark that hole 0.
    [ ] Cut 1 at 0°00'00.0"
        [ ] Crank forward 13 turns + 7 holes, to hole 7
    [ ] Cut 2 at 120°00'00.0" (9'00.0" past)
        [ ] Crank forward 13 turns + 6 holes, to hole 13
    [ ] Cut 3 at 240°00'00.0" (9'00.0" short)
        [ ] Crank forward 13 turns + 7 holes, to hole 0
    [ ] Check: the work has made exactly one turn, so cut 1 should line up again

    """
  with_tool(() => {
    expect run_command("-r 16 -r 20 3") == CommandResult { stdout: expected }
  })
}

test "cuts that fall in the same place get a warning" with scenarios {
  with_tool(() => {
    printed = run_command("-r 4 --ratio 1 5").stdout
    expect printed.contains("Warning: these rings are so coarse")
    expect printed.count("Don't move.") == 1
  })
}

test "cuts that come round onto an earlier one get a warning" with scenarios {
  word = each("359.9d", "3x179.9d", "13x29.99d")
  with_tool(() => {
    expect run_command("-r 15 {word}").stdout.contains("Warning: these rings are so coarse")
  })
}

test "no cut is announced after the last one" with scenarios {
  with_tool(() => {
    page = page_for("-r 15 2000")
    expect page[page.size - 3].starts_with("[ ] Cut 2000 ")
    expect page[page.size - 2] == "    [ ] Don't move. No other hole is nearer."
  })
}

test "a spacing that's nearly nothing, or nearly a turn, isn't headed as zero" with scenarios {
  with_tool(() => {
    expect page_for("-r 15 0.04s")[0] == `2 cuts under 0.1" apart on a 40:1 head`
    expect page_for("-r 15 0.05s")[0] == `2 cuts 0°00'00.1" apart on a 40:1 head`
    expect page_for("-r 15 359d59m59.94s")[0] == `2 cuts 359°59'59.9" apart on a 40:1 head`
    expect page_for("-r 15 359d59m59.95s")[0] == `2 cuts over 359°59'59.9" apart on a 40:1 head`
  })
}

test "with no back pin, a job that needs two rings is approximate" with scenarios {
  expected = """
    3 cuts 5°13'02.6" apart on a 40:1 head
    Approximate, with the crank pin in the 19-hole ring.
    The worst cut is 49.4" from its true place.
    Ring worth making: 69 holes. It would be exact.

        [ ] Lock the plate.
        [ ] Crank forward until the work turns, to take up the slack.
        [ ] Go on to a hole of the 19-hole ring, and seat the crank pin. Mark that hole 0.
    [ ] Cut 1 at 0°00'00.0"
        [ ] Crank forward 11 holes, to hole 11
    [ ] Cut 2 at 5°13'02.6" (24.7" short)
        [ ] Crank forward 11 holes, to hole 3
    [ ] Cut 3 at 10°26'05.2" (49.4" short)

    """
  with_tool(() => {
    expect run_command("{two_plates} --no-back-pin 3x69") == CommandResult { stdout: expected }
  })
}

test "with no back pin, one ring can still be exact" with scenarios {
  expected = """
    3 divisions on a 40:1 head
    Exact, with the crank pin in the 15-hole ring.

        [ ] Lock the plate.
        [ ] Crank forward until the work turns, to take up the slack.
        [ ] Go on to a hole of the 15-hole ring, and seat the crank pin. Mark that hole 0.
    [ ] Cut 1 at 0°00'00.0"
        [ ] Crank forward 13 turns + 5 holes, to hole 5
    [ ] Cut 2 at 120°00'00.0"
        [ ] Crank forward 13 turns + 5 holes, to hole 10
    [ ] Cut 3 at 240°00'00.0"
        [ ] Crank forward 13 turns + 5 holes, to hole 0
    [ ] Check: the work has made exactly one turn, so cut 1 should line up again

    """
  with_tool(() => {
    expect run_command("{two_plates} --no-back-pin 3") == CommandResult { stdout: expected }
  })
}

test "`--no-back-pin` is in the help, and takes no value" with scenarios {
  with_tool(() => {
    expect run_command("--help").stdout.contains("--no-back-pin")
    outcome = run_command("-r 15 --no-back-pin=yes 6")
    expect outcome.exit_code == 2 and outcome.stdout == ""
  })
}

test "`--gears` is in the help, and a bad list of them is named" with scenarios {
  with_tool(() => {
    expect run_command("--help").stdout.contains("--gears TEETH")
    expect run_command("-r 15 --gears 24,0,56 127")
      == refusal(`"24,0,56": expected tooth counts from 1 to 1000, such as 24,24,28`)
    expect run_command("-r 15 {"--gears 24 ".repeat(29)} --gears 28,32 127")
      == refusal(`"28,32": at most 30 gears can be listed in all`)
  })
}

test "`--short` is in the help, and takes no value" with scenarios {
  with_tool(() => {
    expect run_command("--help").stdout.contains("--short")
    outcome = run_command("-r 15 --short=yes 6")
    expect outcome.exit_code == 2 and outcome.stdout == ""
  })
}

test "a page warns of coarse rings, and says when not to move" with scenarios {
  expected = """
    5 divisions on a 1:1 head
    Approximate, with the crank pin in the 4-hole ring.
    The worst cut is 36°00'00.0" from its true place.
    The moves differ, so that errors don't build up. Read each one.
    Warning: these rings are so coarse that some cuts fall in the same place.
    Ring worth making: 5 holes. It would be exact.

        [ ] Lock the plate.
        [ ] Crank forward until the work turns, to take up the slack.
        [ ] Go on to a hole of the 4-hole ring, and seat the crank pin. Mark that hole 0.
    [ ] Cut 1 at 0°00'00.0"
        [ ] Crank forward 1 hole, to hole 1
    [ ] Cut 2 at 72°00'00.0" (18°00'00.0" past)
        [ ] Crank forward 1 hole, to hole 2
    [ ] Cut 3 at 144°00'00.0" (36°00'00.0" past)
        [ ] Don't move. No other hole is nearer.
    [ ] Cut 4 at 216°00'00.0" (36°00'00.0" short)
        [ ] Crank forward 1 hole, to hole 3
    [ ] Cut 5 at 288°00'00.0" (18°00'00.0" short)
        [ ] Crank forward 1 hole, to hole 0
    [ ] Check: the work has made exactly one turn, so cut 1 should line up again

    """
  with_tool(() => {
    expect run_command("-r 4 --ratio 1 5") == CommandResult { stdout: expected }
  })
}

test "slack of over a turn is counted in turns and holes" with scenarios {
  expected = """
    2 cuts 5°13'02.6" apart on a 40:1 head
    Exact, with the crank pin in the 33-hole ring and the back pin in the 23-hole ring.
    To move the plate, pull the back pin and leave the crank pin seated.
    Number the 33-hole ring the way that the crank goes forward, and the 23-hole ring the opposite way.

        [ ] Unlock the plate, and seat the back pin in the 23-hole ring. Mark that hole 0.
        [ ] Crank forward until the work turns, to take up the slack.
        [ ] Go on to a hole of the 33-hole ring, and seat the crank pin. Mark that hole 0.
    [ ] Cut 1 at 0°00'00.0"
        [ ] Crank forward 22 holes, to hole 22
        [ ] Plate back 1 turn + 5 holes, to hole 18
        [ ] Plate forward 1 turn + 3 holes, to hole 21, to take up the slack
    [ ] Cut 2 at 5°13'02.6"

    """
  with_tool(() => {
    expect run_command("-r 23,33 --slack 400 2x69") == CommandResult { stdout: expected }
  })
}

test "cuts at an angle may come to one turn, or go on past it" with scenarios {
  expected = """
    3 divisions on a 40:1 head
    Exact, with the crank pin in the 18-hole ring.

        [ ] Lock the plate.
        [ ] Crank forward until the work turns, to take up the slack.
        [ ] Go on to a hole of the 18-hole ring, and seat the crank pin. Mark that hole 0.
    [ ] Cut 1 at 0°00'00.0"
        [ ] Crank forward 13 turns + 6 holes, to hole 6
    [ ] Cut 2 at 120°00'00.0"
        [ ] Crank forward 13 turns + 6 holes, to hole 12
    [ ] Cut 3 at 240°00'00.0"
        [ ] Crank forward 13 turns + 6 holes, to hole 0
    [ ] Check: the work has made exactly one turn, so cut 1 should line up again

    4 cuts 150°30'00.0" apart on a 40:1 head
    Exact, with the crank pin in the 18-hole ring.

        [ ] Lock the plate.
        [ ] Crank forward until the work turns, to take up the slack.
        [ ] Go on to a hole of the 18-hole ring, and seat the crank pin. Mark that hole 0.
    [ ] Cut 1 at 0°00'00.0"
        [ ] Crank forward 16 turns + 13 holes, to hole 13
    [ ] Cut 2 at 150°30'00.0"
        [ ] Crank forward 16 turns + 13 holes, to hole 8
    [ ] Cut 3 at 301°00'00.0"
        [ ] Crank forward 16 turns + 13 holes, to hole 3
    [ ] Cut 4 at 91°30'00.0"

    """
  with_tool(() => {
    expect run_command("-r 18 3x120d {quoted("4x150°30'")}") == CommandResult { stdout: expected }
  })
}

test "a second slack is refused" with scenarios {
  with_tool(() => {
    expect run_command("-r 18 --slack 45 36 --slack 90")
      == refusal("--slack applies to every job, so it can't be both 45 and 90 (see --help)")
  })
}

test "the help lists every option, with its limits and its default" with scenarios {
  expected = """
    usage: crank [options] JOB...
    Finds the crank turns and hole counts that divide a circle on a dividing head.
      JOB                divisions (57), an angle (12.5deg, 12d30m15s), or so many cuts of either (5x12d)
      -r, --rings HOLES  the rings of one plate, such as 15,16,17. Repeat it for each plate (required) (can be repeated)
      --gears TEETH      the teeth of each change gear, such as 24,24,28. Repeat it to add more (can be repeated)
      --ratio N          turns of the crank for one turn of the work (1 to 10000) (40 by default)
      --slack DEGREES    how far a backward move overshoots, in degrees of the crank (1 to 3600000) (90 by default)
      --largest-ring N   the most holes that you could drill in a new ring (1 to 10000) (200 by default)
      --no-back-pin      your head has no back pin, so only use or suggest a ring that works alone
      --short            print one line for cuts 3 to the last but one, if they repeat the move to cut 2
      -h, --help

    """
  with_tool(() => {
    expect run_command("--help") == CommandResult { stdout: expected }
  })
}

test "a machinist can follow the page for any typed job" (shop: Shop, typed: TypedJob)
    with scenarios {
  arguments = "{shop.words()} {quoted(typed.word())}"
  with_tool(() => match typed.meaning() {
    some(job) => machinist.check_page(page_for(arguments), shop.head(), job, shop.largest_ring)
    none => { expect run_command(arguments).exit_code == 2 }
  })
}

test "a machinist can follow the page for any typed job with any typed gears" (
  geared: GearedShop,
  typed: TypedJob,
) with scenarios {
  job = typed.meaning() else return
  with_tool(() => {
    page = page_for("{geared.words()} {quoted(typed.word())}")
    machinist.check_page(page, geared.head(), job, geared.shop.largest_ring)
  })
}

test "the defaults are a 40:1 head, 90 degrees of slack and new rings of up to 200" with scenarios {
  (word, job) = each(
    ("69", Job { cuts: 69, part: 1, whole: 69 }),
    ("199", Job { cuts: 199, part: 1, whole: 199 }),
    ("3x201", Job { cuts: 3, part: 1, whole: 201 }),
    ("9x12d34m56.7s", Job { cuts: 9, part: 452_967, whole: 12_960_000 }),
  )

  with_tool(() => {
    machinist.check_page(
      page_for("{three_plates} {word}"),
      brown_and_sharpe(),
      job,
      largest_ring: 200,
    )
  })
}

test "cuts that are typed as an angle, and come to one turn, are a full circle" with scenarios {
  (word, cuts) = each(
    ("12x30deg", 12),
    ("2x180d", 2),
    ("180d", 2),
    ("16x22.5deg", 16),
    ("64x5d37m30s", 64),
    ("512x42m11.25s", 512),
    ("7x7", 7),
  )

  // Each ring is exact for some of them, and approximate for the others.
  ring = each(16, 7)
  with_tool(() => {
    page = page_for("-r {ring} --ratio 3 --largest-ring 9 {word}")
    expect page[0].starts_with("{cuts} divisions") and page[page.size - 1].starts_with("[ ] Check")
    machinist.check_page(page, head_with([[ring]], 3), Job.divisions(cuts), largest_ring: 9)
  })
}

test "cuts that don't come to exactly one turn end with the last cut" with scenarios {
  word = each("11x30d", "13x30d", "24x30d", "12x60d", "12x30d0.000000000001s", "7x51.428571428571d")
  with_tool(() => {
    page = page_for("-r 15 {word}")
    expect page[0].contains("apart") and page[page.size - 1].starts_with("[ ] Cut")
  })
}
