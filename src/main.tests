// These tests run the real main on a simulated machine, and check how it reads the command line.
// With the same helpers, ring_pages.tests, geared_pages.tests, advice_pages.tests and
// short_pages.tests check what it prints.
import server/scenarios { CommandResult, run_command }
import ./fixtures { brown_and_sharpe, head_with }
import ./inspector
import ./job { Job }
import ./typing { GearedShop, Shop, Spelling, TypedJob, job_shapes }

// The Brown & Sharpe plates and the standard gears, as they're typed.
pub const two_plates = "-r 15,16,17,18,19,20 -r 21,23,27,29,31,33"
pub const three_plates = "{two_plates} -r 37,39,41,43,47,49"
pub const twelve_gears = "--gears 24,24,28,32,40,44,48,56,64,72,86,100"

pub fn with_tool(scene: fn()) { scenarios.run(main, autostart: false, scene) }

// Returns the lines that a command prints, which has to succeed.
pub fn page_for(arguments: Str) -> List<Text> {
  outcome = run_command(arguments)
  expect outcome.exit_code == 0 and outcome.stderr == ""
  outcome.stdout.lines().map(line => "{line}")
}

// Quotes a word, so that the signs for minutes and seconds reach the program.
pub fn quoted(word: Str) -> Text { "'" + word.replace("'", `'"'"'`) + "'" }

fn refusal(message: Str) -> CommandResult {
  CommandResult { exit_code: 2, stderr: "crank: {message}\n" }
}

// The help and the options.

test "the help lists every option, with its limits and its default" with scenarios {
  expected = """
    usage: crank [options] JOB...
    Finds the crank turns and hole counts that divide a circle on a dividing head.
      JOB                divisions (57), an angle (12.5deg, 12d30m15s), or so many cuts of either (5x12d)
      -r, --rings HOLES  the rings of one plate, such as 15,16,17. Repeat it for each plate (required) (can be repeated)
      --gears TEETH      the teeth of each change gear, such as 24,24,28. Repeat it to add more (can be repeated)
      --ratio N          turns of the crank for one turn of the work (1 to 10000) (40 by default)
      --slack DEGREES    how far a backward move overshoots, in degrees of the crank (1 to 3600000) (90 by default)
      --largest-ring N   the most holes that you could drill in a new ring (1 to 10000) (200 by default)
      --no-back-pin      your head has no back pin, so only use or suggest a ring that works alone
      --short            print one line for cuts 3 to the last but one, if they repeat the move to cut 2
      -h, --help

    """
  with_tool(() => {
    expect run_command("--help") == CommandResult { stdout: expected }
  })
}

test "`--no-back-pin` is in the help, and takes no value" with scenarios {
  with_tool(() => {
    expect run_command("--help").stdout.contains("--no-back-pin")
    outcome = run_command("-r 15 --no-back-pin=yes 6")
    expect outcome.exit_code == 2 and outcome.stdout == ""
  })
}

test "`--short` is in the help, and takes no value" with scenarios {
  with_tool(() => {
    expect run_command("--help").stdout.contains("--short")
    outcome = run_command("-r 15 --short=yes 6")
    expect outcome.exit_code == 2 and outcome.stdout == ""
  })
}

// The long names of the options that a record has, in the order of its help.
fn options_in<T: cli.Cli + Owned>() -> List<Text> {
  _ = cli.parse<T>("crank", ["--help"]) catch e {
    return e.help.filter_map(line => {
      "{line}".words().first_where(word => word.starts_with("--")).map(name => "{name}")
    })
  }

  panic("asking for help stops the reading")
}

test "both readings of the command line have the same options" {
  expect options_in<LastValues>().has("--ratio")
  expect options_in<LastValues>() == options_in<AllValues>()
}

// Bad arguments.

test "a bad argument is named, and nothing else is printed" with scenarios {
  with_tool(() => {
    expect run_command("-r 15 6 1d75m")
      == refusal(`"1d75m": minutes and seconds have to be less than 60`)
    expect run_command("-r 15 -r 21,0 6")
      == refusal(`"21,0": expected hole counts from 1 to 10000, such as 15,16,17`)
  })
}

test "a command with no rings, no job or a ratio of 0 is refused" with scenarios {
  with_tool(() => {
    for arguments in ["", "6", "-r 15", "-r 15 6 --ratio 0"] {
      outcome = run_command(arguments)
      expect outcome.exit_code == 2 and outcome.stdout == ""
    }
  })
}

test "`--gears` is in the help, and a bad list of them is named" with scenarios {
  with_tool(() => {
    expect run_command("--help").stdout.contains("--gears TEETH")
    expect run_command("-r 15 --gears 24,0,56 127")
      == refusal(`"24,0,56": expected tooth counts from 1 to 1000, such as 24,24,28`)
    expect run_command("-r 15 {"--gears 24 ".repeat(29)} --gears 28,32 127")
      == refusal(`"28,32": at most 30 gears can be listed in all`)
  })
}

// Two values of one option.

test "a second ratio is refused" with scenarios {
  with_tool(() => {
    expect run_command("-r 18 --ratio 40 36 --ratio 90 36")
      == refusal("--ratio applies to every job, so it can't be both 40 and 90 (see --help)")
  })
}

test "a second slack is refused" with scenarios {
  with_tool(() => {
    expect run_command("-r 18 --slack 45 36 --slack 90")
      == refusal("--slack applies to every job, so it can't be both 45 and 90 (see --help)")
  })
}

test "no option in the help has a value ignored" with scenarios {
  with_tool(() => {
    var tried = 0
    for line in page_for("--help") {
      (names, some(_)) = line.trim().cut_text("  ") else continue
      [.., option, value] = names.words().list() else continue
      if value.starts_with("-") or line.ends_with("(can be repeated)") { continue }

      command = "-r 21,23 {option} 7 2x251"
      expect page_for("{command} {option}=07") == page_for(command)
      for more in ["{option} 9", "{option}=9 {option} 7", "{option} 7 {option} 9"] {
        outcome = run_command("{command} {more}")
        expect outcome.exit_code == 2 and outcome.stdout == "" and outcome.stderr.contains(option)
      }

      expect run_command("{option} 0 {command}") == run_command("{option} 0 -r 21,23 2x251")
      tried += 1
    }

    expect tried >= 3
  })
}

// Jobs that could be one angle with a space in it.

test "an angle with a space in it is refused" with scenarios {
  with_tool(() => {
    expect run_command("-r 18 5x12d 30m") == refusal(
      `"30m": this looks like the rest of "5x12d". Join the two, or write 2x30m for a separate job`
    )
  })
}

test "only the job just before counts as the start of an angle" with scenarios {
  with_tool(() => {
    expect run_command("-r 18 36 12d 30m").exit_code == 2
    expect run_command("-r 18 12d 36 30m").exit_code == 0
  })
}

test "angles that can't be joined are separate jobs" with scenarios {
  expected = """
    2 cuts 0°30'00.0" apart on a 40:1 head
    Exact, with the crank pin in the 18-hole ring.

        [ ] Lock the plate.
        [ ] Crank forward until the work turns, to take up the slack.
        [ ] Go on to a hole of the 18-hole ring, and seat the crank pin. Mark that hole 0.
    [ ] Cut 1 at 0°00'00.0"
        [ ] Crank forward 1 hole, to hole 1
    [ ] Cut 2 at 0°30'00.0"

    2 cuts 12°00'00.0" apart on a 40:1 head
    Exact, with the crank pin in the 18-hole ring.

        [ ] Lock the plate.
        [ ] Crank forward until the work turns, to take up the slack.
        [ ] Go on to a hole of the 18-hole ring, and seat the crank pin. Mark that hole 0.
    [ ] Cut 1 at 0°00'00.0"
        [ ] Crank forward 1 turn + 6 holes, to hole 6
    [ ] Cut 2 at 12°00'00.0"

    2 cuts 0°30'00.0" apart on a 40:1 head
    Exact, with the crank pin in the 18-hole ring.

        [ ] Lock the plate.
        [ ] Crank forward until the work turns, to take up the slack.
        [ ] Go on to a hole of the 18-hole ring, and seat the crank pin. Mark that hole 0.
    [ ] Cut 1 at 0°00'00.0"
        [ ] Crank forward 1 hole, to hole 1
    [ ] Cut 2 at 0°30'00.0"

    """
  with_tool(() => {
    expect run_command("-r 18 --ratio 40 --ratio 40 30m 12d 2x30m")
      == CommandResult { stdout: expected }
  })
}

test "two jobs print as they do alone, unless they could be one angle" with scenarios {
  shop = "-r 18 --largest-ring 3"
  shapes = job_shapes(each(Spelling.all))
  between = each("", "-r 18")
  with_tool(() => {
    alone = shapes.map(shape => run_command("{shop} {quoted(shape.word())}").stdout)
    for i, first in shapes {
      for j, second in shapes {
        outcome = run_command("{shop} {quoted(first.word())} {between} {quoted(second.word())}")
        if first.joins(second) {
          expect outcome.exit_code == 2 and outcome.stdout == ""
          expect outcome.stderr.contains("Join the two, or write 2x{second.word()} for")
        } else {
          expect outcome == CommandResult { stdout: "{alone[i]}\n{alone[j]}" }
        }
      }
    }
  })
}

// What's typed is the job that the model machinist gets.

test "a machinist can follow the page for any typed job" (shop: Shop, typed: TypedJob)
    with scenarios {
  arguments = "{shop.words()} {quoted(typed.word())}"
  with_tool(() => match typed.meaning() {
    some(job) => inspector.check_page(page_for(arguments), shop.head(), job, shop.largest_ring)
    none => { expect run_command(arguments).exit_code == 2 }
  })
}

test "a machinist can follow the page for any typed job with any typed gears" (
  geared: GearedShop,
  typed: TypedJob,
) with scenarios {
  job = typed.meaning() else return
  with_tool(() => {
    page = page_for("{geared.words()} {quoted(typed.word())}")
    inspector.check_page(page, geared.head(), job, geared.shop.largest_ring)
  })
}

test "the defaults are a 40:1 head, 90 degrees of slack and new rings of up to 200" with scenarios {
  (word, job) = each(
    ("69", Job { cuts: 69, part: 1, whole: 69 }),
    ("199", Job { cuts: 199, part: 1, whole: 199 }),
    ("3x201", Job { cuts: 3, part: 1, whole: 201 }),
    ("9x12d34m56.7s", Job { cuts: 9, part: 452_967, whole: 12_960_000 }),
  )

  with_tool(() => {
    inspector.check_page(
      page_for("{three_plates} {word}"),
      brown_and_sharpe(),
      job,
      largest_ring: 200,
    )
  })
}

test "cuts that are typed as an angle, and come to one turn, are a full circle" with scenarios {
  (word, cuts) = each(
    ("12x30deg", 12),
    ("2x180d", 2),
    ("180d", 2),
    ("16x22.5deg", 16),
    ("64x5d37m30s", 64),
    ("512x42m11.25s", 512),
    ("7x7", 7),
  )

  // Each ring is exact for some of them, and approximate for the others.
  ring = each(16, 7)
  with_tool(() => {
    page = page_for("-r {ring} --ratio 3 --largest-ring 9 {word}")
    expect page[0].starts_with("{cuts} divisions") and page[page.size - 1].starts_with("[ ] Check")
    inspector.check_page(page, head_with([[ring]], 3), Job.divisions(cuts), largest_ring: 9)
  })
}
