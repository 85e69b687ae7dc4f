// The command line. This is the only module that reads or prints anything.
import cli
import io
import system
import ./head { Gear, Head, Ratio, Ring, Slack }
import ./job { Job }
import ./notation
import ./report

type Words = List<Text> where it.size > 0

// Finds the crank turns and hole counts that divide a circle on a dividing head.
data Options {
  jobs: Words,  // divisions (57), an angle (12.5deg, 12d30m15s), or so many cuts of either (5x12d)
  rings: Words,  // the rings of one plate, such as 15,16,17. Repeat it for each plate
  gears: List<Text>,  // the teeth of each change gear, such as 24,24,28. Repeat it to add more
  ratio: Ratio = 40,  // turns of the crank for one turn of the work
  slack: Slack = 90,  // how far a backward move overshoots, in degrees of the crank
  largest_ring: Ring = 200,  // the most holes that you could drill in a new ring
  no_back_pin: Bool,  // your head has no back pin, so only use or suggest a ring that works alone
  short: Bool,  // print one line for cuts 3 to the last but one, if they repeat the move to cut 2
}

Options is cli.Cli {
  jobs as "JOB", rings as "-r --rings HOLES", gears as "--gears TEETH", slack as "--slack DEGREES"
}

// The same command line, with every value that a number was given. Options only keeps the last,
// since with lists there, the help would lose the defaults and invite repeats.
data AllValues {
  jobs: Words,
  rings: Words,
  gears: List<Text>,
  ratio: List<Ratio>,
  slack: List<Slack>,
  largest_ring: List<Ring>,
  no_back_pin: Bool,
  short: Bool,
}

AllValues is cli.Cli { jobs as "JOB", rings as "-r --rings" }

fn check_agree<T: Equal + Shown>(option: Literal, values: [T]) {
  other = values.first_where(value => value != values[0]) else return
  fail cli.invalid(
    "crank",
    "{option} applies to every job, so it can't be both {values[0]} and {other}",
  )
}

fn read_options() -> Options {
  options = cli.read<Options>("crank")
  given = cli.read<AllValues>("crank")
  check_agree("--ratio", given.ratio)
  check_agree("--slack", given.slack)
  check_agree("--largest-ring", given.largest_ring)
  options
}

type BadArgument { word: Text, problem: notation.Problem }

fn parse_each<T>(words: [Text], parse: fn(Str) -> T fails notation.Problem) -> List<T> {
  words.map(word => parse(word) catch problem { fail BadArgument { word, problem } })
}

fn parse_gears(words: [Text]) -> List<Gear> {
  var gears = List<Gear>()
  for word in words {
    notation.add_gears(edit gears, word) catch problem { fail BadArgument { word, problem } }
  }

  gears
}

fn parse_jobs(words: [Text]) -> List<Job> {
  jobs = parse_each(words, notation.parse_job)
  for at in 1..words.size {
    word = words[at]
    notation.check_separate(words[at - 1], word) catch problem {
      fail BadArgument { word, problem }
    }
  }

  jobs
}

fn run(options: Options) {
  plates = parse_each(options.rings, notation.parse_plate)
  head = Head {
    ratio: options.ratio,
    slack: options.slack,
    plates,
    has_back_pin: not options.no_back_pin,
    gears: parse_gears(options.gears),
  }

  for at, job in parse_jobs(options.jobs) {
    if at > 0 { Console.print("") }
    page = if options.short {
      report.short_lines(head, job, options.largest_ring)
    } else {
      report.lines(head, job, options.largest_ring)
    }

    for line in page { Console.print(line) }
  }
}

fn main() -> u8 {
  options = read_options() catch e { return cli.report(e) }
  run(options) catch BadArgument { word, problem } {
    message = "\"{word}\": {problem.message()}"
    return io.report(2, "crank: {system.unquoted_line(message)}")
  }

  0
}
