// The command line. This is the only module that reads or prints anything.
import cli
import io
import system
import ./head { Gear, Head, Plate, Ratio, Ring, Slack }
import ./job { Job }
import ./notation
import ./report

type Words = List<Text> where it.size > 0

// Finds the crank turns and hole counts that divide a circle on a dividing head.
data Options<Numbers> {
  jobs: Words,  // divisions (57), an angle (12.5deg, 12d30m15s), or so many cuts of either (5x12d)
  rings: Words,  // the rings of one plate, such as 15,16,17. Repeat it for each plate
  gears: List<Text>,  // the teeth of each change gear, such as 24,24,28. Repeat it to add more
  numbers: Numbers,
  no_back_pin: Bool,  // your head has no back pin, so only use or suggest a ring that works alone
  short: Bool,  // print one line for cuts 3 to the last but one, if they repeat the move to cut 2
}

Options<Numbers: cli.Cli> is cli.Cli {
  jobs as "JOB", rings as "-r --rings HOLES", gears as "--gears TEETH"
}

// The options that take one number. If one is repeated, this keeps its last value.
data LastValues {
  ratio: Ratio = 40,         // turns of the crank for one turn of the work
  slack: Slack = 90,         // how far a backward move overshoots, in degrees of the crank
  largest_ring: Ring = 200,  // the most holes that you could drill in a new ring
}

LastValues is cli.Cli { slack as "--slack DEGREES" }

// The same options are read again as lists, to refuse values that differ. Lists alone won't do,
// since the help would lose the defaults and invite repeats. A test fails if an option is left out
// of either record, or out of `read_options`.
data AllValues { ratio: List<Ratio>, slack: List<Slack>, largest_ring: List<Ring> }

AllValues is cli.Cli

fn check_agree<T: Equal + Shown>(option: Literal, values: [T]) {
  other = values.first_where(value => value != values[0]) else return
  fail cli.invalid(
    "crank",
    "{option} applies to every job, so it can't be both {values[0]} and {other}",
  )
}

fn read_options() -> Options<LastValues> {
  options = cli.read<Options<LastValues>>("crank")
  given = cli.read<Options<AllValues>>("crank").numbers
  check_agree("--ratio", given.ratio)
  check_agree("--slack", given.slack)
  check_agree("--largest-ring", given.largest_ring)
  options
}

type BadArgument { word: Text, problem: notation.Problem }

// Any problem that `parse` finds is blamed on this word of the command line.
fn blaming<T>(word: Text, parse: fn() -> T fails notation.Problem) -> T {
  parse() catch problem { fail BadArgument { word, problem } }
}

fn parse_plates(words: [Text]) -> List<Plate> {
  words.map(word => blaming(word, () => notation.parse_plate(word)))
}

fn parse_gears(words: [Text]) -> List<Gear> {
  var gears = List<Gear>()
  for word in words { blaming(word, () => notation.add_gears(edit gears, word)) }
  gears
}

fn parse_jobs(words: [Text]) -> List<Job> {
  jobs = words.map(word => blaming(word, () => notation.parse_job(word)))
  for at in 1..words.size {
    blaming(words[at], () => notation.check_separate(words[at - 1], words[at]))
  }

  jobs
}

fn run(options: Options<LastValues>) {
  LastValues { ratio, slack, largest_ring } = options.numbers
  plates = parse_plates(options.rings)
  gears = parse_gears(options.gears)
  head = Head { ratio, slack, plates, has_back_pin: not options.no_back_pin, gears }
  for at, job in parse_jobs(options.jobs) {
    if at > 0 { Console.print("") }
    page = if options.short {
      report.short_lines(head, job, largest_ring)
    } else {
      report.lines(head, job, largest_ring)
    }

    for line in page { Console.print(line) }
  }
}

fn main() -> u8 {
  options = read_options() catch e { return cli.report(e) }
  run(options) catch BadArgument { word, problem } {
    message = "\"{word}\": {problem.message()}"
    return io.report(2, "crank: {system.unquoted_line(message)}")
  }

  0
}
