import ./typing { TypedJob }

fn seconds_apart(seconds: Int, cuts: CutCount = 2) -> Job {
  Job { cuts, part: seconds * 1_000_000_000_000, whole: finest_division }
}

test "a plate is a list of hole counts" {
  expect parse_plate("15,16, 17") == Plate { rings: [15, 16, 17] }
  expect parse_plate("1,10000") == Plate { rings: [1, 10_000] }
  expect parse_plate(each("", "15,", "0", "-3", "10001", "1.5", "15 16")) fails :bad_ring
}

fn gears_in(lists: [Str]) -> List<Gear> {
  var gears = List<Gear>()
  for text in lists { add_gears(edit gears, text) }
  gears
}

test "gears are lists of tooth counts, and a number that's listed twice is two gears" {
  expect gears_in(["24,24, 28", "1,1000,24"]) == [24, 24, 28, 1, 1000, 24]
  expect gears_in([each("", "24,", "0", "-3", "+3", "1001", "1.5", "24 28")]) fails :bad_gear
}

test "there can be 30 gears in all" {
  ten = "1,2,3,4,5,6,7,8,9,10"
  expect gears_in([ten, ten, ten]).size == 30
  expect gears_in([ten, ten, ten, "1"]) fails :too_many_gears
}

test "a bare number is a full set of divisions" {
  expect parse_job("57") == Job { cuts: 57, part: 1, whole: 57 }
  expect parse_job("1000000").cuts == 1_000_000
}

test "an angle can be written in several ways" {
  written = each("12.5deg", "12.5d", "12.5°", "12d30m", "12°30'", "012D30M00S", "750m", "45000\"")
  expect parse_job(written) == seconds_apart(45_000)
}

test "decimals are read exactly" {
  expect parse_job("0.000000000001s").part == 1
  expect parse_job("359d59m59.999999999999s").part == finest_division - 1
}

test "a number of cuts can come first" {
  expect parse_job("5x57") == Job { cuts: 5, part: 1, whole: 57 }
  expect parse_job("5X1d") == seconds_apart(3600, cuts: 5)
}

type Seconds = Int where 1 <= it < 360 * 3600

test "any degrees, minutes and seconds are read" (seconds: Seconds) {
  expect parse_job("{seconds / 3600}d{seconds / 60 % 60}m{seconds % 60}s") == seconds_apart(seconds)
}

test "any typed job is read as what it means" (typed: TypedJob) {
  meant = typed.meaning() else {
    expect parse_job(typed.word()) fails :angle_out_of_range
    return
  }

  job = parse_job(typed.word())
  expect job.cuts == meant.cuts
  expect i128(job.part) * meant.whole == i128(meant.part) * job.whole
}

test "any divisions whose angle can be typed exactly are a full circle when it is" {
  for cuts in 2..=max_cuts {
    if finest_division % cuts != 0 { continue }

    trillionths = finest_division / cuts
    seconds = "{trillionths / 1_000_000_000_000}.{(trillionths % 1_000_000_000_000).zero_pad(12)}"
    expect parse_job("{cuts}x{seconds}s").is_full_circle()
    expect parse_job("{cuts}x{seconds}s").move_count() == cuts
  }
}

test "a job that's unclear is refused" {
  for text in ["", "12.5", "d", "-5d", "12d30", "30m12d", "1d1d", "1.5d30m", "1.d", "x5", "2x3x4"] {
    expect parse_job(text) fails :bad_job
  }
}

test "a number that's out of range is refused" {
  for text in ["0", "1", "1000001", "99999999999999999999", "1x5d"] {
    expect parse_job(text) fails :bad_count
  }

  for text in ["0d", "360d", "21600m", "9000000d", "99999999999999999999d"] {
    expect parse_job(text) fails :angle_out_of_range
  }

  expect parse_job(each("1d60m", "1m60s")) fails :over_sixty
  expect parse_job("1.0000000000001d") fails :too_precise
}

test "no text makes a reader panic" (text: Text) {
  _ = parse_job(text) catch _ {}
  _ = parse_plate(text) catch _ {}
  _ = gears_in([text]) catch _ {}
}
