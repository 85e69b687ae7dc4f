// The number theory behind `Job.least_factor`.
part of job

// A common divisor of two numbers `a` and `b` that's also `x * a + y * b`.
spec data Bezout { divisor: Int, x: Int, y: Int, a_times: Int, b_times: Int }

spec fn bezout(a: Int, b: Int) -> Bezout {
  require a > 0, b >= 0
  claim result.divisor > 0 and result.divisor == result.x * a + result.y * b
  claim a == result.a_times * result.divisor and b == result.b_times * result.divisor
  decreases b

  if b == 0 {
    return Bezout { divisor: a, x: 1, y: 0, a_times: 1, b_times: 0 }
  }

  rest = bezout(b, a % b)
  Bezout {
    divisor: rest.divisor,
    x: rest.y,
    y: rest.x - a / b * rest.y,
    a_times: a / b * rest.a_times + rest.b_times,
    b_times: rest.a_times,
  }
}

// Each of the two divides the other.
proof fn gcd_is_bezouts(a: Parts, b: Parts) { claim a.gcd(b) == bezout(a, b).divisor }

// `n` times the fraction `part / whole` is a whole number just when its lowest denominator divides
// `n`.
pub proof fn lowest_terms(whole: Parts, part: Parts, lowest: Int, n: Int) {
  require lowest == whole / whole.gcd(part), n >= 0
  claim 0 < lowest <= whole
  claim (part * n % whole == 0) == (n % lowest == 0)

  found = bezout(whole, part)
  gcd_is_bezouts(whole, part)

  if part * n % whole == 0 {
    turns = part * n / whole
    division_is_unique(n, lowest, found.x * n + found.y * turns, 0)
  }
}

proof fn factors_are_multiples(job: Job, known: Parts, divisions: Int, least: Int, factor: Int) {
  require divisions == job.whole / job.whole.gcd(job.part)
  require least == divisions / divisions.gcd(known), factor >= 0
  claim least > 0
  claim job.comes_round(known * factor) == (factor % least == 0)

  lowest_terms(job.whole, job.part, divisions, known * factor)
  lowest_terms(divisions, known, least, factor)
}
