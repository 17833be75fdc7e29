// Rule 3 in NOTES.md: a source isn't judged by subjects that it never mentioned. Another source may
// be poor on those and good on the rest, and that's no reason to accuse either.
import copycat { Claims, analyze }
import random
import ./support/helpers { Sample, accuracy, members, with_copies }

test "subjects that only one source mentions count for nobody" (sample: Sample) {
  var claims = sample.claims()
  claims.correct("s0", "0", "0")
  before = analyze(claims)
  for extra in 0..50 { claims.add("s0", "extra {extra}", "x") }
  after = analyze(claims)
  for source in before.sources() {
    expect accuracy(after, source).is_near(accuracy(before, source), 0.001)
  }
}

test "what others say about other subjects doesn't move a source" {
  before = analyze(with_copies(9))
  var claims = with_copies(9)
  for subject in 0..40 {
    claims.add("north", "far {subject}", "p")
    claims.add("south", "far {subject}", if subject < 30 { "p" } else { "q" })
  }

  after = analyze(claims)
  for source in before.sources() {
    expect accuracy(after, source).is_near(accuracy(before, source), 0.001)
  }
}

test "a source isn't accused because another is poor on subjects that it never mentioned" {
  var claims = Claims.new()
  for at, source in ["atlas", "beacon", "compass", "wide"] {
    for subject in 0..100 {
      claims.add(source, "{subject}", if subject / 4 == at { "{source}'s own" } else { "a" })
    }
  }

  for source in ["atlas", "wide"] { claims.correct(source, "99", "a lucky match") }
  expect analyze(claims).pair("atlas", "wide")?.verdict == :independent

  for subject in 100..200 {
    claims.add("wide", "{subject}", "x{subject}")
    claims.add("far", "{subject}", "a")
    claims.confirm("{subject}", "a")
  }

  report = analyze(claims)
  expect report.pair("atlas", "wide")?.verdict == :independent and members(report).is_empty()
}

test "independent sources are never suspected for being better on some subjects than on others" {
  values = each(2, 5, 20)
  (near, far) = (each(0.85, 0.93, 0.98), each(0.5, 0.7))
  var rng = random.new(each(0..2)), claims = Claims.new()
  for (source, subjects, accuracy) in [
    ("wide", (0, 300), near),
    ("atlas", (0, 300), near),
    ("beacon", (0, 300), near),
    ("compass", (0, 300), near),
    ("wide", (300, 1000), far),
    ("digest", (300, 1000), 0.85),
    ("echo", (300, 1000), 0.85),
  ] {
    for subject in subjects.0..subjects.1 {
      error = if rng.chance(accuracy) { 0 } else { 1 + rng.below(values - 1) }
      claims.add(source, "{subject}", "{(subject + error) % values}")
    }
  }

  report = analyze(claims)
  for source in report.sources() {
    if report.pair("wide", source) is some(pair) { expect pair.verdict == :independent }
  }
}
