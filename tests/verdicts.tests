// What it takes to call two sources dependent, and the claims that are listed for it, by rule 5 in
// NOTES.md.
import copycat { Options, Pair, analyze }
import ./support/helpers { Sample, grid, pair, with_copies }

test "a copier is found, and its shared mistakes are listed first" {
  found = pair(analyze(with_copies(1)), "first", "copy0")
  expect found.verdict == :dependent and found.overlap == 12 and found.shared.size == 12
  expect found.shared.map(each => each.is_mistake) == List.filled_by(12, at => at < 3)
  expect found.shared[..3].map(each => "{each.subject}={each.value}").sorted()
    == ["0=x", "1=y", "2=z"]

  expect found.shared[2].coincidence * 10.0 < found.shared[3].coincidence
}

test "sources that only share right answers are independent" {
  report = analyze(with_copies(9))
  for (first, second) in [("atlas", "beacon"), ("atlas", "compass"), ("beacon", "first")] {
    expect pair(report, first, second).verdict == :independent
  }
}

test "sources that are always right aren't accused, however long they agree" {
  line = " a".repeat(each(5, 50, 500))
  report = analyze(grid("atlas{line}\nbeacon{line}\ncompass{line}"))
  expect pair(report, "atlas", "beacon").verdict == :independent
}

test "nobody is accused over a toss-up" {
  report = analyze(grid("""
    atlas   a a a a a a a a
    beacon  a a a a a a a a
    compass b b b b b b b b
    digest  b b b b b b b b
    """))

  for found in [pair(report, "atlas", "beacon"), pair(report, "compass", "digest")] {
    expect found.verdict == :suspected and not found.shared.any(each => each.is_mistake)
  }
}

test "a higher dependent_at turns a dependence into a suspicion" {
  var claims = grid("atlas x y a a a b\nbeacon x y a a a c")
  for subject in 0..6 { claims.confirm("{subject}", "a") }
  expect pair(analyze(claims), "atlas", "beacon").verdict == :dependent
  expect pair(analyze(claims, Options { dependent_at: 0.999 }), "atlas", "beacon").verdict
    == :suspected
}

test "a pair needs two sources that made claims" {
  report = analyze(with_copies(0))
  expect report.pair("atlas", "atlas") is none and report.pair("atlas", "nobody") is none
}

test "a pair reads the same both ways, and no answer is called a mistake" (sample: Sample) {
  report = analyze(sample.claims(), Options { min_overlap: 2 })
  for first in report.sources() {
    for second in report.sources() {
      found = report.pair(first, second) else continue
      expect pair(report, second, first) == Pair { ..found, first: second, second: first }
      for each in found.shared {
        answer = report.answer(each.subject) else panic("a shared subject has an answer")
        is_rejected = answer.value != each.value
        expect is_rejected or not each.is_mistake
        expect answer.basis != :confirmed or each.is_mistake == is_rejected
        expect 0.0 < each.coincidence < 1.0
      }
    }
  }
}
