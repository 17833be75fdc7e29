// Rule 8 in NOTES.md: a first-hand source keeps its vote. It's doubted if the claims say that it
// copies.
import copycat { Claims, Options, Report, analyze }
import ./support/helpers { Declared, Sample, accuracy, members, pair, share }
import ./support/plain { are_both_first_hand }
import ./support/worlds { Clan, Plan }

// a and b give the same wrong value for ten of forty subjects, which are all confirmed.
fn twins(first_hand: [Str]) -> Claims {
  var claims = Claims.new()
  for subject in 0..40 {
    claims.confirm("{subject}", "true{subject}")
    for source in ["a", "b"] {
      claims.add(source, "{subject}", if subject < 10 { "wrong{subject}" } else { "true{subject}" })
    }
  }

  for source in first_hand { claims.declare_first_hand(source) }
  claims
}

fn shares(report: Report, source: Str) -> List<F64> {
  List.filled_by(40, subject => share(report, source, "{subject}"))
}

test "two first-hand sources keep their votes, though the claims show that they're dependent" {
  report = analyze(twins(["a", "b"]))
  found = pair(report, "a", "b")
  expect found.verdict == :dependent and found.relation == :both_first_hand
  expect found.shared.size == 40 and found.shared.count(each => each.is_mistake) == 10
  expect (shares(report, "a") + shares(report, "b")).all(each => each == 1.0)
  expect members(report).is_empty() and report.doubts() == [("a", "b")]
}

test "of two dependent sources, the one that isn't first-hand is discounted" {
  expect shares(analyze(twins([])), "b").all(each => each < 0.1)

  report = analyze(twins(["b"]))
  expect members(report) == [["a", "b"]] and report.doubts().is_empty()
  expect shares(report, "b").all(each => each == 1.0)
    and shares(report, "a").all(each => each < 0.1)
}

test "a source that's dependent with a first-hand one is discounted, even if it's more accurate" {
  var claims = twins(["b"])
  claims.correct("a", "0", "true0")
  report = analyze(claims)
  expect accuracy(report, "a") > accuracy(report, "b")
  expect shares(report, "b").all(each => each == 1.0)
  expect shares(report, "a")[1..].all(each => each < 0.1)
}

test "a first-hand source never loses any of its vote" (declared: Declared) {
  claims = declared.claims()
  options = Options { min_overlap: 1, prior_dependence: each(0.05, 0.99), max_rounds: each(1, 100) }
  for answer in analyze(claims, options).answers() {
    for vote in answer.candidates.flat_map(candidate => candidate.votes) {
      expect vote.share == 1.0 or not claims.declared.first_hand.has(vote.source)
    }
  }
}

test "the doubts are the dependent first-hand pairs, once each and in order" (sample: Sample) {
  var claims = sample.claims()
  for source in 0..each(4, 8) { claims.declare_first_hand("s{source}") }
  report = analyze(claims, Options { min_overlap: 1, prior_dependence: 0.5, dependent_at: 0.6 })
  var expected = List<(Text, Text)>()
  for at, first in report.sources() {
    for second in report.sources()[at + 1..] {
      if are_both_first_hand(claims, first, second)
          and pair(report, first, second).verdict == :dependent {
        expected.push((first, second))
      }
    }
  }

  expect report.doubts() == expected
}

// The family keeps its votes and wins, so only the confirmations show its mistakes. Its rivals'
// right answers pass for shared mistakes, and they can be doubted too.
test "a loose family that's wrongly declared first-hand is doubted" {
  var world = Plan { clans: [Clan {}], subjects: 200 }.world(each(0..5))
  for source in world.sources() { world.claims.declare_first_hand(source) }
  world.confirm_disputed(40)
  report = analyze(world.claims)
  inside = report.doubts().count(((a, b)) => world.clans[0].has(a) and world.clans[0].has(b))
  expect inside == 10 * 9 / 2
}
