// Sources that are declared to copy nobody.
import copycat { Claims, Options, Report, analyze }
import ./support/directories { guides, true_value }
import ./support/helpers { Declared, Sample, accuracy, members, pair, share, wrong_answers }
import ./support/plain { are_both_first_hand }
import ./support/worlds { Clan, Plan }

// a and b give the same wrong value for ten of forty subjects, which are all confirmed.
fn twins(first_hand: [Str]) -> Claims {
  var claims = Claims.new()
  for subject in 0..40 {
    claims.confirm("{subject}", "true{subject}")
    for source in ["a", "b"] {
      claims.add(source, "{subject}", if subject < 10 { "wrong{subject}" } else { "true{subject}" })
    }
  }

  for source in first_hand { claims.declare_first_hand(source) }
  claims
}

fn shares(report: Report, source: Str) -> List<F64> {
  List.filled_by(40, subject => share(report, source, "{subject}"))
}

test "two first-hand sources keep their votes, though the claims show that they're dependent" {
  report = analyze(twins(["a", "b"]))
  found = pair(report, "a", "b")
  expect found.verdict == :dependent and found.relation == :both_first_hand
  expect found.shared.size == 40 and found.shared.count(each => each.is_mistake) == 10
  expect (shares(report, "a") + shares(report, "b")).all(each => each == 1.0)
  expect members(report).is_empty() and report.doubts() == [("a", "b")]
}

test "of two dependent sources, the one that isn't first-hand is discounted" {
  expect shares(analyze(twins([])), "b").all(each => each < 0.1)

  report = analyze(twins(["b"]))
  expect members(report) == [["a", "b"]] and report.doubts().is_empty()
  expect shares(report, "b").all(each => each == 1.0)
    and shares(report, "a").all(each => each < 0.1)
}

test "a source that's dependent with a first-hand one is discounted, even if it's more accurate" {
  var claims = twins(["b"])
  claims.correct("a", "0", "true0")
  report = analyze(claims)
  expect accuracy(report, "a") > accuracy(report, "b")
  expect shares(report, "b").all(each => each == 1.0)
  expect shares(report, "a")[1..].all(each => each < 0.1)
}

test "a first-hand source never loses any of its vote" (declared: Declared) {
  claims = declared.claims()
  options = Options { min_overlap: 1, prior_dependence: each(0.05, 0.99), max_rounds: each(1, 100) }
  for answer in analyze(claims, options).answers() {
    for vote in answer.candidates.flat_map(candidate => candidate.votes) {
      expect vote.share == 1.0 or not claims.declared.first_hand.has(vote.source)
    }
  }
}

test "the doubts are the dependent first-hand pairs, once each and in order" (sample: Sample) {
  var claims = sample.claims()
  for source in 0..each(4, 8) { claims.declare_first_hand("s{source}") }
  report = analyze(claims, Options { min_overlap: 1, prior_dependence: 0.5, dependent_at: 0.6 })
  var expected = List<(Text, Text)>()
  for at, first in report.sources() {
    for second in report.sources()[at + 1..] {
      if are_both_first_hand(claims, first, second)
          and pair(report, first, second).verdict == :dependent {
        expected.push((first, second))
      }
    }
  }

  expect report.doubts() == expected
}

// The family keeps its votes and wins, so only the confirmations show its mistakes. Its rivals'
// right answers pass for shared mistakes, and they can be doubted too.
test "a loose family that's wrongly declared first-hand is doubted" {
  var world = Plan { clans: [Clan {}], subjects: 200 }.world(each(0..5))
  for source in world.sources() { world.claims.declare_first_hand(source) }
  world.confirm_disputed(40)
  report = analyze(world.claims)
  inside = report.doubts().count(((a, b)) => world.clans[0].has(a) and world.clans[0].has(b))
  expect inside == 10 * 9 / 2
}

test "correcting what every guide got wrong doesn't sink first-hand guides" {
  corrected = each(20, 40)
  expect accuracy(analyze(guides(first_hand: 0, corrected: corrected)), "guide0") < 0.14

  report = analyze(guides(first_hand: each(2, 8), corrected: corrected))
  expect members(report).is_empty()
  expect report.sources().all(source => accuracy(report, source) > 0.9)
  for subject in 40..2000 {
    answer = report.answer("{subject}") else panic("the subject has an answer")
    expect answer.value == "true{subject}" and answer.chance > 0.99
  }
}

test "correcting common mistakes costs first-hand guides no more than those are worth" {
  first_hand = each(2, 3, 8)
  before = accuracy(analyze(guides(first_hand, corrected: 0)), "guide0")
  after = accuracy(analyze(guides(first_hand, corrected: 40)), "guide0")
  expect before - 40.0 / 2000.0 <= after < before
}

// README.md gives this limit.
test "if only one guide is first-hand, corrections sink it like the rest, and its slips lose" {
  report = analyze(guides(first_hand: 1, corrected: 40))
  expect wrong_answers(report, 2000, true_value) == 0
  expect report.sources().all(source => (accuracy(report, source) - 0.07).abs() < 0.005)
}

// By rule 1 in NOTES.md the common mistakes are evidence, and they make the other guides its
// copies.
test "a first-hand guide that loses all its witnesses goes back to the usual start" {
  var claims = guides(first_hand: 1, corrected: 40)
  claims.declare_first_hand("leaflet")
  for subject in 0..40 { claims.add("leaflet", "{subject}", "old{subject}") }
  report = analyze(claims)
  expect pair(report, "guide0", "guide1").verdict == :dependent
  expect accuracy(report, "guide0").is_near(0.8 * (1.0 - 40.0 / 2004.0), 1e-9)
  expect wrong_answers(report, 2000, true_value) == 98
}

// README.md gives this figure.
test "many common mistakes make the other claims of two first-hand sources less sure" {
  var claims = Claims.new()
  for source in ["a", "b"] {
    claims.declare_first_hand(source)
    for subject in 0..2000 { claims.add(source, "{subject}", "old") }
  }

  for subject in 0..1000 { claims.confirm("{subject}", "new") }
  expect (accuracy(analyze(claims), "a") - 0.42).abs() < 0.005
}

test "a first-hand source that nobody else checks only loses what common mistakes are worth" {
  var claims = Claims.new()
  claims.declare_first_hand("hall")
  claims.declare_copier("mirror", "hall")
  for source in ["hall", "mirror"][..each(1, 2)] {
    for subject in 0..2000 { claims.add(source, "{subject}", "old") }
  }

  before = accuracy(analyze(claims), "hall")
  for subject in 0..40 { claims.confirm("{subject}", "new") }
  expect accuracy(analyze(claims), "hall").is_near(3.2 / 44.0, 1e-9)

  // It takes a second first-hand source to make them common.
  claims.declare_first_hand("gazette")
  for subject in 0..40 { claims.add("gazette", "{subject}", "old") }
  after = accuracy(analyze(claims), "hall")
  expect before - 40.0 / 2000.0 <= after < before
}
