// Sources that are declared to copy nobody.
import copycat { Claims, Options, Report, analyze }
import ./helpers { Declared, accuracy, pair, share }

// a and b give the same wrong value for ten of forty subjects, which are all confirmed.
fn twins(first_hand: [Str]) -> Claims {
  var claims = Claims.new()
  for subject in 0..40 {
    claims.confirm("{subject}", "true{subject}")
    for source in ["a", "b"] {
      claims.add(source, "{subject}", if subject < 10 { "wrong{subject}" } else { "true{subject}" })
    }
  }

  for source in first_hand { claims.declare_first_hand(source) }
  claims
}

fn shares(report: Report, source: Str) -> List<F64> {
  List.filled_by(40, subject => share(report, source, "{subject}"))
}

test "two first-hand sources keep their votes, though the claims show that they're dependent" {
  report = analyze(twins(["a", "b"]))
  found = pair(report, "a", "b")
  expect found.verdict == :dependent and found.relation == :both_first_hand
  expect found.shared.size == 40 and found.shared.count(each => each.is_mistake) == 10
  expect (shares(report, "a") + shares(report, "b")).all(each => each == 1.0)
}

test "of two dependent sources, the one that isn't first-hand is discounted" {
  expect shares(analyze(twins([])), "b").all(each => each < 0.1)

  report = analyze(twins(["b"]))
  expect shares(report, "b").all(each => each == 1.0)
    and shares(report, "a").all(each => each < 0.1)
}

test "that holds even if it's more accurate" {
  var claims = twins(["b"])
  claims.correct("a", "0", "true0")
  report = analyze(claims)
  expect accuracy(report, "a") > accuracy(report, "b")
  expect shares(report, "b").all(each => each == 1.0)
  expect shares(report, "a")[1..].all(each => each < 0.1)
}

test "a first-hand source never loses any of its vote" (declared: Declared) {
  claims = declared.claims()
  options = Options { min_overlap: 1, prior_dependence: each(0.05, 0.99), max_rounds: each(1, 100) }
  for answer in analyze(claims, options).answers() {
    for vote in answer.candidates.flat_map(candidate => candidate.votes) {
      expect vote.share == 1.0 or not claims.declared.first_hand.has(vote.source)
    }
  }
}
