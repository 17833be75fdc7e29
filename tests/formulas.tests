// Works each estimate out again in the plainest way, from the others as a report shows them. This
// checks the tuned loops, and that the evidence which is listed is the evidence which was used.
import copycat { Answer, Claims, Options, Pair, Report, Vote, analyze }
import ./support/helpers { Checked, Declared, Sample, accuracy }
import ./support/plain { are_both_first_hand, are_kin, is_cleared, is_common_mistake }
import ./support/worlds { Clan, Plan }

// The likelihood from the confirmed mistakes and the disagreements alone, or 0 if it isn't used.
fn by_confirmations(claims: Claims, pair: Pair) -> F64 {
  refuted = pair.shared.filter(each => each.is_mistake and claims.confirmed.has(each.subject))
  differing = pair.overlap - pair.shared.size
  if not 5 <= refuted.size < differing { return 0.0 }
  rate = F64(refuted.size) / F64(refuted.size + differing)
  var likelihood = (1.0 - rate).powi(differing)
  for each in refuted { likelihood *= rate * (0.02 + 0.98 / each.coincidence) }
  likelihood
}

// The chance of dependence, and the share of a vote that it leaves.
fn judge(claims: Claims, pair: Pair, peers: Int, options: Options) -> (F64, F64) {
  if is_cleared(claims, pair.first, pair.second) { return (0.0, 1.0) }
  var total = 0.0, rates = 0.0
  for rate in [0.5, 0.8, 0.98] {
    var likelihood = (1.0 - rate).powi(pair.overlap - pair.shared.size)
    for each in pair.shared { likelihood *= 1.0 - rate + rate / each.coincidence }
    if rate == 0.5 { likelihood = max(likelihood, by_confirmations(claims, pair)) }
    total += likelihood
    rates += likelihood * rate
  }

  prior_odds = options.prior_dependence / (1.0 - options.prior_dependence)
  odds = prior_odds * 10.0 / F64(max(peers, 10)) * total / 3.0
  chance = odds / (1.0 + odds)
  (chance, 1.0 - chance * (1.0 - (1.0 - rates / total).pow(1.5)))
}

fn is_better(report: Report, a: Vote, b: Vote) -> Bool {
  accuracy(report, a.source) > accuracy(report, b.source)
}

// Everyone overlaps everyone here, so each source has the same number of peers.
test "the discounts follow from the pairs that are reported" {
  var world = Plan { clans: [Clan { copy_rate: 0.7 }], subjects: 20 }.world(each(0..5))

  // Declaring part of the family silences some votes.
  kin = world.clans[0][..each(1, 5)]
  for source in kin[1..] { world.claims.declare_copier(source, kin[0]) }
  report = analyze(world.claims)
  for answer in report.answers() {
    for candidate in answer.candidates {
      // Each two voters cost one of them a discount, so the product doesn't depend on their ranks.
      var expected = 1.0, found = 1.0
      silenced = candidate.votes.filter(vote => kin.has(vote.source) and vote.share == 0.0)
      heard = candidate.votes.filter(vote => not silenced.has(vote))
      for at, vote in heard {
        found *= vote.share

        // A silenced vote only costs those that both it and the kin that's heard are better than.
        is_below = heard.any(other => kin.has(other.source) and is_better(report, other, vote))
        for other in heard[..at]
            + silenced.filter(each => is_below and is_better(report, each, vote)) {
          pair = report.pair(vote.source, other.source) else panic("two voters make a pair")
          (chance, share) = judge(world.claims, pair, report.sources().size - 1, Options {})
          expect pair.chance is some(reported) and reported.is_near(chance, 1e-9)
          expected *= share
        }
      }

      expect (found / expected).is_near(1.0, 1e-6)
      expect candidate.votes.any(vote => vote.share == 1.0)
    }
  }
}

fn expect_pairs_to_follow_from_evidence(claims: Claims) {
  report = analyze(claims, Options { min_overlap: 1 })
  for first in report.sources() {
    for second in report.sources() {
      pair = report.pair(first, second) else continue
      reported = pair.chance else continue

      // A sample has too few sources for their number to change the prior.
      (chance, _) = judge(report.claims, pair, report.sources().size - 1, report.options)
      expect reported.is_near(chance, 1e-9)
    }
  }
}

test "a pair is weighed on its evidence, unless it's cleared" (sample: Sample) {
  expect_pairs_to_follow_from_evidence(sample.claims())
}

test "a declaration is no part of the evidence about a pair" (declared: Declared) {
  expect_pairs_to_follow_from_evidence(declared.claims())
}

test "a pair's chance follows from its evidence where confirmed mistakes are weighed apart" {
  var claims = Claims.new()
  for subject in 0..600 {
    claims.add("first", "{subject}", "x{subject}")
    claims.add("copy", "{subject}", if subject >= 400 { "own" } else { "x{subject}" })
  }

  for subject in 0..each(4, 5, 12) { claims.confirm("{subject}", "a") }
  pair = analyze(claims).pair("first", "copy") else panic("two sources make a pair")
  (chance, _) = judge(claims, pair, 1, Options {})
  expect pair.chance is some(reported) and (reported / chance).is_near(1.0, 1e-6)
}

fn expect_chances_to_follow_from_votes(report: Report) {
  expect_chances_to_follow_from(report, source => accuracy(report, source))
}

fn expect_chances_to_follow_from(report: Report, accuracy_of: fn(Str) -> F64) {
  for answer in report.answers() {
    if answer.basis == :confirmed { continue }
    odds = answer.candidates.map(candidate => {
      var product = 1.0
      for vote in candidate.votes {
        right = accuracy_of(vote.source)
        product *= max(10.0 * right / (1.0 - right), 1.0).pow(vote.share)
      }

      product
    })

    total = odds.sum() + F64(max(11 - odds.size, 0))
    for at, candidate in answer.candidates {
      // The accuracies moved a little in the last round, after the votes were counted.
      expect (candidate.chance - odds[at] / total).abs() < 0.002
    }
  }
}

// Whether two sources mention the subject that are both first-hand, or else aren't kin and wouldn't
// lose half of a vote to each other.
fn is_witnessed(report: Report, answer: Answer) -> Bool {
  sources = answer.candidates.flat_map(candidate => candidate.votes.map(vote => vote.source))
  sources.any(first => sources.any(second => {
    pair = report.pair(first, second) else return false
    if are_both_first_hand(report.claims, first, second) { return true }
    if are_kin(report.claims, first, second) { return false }
    pair.verdict == :undecided
      or judge(report.claims, pair, report.sources().size - 1, report.options).1 > 0.5
  }))
}

fn is_weighed_apart(claims: Claims, source: Str, subject: Str) -> Bool {
  claims.declared.first_hand.has(source) and is_common_mistake(claims, subject)
}

fn expect_accuracies_to_follow_from_chances(report: Report) {
  for source in report.sources() {
    var chances = List<F64>(), common_mistakes = 0
    for answer in report.answers() {
      value = report.claims.value(source, answer.subject) else continue
      if is_weighed_apart(report.claims, source, answer.subject) {
        common_mistakes += 1
        continue
      }

      if answer.basis != :confirmed and not is_witnessed(report, answer) { continue }
      chances.push(answer.candidates.filter(each => each.value == value).sum(each => each.chance))
    }

    mean = (chances.sum() + 3.2) / F64(chances.size + 4)
    worth = F64(common_mistakes) / F64(report.claims.by_source[source].size + 4)
    expect accuracy(report, source).is_near(mean * (1.0 - worth), 1e-9)
  }
}

test "chances and accuracies agree with each other" (sample: Sample) {
  report = analyze(sample.claims(), Options { min_overlap: 2 })
  expect_accuracies_to_follow_from_chances(report)
  if report.has_settled() { expect_chances_to_follow_from_votes(report) }
}

test "chances and accuracies agree whatever is declared" (declared: Declared) {
  report = analyze(declared.claims(), Options { min_overlap: 2 })
  expect_accuracies_to_follow_from_chances(report)
  if report.has_settled() { expect_chances_to_follow_from_votes(report) }
}

test "chances and accuracies agree where first-hand sources fail many checks" (checked: Checked) {
  report = analyze(checked.claims(first_hand: each(1..=4)))
  expect_accuracies_to_follow_from_chances(report)
  if report.has_settled() { expect_chances_to_follow_from_votes(report) }
}

// A source's record on the confirmed subjects for which some source gave another value.
fn starting_accuracy(claims: Claims, source: Str) -> F64 {
  var right = 3.2, judged = 4.0
  for subject, truth in claims.confirmed {
    value = claims.value(source, subject) else continue
    if claims.by_source.all((_, values) => (values.get(subject) else truth) == truth) { continue }
    if is_weighed_apart(claims, source, subject) { continue }
    if value == truth { right += 1.0 }
    judged += 1.0
  }

  right / judged
}

test "the first vote follows from the checks, whoever is first-hand" (checked: Checked) {
  claims = checked.claims(first_hand: each(0..=4))
  report = analyze(claims, Options { max_rounds: 1 })
  expect_chances_to_follow_from(report, source => starting_accuracy(claims, source))
}

test "chances and accuracies settle and agree where there's a family, and gaps" {
  report = analyze(Plan { clans: [Clan {}], coverage: 0.6 }.world(each(0..5)).claims)
  expect report.has_settled()
  expect_accuracies_to_follow_from_chances(report)
  expect_chances_to_follow_from_votes(report)
}

// Without the confirmations, the mirrors win each of these worlds.
test "chances and accuracies agree in a second opinion" {
  clans: List<Clan> = [Clan { copiers: 3, copy_rate: 1.0, has_typos: true }]
  var world =
    Plan { loners: List.filled(20, 0.9), clans, subjects: 200, values: 2 }.world(each(0..3))
  expect world.right_answers(analyze(world.claims)) < 160

  world.confirm_disputed(20)
  report = analyze(world.claims)
  expect report.has_settled() and world.right_answers(report) == 200
  expect_accuracies_to_follow_from_chances(report)
  expect_chances_to_follow_from_votes(report)
}
