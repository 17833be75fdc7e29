// No result depends on the order of the input, and every chance is in range whatever the options.
import copycat { Claims, Options, analyze }
import ./support/helpers { Declared, Sample, accuracy }
import ./support/worlds { Clan, Plan }

test "the order in which claims arrive changes nothing" {
  claims = Plan { clans: [Clan {}], coverage: 0.8 }.world(1).claims
  var backward = Claims.new()
  for source in claims.by_source.keys().reversed() {
    for entry in claims.by_source[source].entry_list().reversed() {
      backward.add(source, entry.key, entry.value)
    }
  }

  (a, b) = (analyze(claims), analyze(backward))
  expect a.answers() == b.answers() and a.families() == b.families()
}

test "the order of the declarations changes nothing" (declared: Declared) {
  claims = declared.claims()
  var backward = declared.sample.claims()
  for source in claims.declared.originals.targets.keys().reversed() {
    for original in claims.declared.originals.of(source).reversed() {
      backward.declare_copier(source, original)
    }
  }

  for source in claims.declared.first_hand.keys().reversed() { backward.declare_first_hand(source) }
  (a, b) = (analyze(claims), analyze(backward))
  expect a.answers() == b.answers() and a.families() == b.families()
}

test "every chance is a number from 0 to 1, whatever the options" (sample: Sample) {
  report = analyze(sample.claims(), Options {
    min_overlap: 1,
    prior_dependence: each(1e-300, 1.0 - F64.epsilon()),
    wrong_values: each(1, Int.max_value()),
    max_rounds: each(1, 20),
  })

  for answer in report.answers() {
    for candidate in answer.candidates {
      expect 0.0 <= candidate.chance <= 1.0
      expect candidate.votes.all(vote => 0.0 <= vote.share <= 1.0)
    }
  }

  for first in report.sources() {
    expect 0.0 < accuracy(report, first) < 1.0
    for second in report.sources() {
      if report.pair(first, second)?.chance is some(chance) { expect 0.0 <= chance <= 1.0 }
    }
  }
}

test "every chance is from 0 to 1 with enough confirmed disputes for a second opinion" {
  clans: List<Clan> = [Clan { copiers: 3, copy_rate: 1.0, has_typos: each(false, true) }]
  plan = Plan { loners: List.filled(20, 0.9), clans, subjects: 100, values: 2, coverage: 0.9 }
  var world = plan.world(1)
  world.confirm_disputed(each(6, 20, 100))
  report = analyze(world.claims, Options {
    prior_dependence: each(1e-300, 0.05, 1.0 - F64.epsilon()),
    wrong_values: each(1, Int.max_value()),
    max_rounds: each(1, 20),
  })

  expect report.answers().all(answer => answer.candidates.all(each => 0.0 <= each.chance <= 1.0))
  expect report.sources().all(source => 0.0 < accuracy(report, source) < 1.0)
}
