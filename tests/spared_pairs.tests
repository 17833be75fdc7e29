// One source's word, however often it's copied exactly, doesn't make copiers of others.
import copycat { Options, Report, analyze }
import ./support/helpers { Declared, Sample }
import ./support/plain { are_kin, is_cleared }
import ./support/worlds { Clan, Plan }

fn expect_cleared_pairs_to_lose_nothing(report: Report) {
  var unweighed = Set<(Text, Text)>()
  for first in report.sources() {
    for second in report.sources() {
      pair = report.pair(first, second) else continue
      if pair.overlap < report.options.min_overlap {
        expect pair.verdict == :undecided
        unweighed.add((first, second))
      } else if is_cleared(report.claims, first, second) {
        expect pair.verdict == :independent
        unweighed.add((first, second))
      }
    }
  }

  for answer in report.answers() {
    for candidate in answer.candidates {
      for vote in candidate.votes {
        others = candidate.votes.filter(other => other.source != vote.source)
        if others.all(
          other => unweighed.has((vote.source, other.source))
            and not are_kin(report.claims, vote.source, other.source)
        ) {
          expect vote.share == 1.0
        }
      }
    }
  }
}

test "sources that differ and share no opposed value lose nothing to each other" (sample: Sample) {
  options = Options { min_overlap: 2, prior_dependence: each(0.05, 0.99), max_rounds: each(1, 100) }

  expect_cleared_pairs_to_lose_nothing(analyze(sample.claims(), options))
}

test "cleared pairs lose nothing to each other whatever is declared, unless they're kin" (
  declared: Declared,
) {
  options = Options { min_overlap: 2, prior_dependence: each(0.05, 0.99), max_rounds: each(1, 100) }

  expect_cleared_pairs_to_lose_nothing(analyze(declared.claims(), options))
}

type Few = u8 where it < 4

test "cleared pairs lose nothing to each other among careful sources and copies" (
  seed: Int,
  loners: Few,
  copiers: Few,
) {
  plan = Plan {
    loners: List.filled(Size(loners) + 1, 0.95),
    clans: [Clan { copiers, copy_rate: each(0.9, 1.0) }],
    subjects: 30,
    coverage: each(0.7, 1.0),
  }

  expect_cleared_pairs_to_lose_nothing(analyze(plan.world(seed).claims))
}

// With this many subjects, a careful source now and then makes the sloppy one's mistake. The true
// value is then opposed, so the other careful sources aren't cleared by the rule alone.
test "careful sources beat a sloppy one and its exact copies, and aren't accused" {
  set_time_limit(120s)
  (careful, values) = each((3, 2), (3, 5), (3, 20), (5, 2), (5, 5), (5, 20), (10, 5), (10, 20))
  plan = Plan {
    loners: List.filled(careful, 0.99),
    clans: [Clan { copiers: each(0, 3), copy_rate: 1.0 }],
    subjects: 1000,
    values,
  }

  world = plan.world(each(0..2))
  report = analyze(world.claims)
  expect world.right_answers(report) * 100 >= 99 * plan.subjects
  expect not world.has_false_accusation(report)
}

// With only one way to be wrong, every slip on a disputed subject seconds the sloppy source.
test "on yes-or-no questions, ten careful sources can lose to a family until enough are confirmed" {
  set_time_limit(120s)
  (copiers, has_typos) = each((0, false), (3, false), (3, true))
  plan = Plan {
    loners: List.filled(10, 0.99),
    clans: [Clan { copiers, copy_rate: 1.0, has_typos }],
    subjects: 1000,
    values: 2,
  }

  var world = plan.world(each(0..2))
  before = analyze(world.claims)
  if not has_typos {
    expect world.right_answers(before) == plan.subjects
  } else {
    expect world.right_answers(before) * 100 < 75 * plan.subjects
  }

  for subject, value in world.truth[..150] {
    if before.answer("{subject}")?.value != "{value}" {
      world.claims.confirm("{subject}", "{value}")
    }
  }

  after = analyze(world.claims)
  expect world.right_answers(after) == plan.subjects
  expect not world.has_false_accusation(after)
}
