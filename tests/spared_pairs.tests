// Rule 4 in NOTES.md. Two sources lose nothing to each other if they overlap too little, or if
// they're cleared, which means that they differ and share no opposed value.
import copycat { Options, Report, analyze }
import ./support/helpers { Declared, Sample, grid, pair, total_share, with_copies }
import ./support/plain { are_kin, is_cleared }
import ./support/worlds { Clan, Plan }

test "four shared mistakes are undecided, and a fifth subject decides" {
  var claims = grid("atlas x x x x a a -\nbeacon x x x x - - a")
  for subject in 0..4 { claims.confirm("{subject}", "a") }
  found = pair(analyze(claims), "atlas", "beacon")
  expect found.verdict == :undecided and found.chance is none and found.shared.size == 4

  claims.add("beacon", "4", "a")
  expect pair(analyze(claims), "atlas", "beacon").verdict == :dependent
}

test "no vote is discounted when the overlap is too little" (sample: Sample) {
  for answer in analyze(sample.claims(), Options { min_overlap: 9 }).answers() {
    expect answer.candidates.all(candidate => candidate.votes.all(vote => vote.share == 1.0))
  }
}

test "copies are discounted from exactly the least overlap" {
  claims = with_copies(9)
  expect total_share(analyze(claims, Options { min_overlap: 12 }), "0", "x") < 1.1
  expect total_share(analyze(claims, Options { min_overlap: 13 }), "0", "x") == 10.0
}

fn expect_cleared_pairs_to_lose_nothing(report: Report) {
  var unweighed = Set<(Text, Text)>()
  for first in report.sources() {
    for second in report.sources() {
      pair = report.pair(first, second) else continue
      if pair.overlap < report.options.min_overlap {
        expect pair.verdict == :undecided
        unweighed.add((first, second))
      } else if is_cleared(report.claims, first, second) {
        expect pair.verdict == :independent
        unweighed.add((first, second))
      }
    }
  }

  for answer in report.answers() {
    for candidate in answer.candidates {
      for vote in candidate.votes {
        others = candidate.votes.filter(other => other.source != vote.source)
        if others.all(
          other => unweighed.has((vote.source, other.source))
            and not are_kin(report.claims, vote.source, other.source)
        ) {
          expect vote.share == 1.0
        }
      }
    }
  }
}

test "sources that differ and share no opposed value lose nothing to each other" (sample: Sample) {
  options = Options { min_overlap: 2, prior_dependence: each(0.05, 0.99), max_rounds: each(1, 100) }

  expect_cleared_pairs_to_lose_nothing(analyze(sample.claims(), options))
}

test "cleared pairs lose nothing to each other whatever is declared, unless they're kin" (
  declared: Declared,
) {
  options = Options { min_overlap: 2, prior_dependence: each(0.05, 0.99), max_rounds: each(1, 100) }

  expect_cleared_pairs_to_lose_nothing(analyze(declared.claims(), options))
}

type Few = u8 where it < 4

test "cleared pairs lose nothing to each other among careful sources and copies" (
  seed: Int,
  loners: Few,
  copiers: Few,
) {
  plan = Plan {
    loners: List.filled(Size(loners) + 1, 0.95),
    clans: [Clan { copiers, copy_rate: each(0.9, 1.0) }],
    subjects: 30,
    coverage: each(0.7, 1.0),
  }

  expect_cleared_pairs_to_lose_nothing(analyze(plan.world(seed).claims))
}
