import copycat { Options, Report, analyze }
import ../support/helpers { Sample, accuracy, values, with_copies }
import ../support/worlds { Clan, Plan }

fn total_share(report: Report, subject: Str, value: Str) -> F64 {
  answer = report.answer(subject) else panic("no answer")
  candidate = answer.candidates.first_where(each => each.value == value) else panic("no such value")
  candidate.votes.sum(vote => vote.share)
}

test "a wrong value doesn't win by being copied, however often" {
  report = analyze(with_copies(each(0, 1, 2, 9, 100)))
  expect values(report) == "a a a a a a a a a a a a"
  expect 1.0 <= total_share(report, "0", "x") < 1.1 and total_share(report, "0", "a") > 2.9
}

test "a copier keeps its whole vote where it goes its own way" {
  var claims = with_copies(9)
  claims.correct("copy3", "0", "w")
  expect total_share(analyze(claims), "0", "w") == 1.0
}

test "no vote is discounted when the overlap is too little" (sample: Sample) {
  for answer in analyze(sample.claims(), Options { min_overlap: 9 }).answers() {
    expect answer.candidates.all(candidate => candidate.votes.all(vote => vote.share == 1.0))
  }
}

test "copies are discounted from exactly the least overlap" {
  claims = with_copies(9)
  expect total_share(analyze(claims, Options { min_overlap: 12 }), "0", "x") < 1.1
  expect total_share(analyze(claims, Options { min_overlap: 13 }), "0", "x") == 10.0
}

test "what others say about other subjects doesn't move a source" {
  before = analyze(with_copies(9))
  var claims = with_copies(9)
  for subject in 0..40 {
    claims.add("north", "far {subject}", "p")
    claims.add("south", "far {subject}", if subject < 30 { "p" } else { "q" })
  }

  after = analyze(claims)
  for source in before.sources() {
    expect accuracy(after, source).is_near(accuracy(before, source), 0.001)
  }
}

test "a few independent sources beat a large family, where counting fails" {
  plan = each(
    Plan { clans: [Clan {}] },
    Plan { clans: [Clan { copy_rate: 1.0 }] },
    Plan { clans: [Clan { copy_rate: 0.8 }] },
    Plan { clans: [Clan { is_hidden: true }] },
    Plan { clans: [Clan { copiers: 30 }] },
    Plan { clans: [Clan {}], subjects: 150, coverage: 0.5, loners: List.filled(6, 0.85) },
  )

  var right = 0, by_counting = 0.0
  for seed in 0..20 {
    world = plan.world(seed)
    report = analyze(world.claims)
    right += world.right_answers(report)
    by_counting += world.right_by_counting(report.sources(), ties: :won)
  }

  expect right * 100 >= 95 * 20 * plan.subjects
  expect by_counting * 100.0 <= F64(85 * 20 * plan.subjects)
}

test "an independent source's accuracy is recovered" {
  accuracies = [0.6, 0.7, 0.8, 0.9, 0.95]
  world = Plan { loners: accuracies, clans: [Clan {}], subjects: 500 }.world(1)
  report = analyze(world.claims)
  for at, source in world.loners {
    expect (accuracy(report, source) - accuracies[at]).abs() < 0.06
  }
}

test "independent sources keep their votes, even when their mistakes often match" {
  plan = each(
    Plan { loners: [0.6, 0.7, 0.8, 0.9, 0.6, 0.7, 0.8, 0.9], subjects: 200 },
    Plan { loners: [0.97, 0.97, 0.97, 0.7, 0.7], subjects: 200 },
    Plan { loners: [0.7, 0.8, 0.9, 0.7, 0.8, 0.9, 0.7, 0.8, 0.9], subjects: 200, values: 2 },
    Plan { loners: List.filled(15, 0.9), subjects: 150, outdated: 45 },
  )

  var votes = 0, shares = 0.0
  for seed in 0..10 {
    for answer in analyze(plan.world(seed).claims).answers() {
      for candidate in answer.candidates {
        votes += candidate.votes.size
        shares += candidate.votes.sum(vote => vote.share)
      }
    }
  }

  expect shares > 0.97 * F64(votes)
}
