// A large family's mistakes don't win against a few independent sources, by rule 6 in NOTES.md.
import copycat { analyze }
import ../support/helpers { total_share, values, with_copies }
import ../support/worlds { Clan, Plan }

test "a wrong value doesn't win by being copied, however often" {
  report = analyze(with_copies(each(0, 1, 2, 9, 100)))
  expect values(report) == "a a a a a a a a a a a a"
  expect 1.0 <= total_share(report, "0", "x") < 1.1 and total_share(report, "0", "a") > 2.9
}

test "a copier keeps its whole vote where it goes its own way" {
  var claims = with_copies(9)
  claims.correct("copy3", "0", "w")
  expect total_share(analyze(claims), "0", "w") == 1.0
}

test "a few independent sources beat a large family, where counting fails" {
  plan = each(
    Plan { clans: [Clan {}] },
    Plan { clans: [Clan { copy_rate: 1.0 }] },
    Plan { clans: [Clan { copy_rate: 0.8 }] },
    Plan { clans: [Clan { is_hidden: true }] },
    Plan { clans: [Clan { copiers: 30 }] },
    Plan { clans: [Clan {}], subjects: 150, coverage: 0.5, loners: List.filled(6, 0.85) },
  )

  var right = 0, by_counting = 0.0
  for seed in 0..20 {
    world = plan.world(seed)
    report = analyze(world.claims)
    right += world.right_answers(report)
    by_counting += world.right_by_counting(report.sources(), ties: :won)
  }

  expect right * 100 >= 95 * 20 * plan.subjects
  expect by_counting * 100.0 <= F64(85 * 20 * plan.subjects)
}

test "two independent sources aren't beaten and accused by a pair that lists more subjects" {
  set_time_limit(120s)
  clan = Clan { accuracy: 0.65, copiers: 1 }
  plan = Plan { loners: [0.85, 0.85], clans: [clan], subjects: 100, private: 300 }
  score = plan.score(worlds: 100)
  expect score.percent_right >= 92.5 and score.false_accusations <= 1
}

test "a family gains nothing from subjects that only it mentions" {
  var claims = with_copies(9)
  for source in claims.by_source.keys().filter(name => name.starts_with("copy")) + ["first"] {
    for subject in 0..200 { claims.add(source, "private {subject}", "v") }
  }

  report = analyze(claims)
  for subject in 0..3 { expect report.answer("{subject}")?.value == "a" }
}
