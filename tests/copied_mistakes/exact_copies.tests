// Exact copies do no more harm than their original alone.
import copycat { Claims, Options, analyze }
import ../support/directories { numbered }
import ../support/helpers { accuracy, members, wrong_answers }
import ../support/worlds { Clan, Plan }

const two_values = Options { wrong_values: 1 }

fn value(subject: Int, is_wrong: Bool = false) -> Text {
  if (subject % 7 < 4) != is_wrong { "yes" } else { "no" }
}

test "ten exact copies don't beat four ordinary sources on yes-or-no questions" {
  var claims = Claims.new()
  for subject in 0..243 {
    for source in 0..4 {
      claims.add("Ind{source}", "{subject}", value(subject, subject / 3.pow(source) % 3 == 0))
    }

    for name in numbered("Copy", 10) { claims.add(name, "{subject}", value(subject, subject < 81)) }
  }

  report = analyze(claims, two_values)
  expect members(report) == [numbered("Copy", 10)]
  expect numbered("Copy", 10).all(name => accuracy(report, name) < 0.75)
  expect wrong_answers(report, 243, subject => value(subject)) <= 51
}

test "ten exact copies don't beat six drawn sources on yes-or-no questions" {
  set_time_limit(120s)
  clans: List<Clan> = [Clan { copy_rate: 1.0 }]
  plan = Plan { loners: List.filled(6, 0.7), clans, subjects: 500, values: 2 }
  expect plan.score(worlds: 20, options: two_values).percent_right >= 85.0
}

// A plan's independent sources and its original are drawn first, so the copies are all that's
// added.
test "exact copies are found, and cost under 1% more than their original, whatever their rivals" {
  set_time_limit(120s)
  (rivals, right) = each((2, 0.9), (4, 0.67), (6, 0.7), (6, 0.9), (20, 0.95))
  (values, copiers) = (each(2, 5, 20), each(1, 9, 30))
  options = Options { wrong_values: values - 1 }
  var lost = 0
  for seed in 0..3 {
    plan = Plan { loners: List.filled(rivals, right), subjects: 200, values }
    alone = Plan { ..plan, clans: [Clan { copiers: 0 }] }.world(seed)
    world = Plan { ..plan, clans: [Clan { copiers, copy_rate: 1.0 }] }.world(seed)
    report = analyze(world.claims, options)
    lost += alone.right_answers(analyze(alone.claims, options)) - world.right_answers(report)
    expect members(report).has(world.clans[0].sorted())
  }

  expect lost <= 6
}

test "exact copies are found even if each of them leaves out some subjects" {
  set_time_limit(120s)
  (rivals, right, least) = each((6, 0.7, 82.0), (20, 0.95, 99.0))
  loners = List.filled(rivals, right)
  clans: List<Clan> = [Clan { copy_rate: 1.0 }]
  plan = Plan { loners, clans, subjects: 400, values: 2, coverage: each(0.8, 0.95) }
  score = plan.score(worlds: 10, options: two_values)
  expect score.percent_right >= least and score.false_accusations == 0
}
