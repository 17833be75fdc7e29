// Exact copies do no more harm than their original alone.
import copycat { Claims, Options, analyze }
import ./directories { numbered }
import ./helpers { accuracy, members }
import ./worlds { Clan, Plan }

const two_values = Options { wrong_values: 1 }

fn value(subject: Int, is_wrong: Bool = false) -> Str {
  if (subject % 7 < 4) != is_wrong { "yes" } else { "no" }
}

test "ten exact copies don't beat four ordinary sources on yes-or-no questions" {
  var claims = Claims.new()
  for subject in 0..243 {
    for source in 0..4 {
      claims.add("Ind{source}", "{subject}", value(subject, subject / 3.pow(source) % 3 == 0))
    }

    for name in numbered("Copy", 10) { claims.add(name, "{subject}", value(subject, subject < 81)) }
  }

  report = analyze(claims, two_values)
  expect members(report) == [numbered("Copy", 10)]
  expect numbered("Copy", 10).all(name => accuracy(report, name) < 0.75)
  subjects = List.filled_by(243, at => at)
  expect subjects.count(subject => report.answer("{subject}")?.value != value(subject)) <= 51
}

test "nor do they beat six drawn ones" {
  set_time_limit(120s)
  clans: List<Clan> = [Clan { copy_rate: 1.0 }]
  plan = Plan { loners: List.filled(6, 0.7), clans, subjects: 500, values: 2 }
  expect plan.score(worlds: 20, options: two_values).percent_right >= 85.0
}
