// Sources that are no better than guessing don't hide a family.
import copycat { analyze }
import ./directories { mirrored_town, numbered, wrong_answers }
import ./helpers { members }
import ./worlds { Clan, Plan }

test "sources that write every value in a format of their own don't hand the vote to mirrors" {
  var claims = mirrored_town()
  for source in 0..each(2, 5) {
    for subject in 0..200 {
      claims.add("Junk{source}", "{subject}", "junk{source}-{subject}")
    }
  }

  report = analyze(claims)
  expect wrong_answers(report) == 0 and members(report) == [numbered("Mirror", 10)]
}

test "nor do five that are 5% right" {
  set_time_limit(120s)
  loners = List.filled(4, 0.85) + List.filled(5, 0.05)
  plan = Plan { loners, clans: [Clan { copy_rate: 1.0 }], subjects: 300, values: 11 }
  expect plan.score(worlds: 20).percent_right >= 95.0
}
