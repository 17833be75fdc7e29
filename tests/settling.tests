// Which of the limits in README.md each kind of declaration settles, with nothing confirmed.
import copycat { Options, analyze }
import ./worlds { Clan, Plan }

fn contest(loners: Size, accuracy: F64, clan: Clan, subjects: Size = 200) -> Plan {
  Plan { loners: List.filled(loners, accuracy), clans: [clan], subjects }
}

test "four first-hand sources beat a hundred declared copies that each repeat only half" {
  set_time_limit(120s)
  plan = contest(4, 0.85, Clan { copiers: 100, copy_rate: 0.5 })
  score = plan.score(worlds: 20, declaring: :both)
  expect score.percent_right >= 98.0 and score.false_accusations == 0
}

test "five nearly perfect sources beat a sloppy one once its loose copy is declared" {
  plan = contest(5, 0.99, Clan { copiers: 1, copy_rate: 0.95 })
  expect plan.score(worlds: 20).percent_right < 90.0
  score = plan.score(worlds: 20, declaring: :copiers)
  expect score.percent_right >= 99.0 and score.false_accusations == 0
}

// Doubting the vote would merge the crowd, and leave the family's one vote to match it.
test "a crowd beats four declared mirrors on yes-or-no questions" {
  set_time_limit(120s)
  plan = Plan { ..contest(40, 0.95, Clan { copiers: 3, copy_rate: 1.0 }), values: 2 }
  score = plan.score(worlds: 10, options: Options { wrong_values: 1 }, declaring: :copiers)
  expect score.percent_right == 100.0 and score.false_accusations == 0
}

test "declaring one family doesn't stop another from being found" {
  set_time_limit(120s)
  clans: List<Clan> = [Clan {}, Clan { copiers: 20, copy_rate: each(0.6, 1.0) }]
  var world = Plan { clans, subjects: 200 }.world(each(0..5))
  for source, clan in world.clan_of {
    if clan == 1 { world.claims.declare_copier(source, "unseen") }
  }

  report = analyze(world.claims)
  expect world.right_answers(report) >= 195 and not world.has_false_accusation(report)
}
