// Which of limits 1 to 9 in README.md each kind of declaration settles, with nothing confirmed.
import copycat { Options, analyze }
import ../support/worlds { Clan, Declaring, Plan, contest }

test "four first-hand sources beat a hundred declared copies that each repeat only half" {
  set_time_limit(120s)
  plan = contest(4, 0.85, Clan { copiers: 100, copy_rate: 0.5 })
  score = plan.score(worlds: 20, declaring: :both)
  expect score.percent_right >= 98.0 and score.false_accusations == 0
}

test "five nearly perfect sources beat a sloppy one once its loose copy is declared" {
  plan = contest(5, 0.99, Clan { copiers: 1, copy_rate: 0.95 })
  expect plan.score(worlds: 20).percent_right < 90.0
  score = plan.score(worlds: 20, declaring: :copiers)
  expect score.percent_right >= 99.0 and score.false_accusations == 0
}

// Doubting the vote would merge the crowd, and leave the family's one vote to match it.
test "a crowd beats four declared mirrors on yes-or-no questions" {
  set_time_limit(120s)
  plan = contest(40, 0.95, Clan { copiers: 3, copy_rate: 1.0 }, values: 2)
  score = plan.score(worlds: 10, options: Options { wrong_values: 1 }, declaring: :copiers)
  expect score.percent_right == 100.0 and score.false_accusations == 0
}

test "declaring one family doesn't stop another from being found" {
  set_time_limit(120s)
  clans: List<Clan> = [Clan {}, Clan { copiers: 20, copy_rate: each(0.6, 1.0) }]
  var world = Plan { clans, subjects: 200 }.world(each(0..5))
  for source in world.clans[1] { world.claims.declare_copier(source, "unseen") }
  report = analyze(world.claims)
  expect world.right_answers(report) >= 195 and not world.has_false_accusation(report)
}

// A single source is left, and its vote ties with the dissenter's.
test "no declaration settles exact copies against a single dissenter" {
  plan = contest(1, 1.0, Clan { copy_rate: 1.0 })
  expect plan.score(worlds: 10, declaring: each(Declaring.all)).percent_right < 75.0
}

test "either kind of declaration settles nearly perfect sources, few subjects, and many copies" {
  set_time_limit(120s)
  plan = each(
    contest(3, 0.99, Clan { copy_rate: 0.6 }),
    contest(4, 0.85, Clan {}, subjects: 15),
    contest(4, 0.85, Clan { copiers: 100, copy_rate: 0.7 }, subjects: 100),
  )

  score = plan.score(worlds: 1500 / plan.subjects, declaring: each(:copiers, :first_hand))
  expect score.percent_right >= 99.0 and score.false_accusations <= 1
}

test "it takes declared copiers to settle loose copies that the first-hand don't expose" {
  set_time_limit(120s)
  (plan, percent_right) = each(
    (contest(1, 1.0, Clan { copiers: 4 }), 100.0),
    (Plan { ..contest(3, 0.85, Clan { copiers: 3 }, subjects: 100), private: 2000 }, 97.0),
    (Plan { ..contest(4, 0.85, Clan {}, subjects: 1000), coverage: 0.2 }, 76.0),
  )

  expect plan.score(worlds: 10, declaring: :first_hand).percent_right < 75.0
  score = plan.score(worlds: 10, declaring: :copiers)
  expect score.percent_right >= percent_right and score.false_accusations == 0
}

// This is limit 23 in README.md.
test "loose copies that are declared no longer correct their original" {
  plan = contest(1, 0.7, Clan { copiers: 20, copy_rate: 0.7 })
  expect plan.score(worlds: 10).percent_right > 85.0
  expect plan.score(worlds: 10, declaring: :copiers).percent_right < 75.0
}
