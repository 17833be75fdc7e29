// Confirming the first few disputed subjects settles most of limits 1 to 9 in README.md.
import copycat { analyze }
import ../support/worlds { Clan, Plan, contest }

// The first check is that the plan really is one of the limits.
fn expect_five_to_settle(plan: Plan, percent_right: F64, false_accusations: Int) {
  worlds = min(20_000 / plan.subjects, 100)
  expect plan.score(worlds).percent_right < percent_right - 3.0
  after = plan.score(worlds, confirmed: 5)
  expect after.percent_right >= percent_right and after.false_accusations <= false_accusations
}

test "five confirmations settle exact copies against a single dissenter" {
  set_time_limit(120s)
  plan = contest(1, 1.0, Clan { copiers: 4, copy_rate: 1.0 }, subjects: each(200, 1000))
  expect_five_to_settle(plan, percent_right: 100.0, false_accusations: 0)
}

test "five confirmations settle loose copies against a single dissenter" {
  set_time_limit(120s)
  plan = contest(1, each(0.99, 1.0), Clan { copiers: 4 }, subjects: each(200, 1000))
  expect_five_to_settle(plan, percent_right: 98.0, false_accusations: 0)
}

test "five confirmations settle nearly perfect sources against a sloppy one and its loose copy" {
  set_time_limit(120s)
  clan = Clan { copiers: 1, copy_rate: each(0.95, 0.8) }
  plan = contest(5, 0.99, clan, subjects: each(200, 1000))
  expect_five_to_settle(plan, percent_right: 99.9, false_accusations: 0)
}

test "five confirmations settle nearly perfect sources against a chain" {
  set_time_limit(120s)
  plan = contest(3, 0.97, Clan { is_chain: true })
  expect_five_to_settle(plan, percent_right: 99.5, false_accusations: 1)
}

// In two of the smaller worlds, two careful sources happen to give all the same values, including
// one slip. Nothing could tell those from copies.
test "five confirmations settle many nearly perfect sources on yes-or-no questions" {
  set_time_limit(120s)
  clan = Clan { copiers: each(0, 3), copy_rate: 1.0 }
  (subjects, twins) = each((200, 2), (1000, 0))
  plan = contest(10, 0.99, clan, subjects, values: 2)

  // A single sloppy source seldom wins even without them, and nor do its exact copies.
  worlds = 20_000 / subjects
  expect plan.score(worlds).percent_right >= 94.0
  after = plan.score(worlds, confirmed: 5)
  expect after.percent_right >= 99.9 and after.false_accusations <= twins
}

test "twenty confirmations settle yes-or-no questions if each copy has a typo" {
  set_time_limit(120s)
  clan = Clan { copiers: 3, copy_rate: 1.0, has_typos: true }
  plan = contest(10, 0.99, clan, subjects: 1000, values: 2)
  expect plan.score(worlds: 10).percent_right < 75.0
  after = plan.score(worlds: 10, confirmed: 20)
  expect after.percent_right >= 99.9 and after.false_accusations == 0
}

test "five confirmations settle a contest over few subjects" {
  set_time_limit(120s)
  plan = contest(4, 0.85, Clan {}, subjects: 15)
  expect_five_to_settle(plan, percent_right: 99.0, false_accusations: 4)
}

test "five confirmations don't get a chain's rivals accused" {
  set_time_limit(120s)
  score = contest(3, 0.9, Clan { is_chain: true }).score(worlds: 200, confirmed: 5)
  expect score.percent_right >= 99.3 and score.false_accusations <= 1
}

// These copies disagree on nearly every subject, so most disputes say nothing about their original.
test "a large and very loose family takes twenty confirmations" {
  set_time_limit(120s)
  plan = contest(3, 0.99, Clan { copy_rate: 0.6 })
  expect plan.score(worlds: 100, confirmed: 5).percent_right < 95.0
  expect plan.score(worlds: 100, confirmed: 20).percent_right >= 99.0
}

test "confirming what nobody disputes doesn't dilute the confirmed disputes" {
  var world = contest(5, 0.99, Clan { copiers: 1, copy_rate: 0.8 }).world(each(0..20))
  world.confirm_disputed(5)
  for subject, value in world.truth {
    if world.sources().all(source => world.claims.value(source, "{subject}") == "{value}") {
      world.claims.confirm("{subject}", "{value}")
    }
  }

  expect world.right_answers(analyze(world.claims)) == 200
}

test "five confirmations settle a hundred loose copies" {
  set_time_limit(120s)
  plan = contest(4, 0.85, Clan { copiers: 100, copy_rate: 0.7 }, subjects: 100)
  expect plan.score(worlds: 20).percent_right < 85.0
  after = plan.score(worlds: 20, confirmed: 5)
  expect after.percent_right >= 98.0 and after.false_accusations <= 1
}

test "twenty confirmations settle dozens of very loose copies, and a few that only copy half" {
  set_time_limit(120s)
  (plan, percent_right) = each(
    (contest(3, 0.99, Clan { copiers: 30, copy_rate: 0.6 }), 97.5),
    (contest(2, 0.9, Clan { copy_rate: 0.5 }), 96.0),
  )

  score = plan.score(worlds: 20, confirmed: 20)
  expect score.percent_right >= percent_right and score.false_accusations <= 2
}

test "a loose family that lists twenty times as many subjects takes twenty confirmations" {
  set_time_limit(120s)
  plan = Plan { ..contest(3, 0.85, Clan { copiers: 3 }, subjects: 100), private: 2000 }
  expect plan.score(worlds: 20).percent_right < 75.0
  expect plan.score(worlds: 20, confirmed: 5).percent_right >= 90.0
  after = plan.score(worlds: 20, confirmed: 20)
  expect after.percent_right >= 98.0 and after.false_accusations == 0
}

// Each source lists a fifth of the subjects, so a hundred in all is about twenty for each.
test "sources that seldom meet take twenty confirmations each" {
  set_time_limit(120s)
  plan = Plan { ..contest(4, 0.85, Clan {}, subjects: 1000), coverage: 0.2 }
  expect plan.score(worlds: 10, confirmed: 20).false_accusations >= 5
  after = plan.score(worlds: 40, confirmed: 100)
  expect after.percent_right >= 78.0 and after.false_accusations == 0
}

// README.md warns of this in limit 6. If a change settles it, take it off the list.
test "twenty confirmations don't settle a hundred copies that each repeat only half" {
  set_time_limit(120s)
  plan = contest(4, 0.85, Clan { copiers: 100, copy_rate: 0.5 })
  expect plan.score(worlds: 4, confirmed: 20).false_accusations == 4
}
