// Sources that are no better than guessing don't hide a family.
import copycat { Options, analyze }
import ../support/directories { mirrored_town, numbered, true_value, with_junk }
import ../support/helpers { accuracy, members, pair, share, wrong_answers }
import ../support/worlds { Clan, Plan, Useless }

test "sources that write every value in a format of their own don't hand the vote to mirrors" {
  report = analyze(with_junk(mirrored_town(), each(2, 5)))
  expect wrong_answers(report, 200, true_value) == 0 and members(report) == [numbered("Mirror", 10)]
}

test "a useless source is reported like any other" {
  report = analyze(with_junk(mirrored_town(), 2))
  expect (accuracy(report, "Junk0") - 3.2 / 204.0).abs() < 0.0001
  for subject in 0..200 { expect share(report, "Junk0", "{subject}") == 1.0 }

  others = report.sources().filter(source => source != "Junk0")
  expect others.size == 14
  for other in others {
    found = pair(report, "Junk0", other)
    expect found.verdict == :independent and found.chance == 0.0
    expect found.overlap == 200 and found.shared.is_empty()
  }
}

test "useless sources and mirrors are only set aside if there's more than one round" {
  claims = with_junk(mirrored_town(), 2)
  one = analyze(claims, Options { max_rounds: 1 })
  expect wrong_answers(one, 200, true_value) == 40
    and members(one).is_empty()
    and not one.has_settled()
  for subject in 0..200 {
    if subject % 10 >= 8 { expect one.answer("{subject}")?.value == "wrong{subject}" }
  }

  two = analyze(claims, Options { max_rounds: 2 })
  expect wrong_answers(two, 200, true_value) == 0 and members(two) == [numbered("Mirror", 10)]
}

test "five sources that are 5% right don't hand the vote to mirrors" {
  set_time_limit(120s)
  loners = List.filled(4, 0.85) + List.filled(5, 0.05)
  plan = Plan { loners, clans: [Clan { copy_rate: 1.0 }], subjects: 300, values: 11 }
  expect plan.score(worlds: 20).percent_right >= 95.0
}

// Compares the reports on four of a plan's worlds, with and without the useless sources.
fn expect_no_harm(plan: Plan, kind: Useless, count: Size) {
  options = Options { wrong_values: plan.values - 1 }
  var lost = 0
  for seed in 0..4 {
    var world = plan.world(seed)
    before = analyze(world.claims, options)
    world.add_useless(kind, count, plan.values)
    after = analyze(world.claims, options)
    lost += world.right_answers(before) - world.right_answers(after)
    for family in members(before) {
      expect members(after).any(found => family.all(source => found.has(source)))
    }
  }

  expect lost * 100 <= 4 * plan.subjects
}

test "any number of useless sources cost under 1% of the answers, and hide no family" {
  set_time_limit(120s)
  loners = List.filled(3, each(0.85, 0.99))
  clan = Clan { copy_rate: each(1.0, 0.9) }
  (values, kind, count) = each(
    (11, Useless.garbled, 2),
    (11, Useless.garbled, 20),
    (11, Useless.guessing, 10),
    (11, Useless.wrong, 5),
    (2, Useless.garbled, 3),
    (2, Useless.guessing, 4),
    (2, Useless.wrong, 1),
  )

  expect_no_harm(Plan { loners, clans: [clan], subjects: 300, values }, kind, count)
}

// Its rivals lose nearly every vote, so they look useless too, except that they agree.
test "a family that's useless itself is still found, and loses" {
  clan = Clan { accuracy: 0.05, copy_rate: each(1.0, 0.9) }
  score = Plan { clans: [clan], subjects: 200 }.score(worlds: 5)
  expect score.percent_right >= 98.0 and score.false_accusations == 0
}

// With two values, the claims would be just the same if these were right and all the rest wrong.
test "beside mirrors, five sources that are nearly always wrong don't turn yes and no round" {
  loners = List.filled(4, 0.85) + List.filled(5, 0.05)
  plan = Plan { loners, clans: [Clan { copy_rate: 1.0 }], subjects: 300, values: 2 }
  expect plan.score(worlds: 5, options: Options { wrong_values: 1 }).percent_right >= 94.0
}

test "exact copies of a source that's mostly wrong don't turn yes and no round" {
  plan = Plan { clans: [Clan { accuracy: 0.2, copy_rate: 1.0 }], subjects: 300, values: 2 }
  expect plan.score(worlds: 5, options: Options { wrong_values: 1 }).percent_right >= 92.0
}
