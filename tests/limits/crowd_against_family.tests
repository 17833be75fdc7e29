// Many careful sources against a small family, which is limit 4 in README.md. What the user
// confirms shows which camp to believe.
import copycat { Claims, Options, Report, analyze }
import ../support/helpers { accuracy, members, wrong_answers, yes_or_no }
import ../support/worlds { Clan, Plan, contest }

const mirrors: List<Text> = ["mirror0", "mirror1", "mirror2", "mirror3"]

// The mirrors are wrong on two subjects in seven. The careful sources take turns to slip, so no two
// of them share a mistake. With typos, each mirror has one more of its own.
fn against_mirrors(
  careful: Size,
  confirmed: Size,
  has_typos: Bool,
  are_first_hand: Bool = false,
) -> Report {
  var claims = Claims.new()
  if are_first_hand {
    for number in 0..careful { claims.declare_first_hand("careful{number}") }
  }

  for subject in 0..1000 {
    for at, mirror in mirrors {
      is_wrong = subject % 7 < 2 or (has_typos and subject == 996 + at)
      claims.add(mirror, "{subject}", yes_or_no(subject, is_wrong))
    }

    for number in 0..careful {
      claims.add("careful{number}", "{subject}", yes_or_no(subject, subject % careful == number))
    }

    if subject < confirmed { claims.confirm("{subject}", yes_or_no(subject)) }
  }

  analyze(claims, Options { wrong_values: 1 })
}

fn expect_the_careful_to_win(report: Report) {
  expect wrong_answers(report, 1000, subject => yes_or_no(subject)) == 0
  expect members(report) == [mirrors]
}

test "twenty careful sources beat four mirrors once a hundred subjects are confirmed" {
  report = against_mirrors(careful: 20, confirmed: 100, has_typos: each(false, true))
  expect_the_careful_to_win(report)
  for source in report.sources() {
    found = accuracy(report, source)
    expect if mirrors.has(source) { found < 0.75 } else { found > 0.9 }
  }
}

test "ten careful sources beat four mirrors once five subjects are confirmed, or more" {
  confirmed = each(5, 20, 50, 200)
  expect_the_careful_to_win(against_mirrors(careful: 10, confirmed, has_typos: each(false, true)))
}

test "forty careful sources beat four mirrors once twenty subjects are confirmed, and settle" {
  report = against_mirrors(careful: 40, confirmed: 20, has_typos: each(false, true))
  expect_the_careful_to_win(report)
  expect report.has_settled()
}

test "forty careful sources beat four exact mirrors with nothing confirmed" {
  expect_the_careful_to_win(against_mirrors(careful: 40, confirmed: 0, has_typos: false))
}

test "forty careful sources beat four mirrors with nothing confirmed, if they're first-hand" {
  before = against_mirrors(careful: 40, confirmed: 0, has_typos: true)
  expect wrong_answers(before, 1000, subject => yes_or_no(subject)) == 286

  after =
    against_mirrors(careful: 40, confirmed: 0, has_typos: each(false, true), are_first_hand: true)
  expect_the_careful_to_win(after)
  expect after.doubts().is_empty()
}

const four_mirrors = Clan { copiers: 3, copy_rate: 1.0 }
const with_typos = Clan { ..four_mirrors, has_typos: true }

test "twenty confirmed disputes settle forty drawn sources against four mirrors, as do a hundred" {
  set_time_limit(300s)
  plan = contest(40, 0.95, each(four_mirrors, with_typos), subjects: 1000, values: 2)
  score = plan.score(worlds: 20, confirmed: each(20, 100), options: Options { wrong_values: 1 })
  expect score.percent_right >= 97.0 and score.false_accusations <= 2
}

// Now and then two of a crowd share enough slips by luck to be accused, even with no family there.
test "twenty confirmed disputes settle crowds of any size, against any family" {
  set_time_limit(300s)
  (size, right) = each((15, 0.9), (40, 0.95), (100, 0.97))
  clan = each(four_mirrors, Clan {}, Clan { copiers: 40, copy_rate: 1.0 })
  plan = contest(size, right, clan, subjects: 400, values: each(2, 5))
  score = plan.score(worlds: 4, confirmed: each(20, 100))
  expect score.percent_right >= 99.5 and score.false_accusations <= 1
}

test "twenty confirmed disputes settle a crowd against several families at once" {
  set_time_limit(120s)
  clans: List<Clan> = [four_mirrors, Clan { copiers: 2, accuracy: 0.8 }, Clan { accuracy: 0.6 }]
  plan = Plan { loners: List.filled(40, 0.95), clans, subjects: 400, values: 2 }
  score = plan.score(worlds: 5, confirmed: each(20, 100))
  expect score.percent_right >= 99.5 and score.false_accusations == 0
}

// In a crowd this large, some source is right on all sixty by luck.
test "a crowd's answers don't rest on its luckiest member" {
  set_time_limit(300s)
  score =
    contest(300, 0.95, each(four_mirrors, with_typos), values: 20).score(worlds: 5, confirmed: 60)
  expect score.percent_right == 100.0 and score.false_accusations == 0
}

test "correcting twenty wrong answers settles a crowd against mirrors, in nine sets of ten" {
  set_time_limit(120s)
  clan = each(four_mirrors, with_typos)
  var settled = 0
  for seed in 0..10 {
    var world = contest(40, 0.95, clan, subjects: 400, values: 2).world(seed)
    world.correct_answers(analyze(world.claims), 20)
    report = analyze(world.claims)
    if world.right_answers(report) == 400 and not world.has_false_accusation(report) {
      settled += 1
    }
  }

  expect settled >= 9
}

// The family is right on most of these subjects, and its rivals on none, so they're no fair sample.
test "correcting a good report's few errors doesn't hand the rest to a family" {
  set_time_limit(120s)
  (size, right) = each((3, 0.9), (4, 0.8))
  var world = contest(size, right, Clan {}, subjects: 1000, values: each(5, 20)).world(each(0..5))
  before = analyze(world.claims)
  world.correct_answers(before, each(2, 8, 20))
  after = analyze(world.claims)
  expect world.right_answers(after) >= world.right_answers(before)
  expect not world.has_false_accusation(after)
}

// With only one way to be wrong, every slip on a disputed subject seconds the sloppy source.
test "on yes-or-no questions, ten careful sources can lose to a family until enough are confirmed" {
  set_time_limit(120s)
  (copiers, has_typos) = each((0, false), (3, false), (3, true))
  plan = Plan {
    loners: List.filled(10, 0.99),
    clans: [Clan { copiers, copy_rate: 1.0, has_typos }],
    subjects: 1000,
    values: 2,
  }

  var world = plan.world(each(0..2))
  before = analyze(world.claims)
  if not has_typos {
    expect world.right_answers(before) == plan.subjects
  } else {
    expect world.right_answers(before) * 100 < 75 * plan.subjects
  }

  for subject, value in world.truth[..150] {
    if before.answer("{subject}")?.value != "{value}" {
      world.claims.confirm("{subject}", "{value}")
    }
  }

  after = analyze(world.claims)
  expect world.right_answers(after) == plan.subjects
  expect not world.has_false_accusation(after)
}
