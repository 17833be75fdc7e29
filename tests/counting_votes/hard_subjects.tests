// Independent sources all slip on the same subjects if those are hard. That doesn't cost them their
// votes.
import copycat { Claims, Options, Report, analyze }
import ../support/helpers { members, wrong_answers, yes_or_no }
import ../support/worlds { Clan, Plan }

// Each source is `percent` right on the first 300 of 1,000 subjects, and 99% right on the rest.
fn quiz(sources: Size, percent: Int) -> Report {
  var claims = Claims.new(), draw = 1
  for subject in 0..1000 {
    for source in 0..sources {
      draw = draw * 48_271 % 2_147_483_647
      is_right = draw % 100 < if subject < 300 { percent } else { 99 }
      claims.add("S{source}", "{subject}", yes_or_no(subject, not is_right))
    }
  }

  analyze(claims, Options { wrong_values: 1 })
}

test "hard questions don't make twenty independent sources a family" {
  report = quiz(sources: 20, percent: 70)
  expect members(report).is_empty()
    and wrong_answers(report, 1000, subject => yes_or_no(subject)) <= 15
}

test "independent sources that look like loose copies still do about as well as counting" {
  set_time_limit(120s)
  (sources, most_wrong) = each((20, 75), (100, 15))
  report = quiz(sources, percent: 60)
  expect wrong_answers(report, 1000, subject => yes_or_no(subject)) <= most_wrong
}

// Returns how many percent of the answers the reports lose against counting the independent
// sources' votes. Hard subjects are often tied, so counting only gets its fair part of those.
fn loss_against_counting(plan: Plan) -> F64 {
  var lost = 0.0
  for seed in 0..3 {
    world = plan.world(seed)
    report = analyze(world.claims, Options { wrong_values: plan.values - 1 })
    lost += world.right_by_counting(world.loners, ties: :split) - F64(world.right_answers(report))
  }

  100.0 * lost / F64(3 * plan.subjects)
}

// Sources that are 99% right on the easy subjects, and from `low` to `high` on the rest.
fn with_hard_subjects(size: Size, low: F64, high: F64) -> Plan {
  when_hard = List.filled_by(size, at => low + (high - low) * F64(at) / F64(size))
  Plan { loners: List.filled(size, 0.99), subjects: 500, hard: 150, when_hard, values: 2 }
}

test "a crowd does about as well as counting, however many of its subjects are how hard" {
  set_time_limit(120s)
  (low, high) = each((0.6, 0.6), (0.7, 0.7), (0.55, 0.85))
  (values, has_decoys) = each((2, false), (4, false), (20, true))
  plan = Plan {
    ..with_hard_subjects(each(10, 30), low, high),
    values,
    has_decoys,
    hard: each(50, 150),
  }

  // This is limit 12 in README.md. Sharing one wrong value of many is just what copies do.
  most_lost = if has_decoys { 5.0 } else { 2.0 }
  expect loss_against_counting(plan) < most_lost
}

test "on hard subjects, a crowd does as well beside a sloppy source and its copies or extracts" {
  set_time_limit(120s)
  clan = each(Clan { copiers: 0 }, Clan { copy_rate: 1.0 }, Clan { copiers: 0, pages: 40 })
  expect loss_against_counting(Plan {
    ..with_hard_subjects(20, 0.7, 0.7),
    clans: [clan],
    values: each(2, 4),
  }) < 2.0
}

// Its slips match too often for luck, but hardly more than a loose family's do.
test "a crowd does about as well as counting if its hard subjects are only a little harder" {
  set_time_limit(120s)
  (easy, hard) = each((0.9, 100), (0.93, 250))
  loners = List.filled(20, easy) + [0.7]
  expect loss_against_counting(Plan { ..with_hard_subjects(20, 0.65, 0.65), loners, hard }) < 2.0
}
