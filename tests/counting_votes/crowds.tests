// Many good sources, of which none copies. In a crowd, some two always make the same slip, so
// nearly every true value is opposed.
import copycat { analyze }
import ../support/helpers { accuracy, members }
import ../support/worlds { Plan }

test "a hundred independent sources that are 95% right are believed" {
  world = Plan { loners: List.filled(100, 0.95), subjects: 100 }.world(1)
  report = analyze(world.claims)
  expect report.sources().all(source => accuracy(report, source) > 0.85)
  expect world.right_answers(report) == 100 and members(report).is_empty()
}

test "one sloppy source doesn't beat fifteen that are 90% right, on yes or no" {
  world = Plan { loners: List.filled(15, 0.9) + [0.7], subjects: 200, values: 2 }.world(1)
  report = analyze(world.claims)
  expect world.right_answers(report) == 200 and members(report).is_empty()
}

// Checks that the answers are as good as counting votes, and each accuracy is the source's record.
fn expect_a_fair_report(plan: Plan, seed: Int) {
  world = plan.world(seed)
  report = analyze(world.claims)
  by_counting = world.right_by_counting(report.sources(), ties: :won)
  expect F64(world.right_answers(report)) * 100.0 >= by_counting * 99.0
  for source in report.sources() {
    expect (accuracy(report, source) - world.record(source)).abs() < 0.03
  }
}

test "where nobody copies, a crowd of any size does as well as counting its votes" {
  set_time_limit(120s)
  crowd = List.filled(each(15, 30, 60), each(0.85, 0.9, 0.95))
  sloppy = List.filled(each(0, 1), 0.7)
  expect_a_fair_report(Plan { loners: crowd + sloppy, subjects: 200, values: each(2, 5, 20) }, 0)
}

test "a crowd that shares a few outdated values isn't worth just one vote" {
  world = Plan { loners: List.filled(100, 0.95), subjects: 100, outdated: 5 }.world(1)
  report = analyze(world.claims)
  expect report.answers().all(answer => answer.chance > 0.99)
  expect world.right_answers(report) == 100
}

test "no crowd's vote collapses, whatever its members are drawn to" {
  set_time_limit(120s)
  loners = List.filled(each(30, 60), each(0.9, 0.95, 0.99))
  var world = Plan { loners, subjects: 200, values: each(5, 20), outdated: 10 }.world(each(0..3))
  if each(false, true) {
    for source in ["north", "south"] { world.claims.add(source, "far", "a") }
  }

  report = analyze(world.claims)
  expect report.answers().sum(answer => answer.chance) > 0.9 * 200.0
  expect report.sources().all(source => accuracy(report, source) > 0.7)
}

test "independent sources keep their votes, even when their mistakes often match" {
  plan = each(
    Plan { loners: [0.6, 0.7, 0.8, 0.9, 0.6, 0.7, 0.8, 0.9], subjects: 200 },
    Plan { loners: [0.97, 0.97, 0.97, 0.7, 0.7], subjects: 200 },
    Plan { loners: [0.7, 0.8, 0.9, 0.7, 0.8, 0.9, 0.7, 0.8, 0.9], subjects: 200, values: 2 },
    Plan { loners: List.filled(15, 0.9), subjects: 150, outdated: 45 },
  )

  var votes = 0, shares = 0.0
  for seed in 0..10 {
    for answer in analyze(plan.world(seed).claims).answers() {
      for candidate in answer.candidates {
        votes += candidate.votes.size
        shares += candidate.votes.sum(vote => vote.share)
      }
    }
  }

  expect shares > 0.97 * F64(votes)
}

// Among half a million pairs, some share a few mistakes by luck.
test "a crowd of independent sources has no families, and keeps its votes" {
  set_time_limit(120s)
  report = analyze(Plan { loners: List.filled(1000, 0.75), subjects: 10 }.world(1).claims)
  expect members(report).is_empty()

  shares = report.answers().sum(answer => {
    answer.candidates.sum(candidate => candidate.votes.sum(vote => vote.share))
  })

  expect shares > 0.5 * 10_000.0
}
