// A sloppy source and its exact copies don't beat a few careful ones.
import copycat { analyze }
import ../support/helpers { members }
import ../support/listings { against_sloppy, answers, listing, sloppy }
import ../support/worlds { Clan, Plan }

test "one sloppy source doesn't beat five careful ones" {
  report = analyze(against_sloppy(careful_sources: 5, wrong_to: 35, mirrors: 0))
  expect answers(report) == listing(0) and members(report).is_empty()
  for at, first in report.sources() {
    for second in report.sources()[..at] {
      expect report.pair(first, second)?.verdict == :independent
    }
  }
}

test "a sloppy source and its mirror don't beat two careful ones" {
  report = analyze(against_sloppy(careful_sources: 2, wrong_to: 30, mirrors: 1))
  expect answers(report) == listing(0) and members(report) == [sloppy(1)]
  expect report.pair("atlas", "beacon")?.verdict == :independent
}

test "a sloppy source and nine mirrors don't beat three careful ones" {
  report = analyze(against_sloppy(careful_sources: 3, wrong_to: 40, mirrors: 9))
  expect answers(report) == listing(0) and members(report) == [sloppy(9)]
}

test "five drawn sources that are 99% right beat one that's 70% right" {
  set_time_limit(120s)
  plan = Plan { loners: [0.99, 0.99, 0.99, 0.99, 0.99, 0.7], subjects: 1000 }
  var right = 0
  for seed in 0..20 {
    world = plan.world(seed)
    right += world.right_answers(analyze(world.claims))
  }

  expect right * 100 >= 99 * 20 * plan.subjects
}

// With this many subjects, a careful source now and then makes the sloppy one's mistake. The true
// value is then opposed, so the other careful sources aren't cleared by the rule alone.
test "careful sources beat a sloppy one and its exact copies, and aren't accused" {
  set_time_limit(120s)
  (careful, values) = each((3, 2), (3, 5), (3, 20), (5, 2), (5, 5), (5, 20), (10, 5), (10, 20))
  plan = Plan {
    loners: List.filled(careful, 0.99),
    clans: [Clan { copiers: each(0, 3), copy_rate: 1.0 }],
    subjects: 1000,
    values,
  }

  world = plan.world(each(0..2))
  report = analyze(world.claims)
  expect world.right_answers(report) * 100 >= 99 * plan.subjects
  expect not world.has_false_accusation(report)
}
