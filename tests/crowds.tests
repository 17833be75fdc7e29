// Many good sources, of which none copies. In a crowd, some two always make the same slip, so
// nearly every true value is opposed.
import copycat { analyze }
import ./helpers { accuracy, members }
import ./worlds { Plan }

test "a hundred independent sources that are 95% right are believed" {
  world = Plan { loners: List.filled(100, 0.95), subjects: 100 }.world(1)
  report = analyze(world.claims)
  expect report.sources().all(source => accuracy(report, source) > 0.85)
  expect world.right_answers(report) == 100 and members(report).is_empty()
}

test "one sloppy source doesn't beat fifteen that are 90% right, on yes or no" {
  world = Plan { loners: List.filled(15, 0.9) + [0.7], subjects: 200, values: 2 }.world(1)
  report = analyze(world.claims)
  expect world.right_answers(report) == 200 and members(report).is_empty()
}
