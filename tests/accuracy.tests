// A source's accuracy is near its true record. A family's agreement on subjects that nobody else
// mentions doesn't raise it.
import copycat { analyze }
import ./support/helpers { accuracy, members, with_copies }
import ./support/worlds { Clan, Plan }

test "an independent source's accuracy is recovered" {
  accuracies = [0.6, 0.7, 0.8, 0.9, 0.95]
  world = Plan { loners: accuracies, clans: [Clan {}], subjects: 500 }.world(1)
  report = analyze(world.claims)
  for at, source in world.loners {
    expect (accuracy(report, source) - accuracies[at]).abs() < 0.06
  }
}

test "a source isn't made accurate by a copy that repeats it where nobody else looks" {
  var claims = with_copies(1)
  for subject in 0..12 { claims.confirm("{subject}", "a") }
  for subject in 0..300 {
    claims.add("first", "private {subject}", "v")
    claims.add("copy0", "private {subject}", if subject % 100 == 0 { "w" } else { "v" })
  }

  // It has nine of the twelve right.
  report = analyze(claims)
  expect members(report) == [["copy0", "first"]]
  expect accuracy(report, "first").is_near((9.0 + 3.2) / (12.0 + 4.0), 1e-9)
}

test "an accuracy is near the source's true record, however many subjects only its family lists" {
  set_time_limit(120s)
  clan = Clan { copiers: each(1, 3, 9), copy_rate: each(1.0, 0.9, 0.8) }
  var world = Plan { clans: [clan], subjects: 100, private: each(300, 3000) }.world(each(0..2))
  world.confirm_disputed(20)
  report = analyze(world.claims)
  for source in report.sources() {
    expect (accuracy(report, source) - world.record(source)).abs() < 0.05
  }
}
