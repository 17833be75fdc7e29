// Independent sources all slip on the same subjects if those are hard. That doesn't cost them their
// votes.
import copycat { Claims, Options, Report, analyze }
import ./helpers { members, yes_or_no }

// Each source is `percent` right on the first 300 of 1,000 subjects, and 99% right on the rest.
fn quiz(sources: Size, percent: Int) -> Report {
  var claims = Claims.new(), draw = 1
  for subject in 0..1000 {
    for source in 0..sources {
      draw = draw * 48_271 % 2_147_483_647
      is_right = draw % 100 < if subject < 300 { percent } else { 99 }
      claims.add("S{source}", "{subject}", yes_or_no(subject, not is_right))
    }
  }

  analyze(claims, Options { wrong_values: 1 })
}

fn wrong_answers(report: Report) -> Int {
  subjects = List.filled_by(1000, at => at)
  subjects.count(subject => report.answer("{subject}")?.value != yes_or_no(subject))
}

test "hard questions don't make twenty independent sources a family" {
  report = quiz(sources: 20, percent: 70)
  expect members(report).is_empty() and wrong_answers(report) <= 15
}

test "where they can't be told from loose copies, the answers are still about as good as counting" {
  set_time_limit(120s)
  (sources, most_wrong) = each((20, 75), (100, 15))
  expect wrong_answers(quiz(sources, percent: 60)) <= most_wrong
}
