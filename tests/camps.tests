// Many careful sources against a small family, which is limit 4 in README.md. What the user
// confirms shows which camp to believe.
import copycat { Claims, Options, Report, analyze }
import ./helpers { accuracy, members }

const mirrors: List<Text> = ["mirror0", "mirror1", "mirror2", "mirror3"]

fn value(subject: Int, is_wrong: Bool = false) -> Str {
  if (subject % 2 == 0) != is_wrong { "yes" } else { "no" }
}

// The mirrors are wrong on two subjects in seven. The careful sources take turns to slip, so no two
// of them share a mistake.
fn contest(careful: Size, confirmed: Size) -> Report {
  var claims = Claims.new()
  for subject in 0..1000 {
    for mirror in mirrors {
      claims.add(mirror, "{subject}", value(subject, subject % 7 < 2))
    }

    for number in 0..careful {
      claims.add("careful{number}", "{subject}", value(subject, subject % careful == number))
    }

    if subject < confirmed { claims.confirm("{subject}", value(subject)) }
  }

  analyze(claims, Options { wrong_values: 1 })
}

fn expect_the_careful_to_win(report: Report) {
  for subject in 0..1000 { expect report.answer("{subject}")?.value == value(subject) }
  expect members(report) == [mirrors]
}

test "twenty careful sources beat four mirrors once a hundred subjects are confirmed" {
  report = contest(careful: 20, confirmed: 100)
  expect_the_careful_to_win(report)
  for source in report.sources() {
    found = accuracy(report, source)
    expect if mirrors.has(source) { found < 0.75 } else { found > 0.9 }
  }
}

test "ten beat them once five are confirmed, and more confirmations don't undo that" {
  expect_the_careful_to_win(contest(careful: 10, confirmed: each(5, 20, 50, 200)))
}

test "forty beat them once twenty are confirmed, and the report settles" {
  report = contest(careful: 40, confirmed: 20)
  expect_the_careful_to_win(report)
  expect report.has_settled()
}
