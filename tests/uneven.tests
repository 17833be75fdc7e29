// A source can be good on some subjects and poor on others. Its right answers on the first kind are
// no surprise, and no reason to accuse those who give them too.
import copycat { Claims, analyze }
import ./helpers { members }

test "a source isn't accused because another is poor on subjects that it never mentioned" {
  var claims = Claims.new()
  for at, source in ["atlas", "beacon", "compass", "wide"] {
    for subject in 0..100 {
      claims.add(source, "{subject}", if subject / 4 == at { "{source}'s own" } else { "a" })
    }
  }

  for source in ["atlas", "wide"] { claims.correct(source, "99", "a lucky match") }
  expect analyze(claims).pair("atlas", "wide")?.verdict == :independent

  for subject in 100..200 {
    claims.add("wide", "{subject}", "x{subject}")
    claims.add("far", "{subject}", "a")
    claims.confirm("{subject}", "a")
  }

  report = analyze(claims)
  expect report.pair("atlas", "wide")?.verdict == :independent and members(report).is_empty()
}
