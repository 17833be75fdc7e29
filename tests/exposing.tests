// A confirmed value exposes those who share a mistake about it.
import copycat { Claims, analyze }

test "twenty confirmed mistakes expose a copy, though nobody else speaks about 10,000 subjects" {
  var claims = Claims.new()
  for subject in 0..10_000 {
    claims.add("first", "{subject}", "x{subject}")
    claims.add("copy", "{subject}", if subject % 17 == 16 { "own" } else { "x{subject}" })
  }

  for subject in 0..20 { claims.confirm("{17 * subject}", "a") }
  expect analyze(claims).pair("first", "copy")?.verdict == :dependent
}
