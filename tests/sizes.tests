// Sources of very different sizes. These tests run out of time if the work grows faster than the
// claims do.
import copycat { Claims, analyze }

test "a directory with twenty thousand small copiers has its family listed in good time" {
  var claims = Claims.new()
  for subject in 0..100_000 {
    claims.add("directory", "{subject}", "x")
    claims.add("page {subject / 5}", "{subject}", "x")
    claims.confirm("{subject}", "a")
  }

  expect analyze(claims).families().map(family => family.sources.size) == [20_001]
}
