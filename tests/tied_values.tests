// The order of equally likely values, by rule 2 in NOTES.md. Sources that are no better than
// guessing are ignored, so all of their values are equally likely.
import copycat { Answer, Claims, analyze }
import ./support/helpers { Sample, grid }

test "a tie is reported as one" {
  answer = analyze(grid("atlas b\nbeacon a")).answer("0") else panic("no answer")
  expect answer.basis == :tied and answer.candidates.map(each => each.value) == ["a", "b"]
}

// Returns the answer about an opening time, from three sources that have always been wrong.
fn opening_time(times: [(Str, Str)]) -> Answer {
  var claims = Claims.new()
  for subject in 0..60 {
    claims.confirm("{subject}", "right")
    for source in ["a", "b", "c"] { claims.add(source, "{subject}", "{source}'s own") }
  }

  for (source, time) in times { claims.add(source, "opening", time) }
  analyze(claims).answer("opening") else panic("no answer")
}

test "of equally likely values, the one that more sources gave comes first, and is still tied" {
  answer = opening_time([("a", "8:00"), ("b", "9:00"), ("c", "9:00")])
  expect answer.value == "9:00" and answer.basis == :tied
  expect answer.candidates.map(each => each.value) == ["9:00", "8:00"]
  expect answer.chance.is_near(1.0 / 11.0, 1e-12) and answer.candidates[1].chance == answer.chance
}

test "equally likely values that as many sources gave are in order of value" {
  (first, second) = each(("8:00", "9:00"), ("9:00", "8:00"))
  answer = opening_time([("a", first), ("b", second)])
  expect answer.value == "8:00" and answer.basis == :tied
}

test "equal candidates go by their number of sources, and then by value" (sample: Sample) {
  // A long record of mistakes silences every source, so that ties are common.
  var claims = sample.claims()
  for subject in 0..each(0, 60) {
    claims.confirm("past {subject}", "right")
    for source in 0..8 {
      claims.add("s{source}", "past {subject}", "wrong {source / 3}")
    }
  }

  for answer in analyze(claims).answers() {
    order = answer.candidates.map(each => (-each.chance, -each.votes.size, each.value))
    expect order.is_sorted() and answer.value == answer.candidates[0].value
  }
}

test "a source that's always wrong doesn't count against a value" {
  var claims = Claims.new()
  for subject in 0..100 {
    claims.add("liar", "{subject}", "x")
    claims.confirm("{subject}", "a")
  }

  claims.add("liar", "open", "p")
  claims.add("atlas", "open", "p")
  claims.add("beacon", "open", "q")
  expect analyze(claims).answer("open")?.basis == :tied
}

test "a declared copier moves no chance, but still counts as a source in an exact tie" {
  var claims = grid("atlas a\nfirst x\ncopy x")
  claims.declare_copier("copy", "first")
  answer = analyze(claims).answer("0") else panic("the subject has an answer")
  expect answer.candidates[0].chance == answer.candidates[1].chance
  expect answer.basis == :tied and answer.value == "x"
}
