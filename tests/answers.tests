// Which value is the answer, by rule 2 in NOTES.md.
import copycat { Claims, Options, analyze }
import ./support/helpers { Sample, accuracy, grid, values }

test "no claims give no answers" {
  report = analyze(Claims.new())
  expect report.answers().is_empty() and report.sources().is_empty() and report.has_settled()
  expect report.answer("bakery") is none and report.accuracy("atlas") is none
}

test "a lone claim is as likely as its source is accurate" {
  report = analyze(grid("atlas a"))
  answer = report.answer("0") else panic("no answer")
  expect answer.value == "a" and answer.basis == :favored
  expect answer.chance.is_near(0.8, 1e-9) and accuracy(report, "atlas").is_near(0.8, 1e-9)
}

test "a source with a good record outvotes one with a bad record" {
  report = analyze(grid("""
    careful a a a a a z
    sloppy  b a c d a y
    third   a a a e a -
    fourth  a f a a a -
    """))

  expect values(report) == "a a a a a z"
  expect accuracy(report, "careful") > accuracy(report, "third")
  expect accuracy(report, "third") > accuracy(report, "sloppy")
}

test "a report says when it was stopped early" {
  claims = grid("atlas a a a\nbeacon a a b\ncompass a c d")
  expect not analyze(claims, Options { max_rounds: 1 }).has_settled()
  expect analyze(claims).has_settled()
}

test "an answer is confirmed, or else the likeliest value that was given" (sample: Sample) {
  claims = sample.claims()
  report = analyze(claims)
  for number in 0..9 {
    subject = "{number}"
    given = report.sources().filter_map(source => claims.value(source, subject))
    answer = report.answer(subject) else {
      expect given.is_empty() and not claims.confirmed.has(subject)
      continue
    }

    expect report.answers().has(answer)
    expect answer.basis == :confirmed or given.has(answer.value)
    expect answer.value == answer.candidates[0].value
    expect answer.candidates.all(each => 0.0 <= each.chance <= answer.chance)
    rivals = answer.candidates.count(each => each.chance >= 0.99 * answer.chance) - 1
    expect (answer.basis == :tied) == (rivals > 0)
    expect answer.candidates.sum(each => each.chance) <= 1.0 + 1e-9
    expect answer.candidates.sum(each => each.votes.size) == given.size
    for candidate in answer.candidates {
      expect candidate.votes.all(vote => claims.value(vote.source, subject) == candidate.value)
    }
  }
}

test "an empty name or value is like any other" {
  var claims = Claims.new()
  claims.add("", "", "")
  expect analyze(claims).answer("")?.value == ""
}

test "a subject can have more values than were expected" {
  var claims = Claims.new()
  for source in 0..50 { claims.add("{source}", "0", "{min(source, 47)}") }
  expect values(analyze(claims)) == "47"
}
