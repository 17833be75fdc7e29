import copycat { Claims, Options, analyze }
import ./support/helpers { Sample, accuracy, grid, values }

test "no claims give no answers" {
  report = analyze(Claims.new())
  expect report.answers().is_empty() and report.sources().is_empty() and report.has_settled()
  expect report.answer("bakery") is none and report.accuracy("atlas") is none
}

test "a lone claim is as likely as its source is accurate" {
  report = analyze(grid("atlas a"))
  answer = report.answer("0") else panic("no answer")
  expect answer.value == "a" and answer.basis == :favored
  expect answer.chance.is_near(0.8, 1e-9) and accuracy(report, "atlas").is_near(0.8, 1e-9)
}

test "a source with a good record outvotes one with a bad record" {
  report = analyze(grid("""
    careful a a a a a z
    sloppy  b a c d a y
    third   a a a e a -
    fourth  a f a a a -
    """))

  expect values(report) == "a a a a a z"
  expect accuracy(report, "careful") > accuracy(report, "third")
  expect accuracy(report, "third") > accuracy(report, "sloppy")
}

test "a tie is reported as one" {
  answer = analyze(grid("atlas b\nbeacon a")).answer("0") else panic("no answer")
  expect answer.basis == :tied and answer.candidates.map(each => each.value) == ["a", "b"]
}

test "a confirmed value stands against everyone, and costs them accuracy" {
  var claims = grid("atlas a\nbeacon a\ncompass a")
  claims.confirm("0", "z")
  claims.confirm("1", "y")
  report = analyze(claims)
  expect values(report) == "z y"
  expect accuracy(report, "atlas").is_near(3.2 / 5.0, 1e-9)

  answer = report.answer("0") else panic("no answer")
  expect answer.candidates.map(each => (each.value, each.chance, each.votes.size))
    == [("z", 1.0, 0), ("a", 0.0, 3)]
}

test "a report says when it was stopped early" {
  claims = grid("atlas a a a\nbeacon a a b\ncompass a c d")
  expect not analyze(claims, Options { max_rounds: 1 }).has_settled()
  expect analyze(claims).has_settled()
}

test "an answer is confirmed, or else the likeliest value that was given" (sample: Sample) {
  claims = sample.claims()
  report = analyze(claims)
  for number in 0..9 {
    subject = "{number}"
    given = report.sources().filter_map(source => claims.value(source, subject))
    answer = report.answer(subject) else {
      expect given.is_empty() and not claims.confirmed.has(subject)
      continue
    }

    expect report.answers().has(answer)
    expect answer.basis == :confirmed or given.has(answer.value)
    expect answer.value == answer.candidates[0].value
    expect answer.candidates.all(each => 0.0 <= each.chance <= answer.chance)
    rivals = answer.candidates.count(each => each.chance >= 0.99 * answer.chance) - 1
    expect (answer.basis == :tied) == (rivals > 0)
    expect answer.candidates.sum(each => each.chance) <= 1.0 + 1e-9
    expect answer.candidates.sum(each => each.votes.size) == given.size
    for candidate in answer.candidates {
      expect candidate.votes.all(vote => claims.value(vote.source, subject) == candidate.value)
    }
  }
}

test "subjects that only one source mentions count for nobody" (sample: Sample) {
  var claims = sample.claims()
  claims.correct("s0", "0", "0")
  before = analyze(claims)
  for extra in 0..50 { claims.add("s0", "extra {extra}", "x") }
  after = analyze(claims)
  for source in before.sources() {
    expect accuracy(after, source).is_near(accuracy(before, source), 0.001)
  }
}
