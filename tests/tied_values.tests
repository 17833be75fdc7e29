// Sources that are no better than guessing are ignored, so all of their values are equally likely.
// The number of sources then decides the order.
import copycat { Answer, Claims, analyze }
import ./support/directories { guides, true_value }
import ./support/helpers { Sample, accuracy, members, wrong_answers }

test "correcting outdated values doesn't hand other answers to one guide's slip" {
  report = analyze(guides(first_hand: 0, corrected: 40))
  expect report.answers().size == 2000 and wrong_answers(report, 2000, true_value) == 0
}

// README.md gives this limit, with these figures.
test "confirming only mistakes that every source made can have them taken for a poor family" {
  (corrected, accused, right, chance) =
    each((10, 0, 0.95, 1.0), (20, 8, 0.13, 0.16), (40, 8, 0.07, 0.09))
  report = analyze(guides(first_hand: 0, corrected: corrected))
  expect members(report).sum(sources => sources.size) == accused
  expect report.sources().all(source => (accuracy(report, source) - right).abs() < 0.005)
  expect report.answer("50") is some(answer) and (answer.chance - chance).abs() < 0.005
  expect wrong_answers(report, 2000, true_value) == 40 - corrected
}

// Returns the answer about an opening time, from three sources that have always been wrong.
fn opening_time(times: [(Str, Str)]) -> Answer {
  var claims = Claims.new()
  for subject in 0..60 {
    claims.confirm("{subject}", "right")
    for source in ["a", "b", "c"] { claims.add(source, "{subject}", "{source}'s own") }
  }

  for (source, time) in times { claims.add(source, "opening", time) }
  analyze(claims).answer("opening") else panic("no answer")
}

test "of equally likely values, the one that more sources gave comes first, and is still tied" {
  answer = opening_time([("a", "8:00"), ("b", "9:00"), ("c", "9:00")])
  expect answer.value == "9:00" and answer.basis == :tied
  expect answer.candidates.map(each => each.value) == ["9:00", "8:00"]
  expect answer.chance.is_near(1.0 / 11.0, 1e-12) and answer.candidates[1].chance == answer.chance
}

test "equally likely values that as many sources gave are in order of value" {
  (first, second) = each(("8:00", "9:00"), ("9:00", "8:00"))
  answer = opening_time([("a", first), ("b", second)])
  expect answer.value == "8:00" and answer.basis == :tied
}

test "equal candidates go by their number of sources, and then by value" (sample: Sample) {
  // A long record of mistakes silences every source, so that ties are common.
  var claims = sample.claims()
  for subject in 0..each(0, 60) {
    claims.confirm("past {subject}", "right")
    for source in 0..8 {
      claims.add("s{source}", "past {subject}", "wrong {source / 3}")
    }
  }

  for answer in analyze(claims).answers() {
    order = answer.candidates.map(each => (-each.chance, -each.votes.size, each.value))
    expect order.is_sorted() and answer.value == answer.candidates[0].value
  }
}
