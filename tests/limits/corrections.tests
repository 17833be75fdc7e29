// Limits 18 and 20 in README.md, on correcting only the mistakes that every source made.
import copycat { Claims, analyze }
import ../support/directories { guides, true_value }
import ../support/helpers { accuracy, members, pair, wrong_answers }

test "correcting outdated values doesn't hand other answers to one guide's slip" {
  report = analyze(guides(first_hand: 0, corrected: 40))
  expect report.answers().size == 2000 and wrong_answers(report, 2000, true_value) == 0
}

// README.md gives these figures in limit 18.
test "confirming only mistakes that every source made can have them taken for a poor family" {
  (corrected, accused, right, chance) =
    each((10, 0, 0.95, 1.0), (20, 8, 0.13, 0.16), (40, 8, 0.07, 0.09))
  report = analyze(guides(first_hand: 0, corrected: corrected))
  expect members(report).sum(sources => sources.size) == accused
  expect report.sources().all(source => (accuracy(report, source) - right).abs() < 0.005)
  expect report.answer("50") is some(answer) and (answer.chance - chance).abs() < 0.005
  expect wrong_answers(report, 2000, true_value) == 40 - corrected
}

test "if only one guide is first-hand, corrections sink it like the rest, and its slips lose" {
  report = analyze(guides(first_hand: 1, corrected: 40))
  expect wrong_answers(report, 2000, true_value) == 0
  expect report.sources().all(source => (accuracy(report, source) - 0.07).abs() < 0.005)
}

// By rule 1 in NOTES.md the common mistakes are evidence, and they make the other guides its
// copies.
test "a first-hand guide that loses all its witnesses goes back to the usual start" {
  var claims = guides(first_hand: 1, corrected: 40)
  claims.declare_first_hand("leaflet")
  for subject in 0..40 { claims.add("leaflet", "{subject}", "old{subject}") }
  report = analyze(claims)
  expect pair(report, "guide0", "guide1").verdict == :dependent
  expect accuracy(report, "guide0").is_near(0.8 * (1.0 - 40.0 / 2004.0), 1e-9)
  expect wrong_answers(report, 2000, true_value) == 98
}

// README.md gives this figure in limit 20.
test "many common mistakes make the other claims of two first-hand sources less sure" {
  var claims = Claims.new()
  for source in ["a", "b"] {
    claims.declare_first_hand(source)
    for subject in 0..2000 { claims.add(source, "{subject}", "old") }
  }

  for subject in 0..1000 { claims.confirm("{subject}", "new") }
  expect (accuracy(analyze(claims), "a") - 0.42).abs() < 0.005
}
