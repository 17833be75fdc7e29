// What the user's checks do to the accuracy of a first-hand source, by rule 9 in NOTES.md.
import copycat { Claims, Report, analyze }
import random
import ./support/directories { guides }
import ./support/helpers { Checked, accuracy, members }

// The accuracy of a source that got thirty of fifty checks right, after the usual start.
const by_the_checks = 33.2 / 54.0

// Adds the hall's values for the first `subjects`. Two in five are `mistake`, and the rest true.
fn add_register(edit claims: Claims, source: Str, subjects: Size, mistake: Str = "wrong") {
  for subject in 0..subjects {
    claims.add(source, "{subject}", "{if subject % 5 < 2 { mistake } else { "true" }}{subject}")
  }
}

// A first-hand hall lists 1,000 subjects, and the first fifty are confirmed.
fn checked_hall() -> Claims {
  var claims = Claims.new()
  claims.declare_first_hand("Hall")
  add_register(edit claims, "Hall", 1000)
  for subject in 0..50 { claims.confirm("{subject}", "true{subject}") }
  claims
}

fn is_rated_by_the_checks(report: Report, source: Str) -> Bool {
  accuracy(report, source).is_near(by_the_checks, 1e-9)
}

test "a first-hand source that's the only one is rated by the checks" {
  report = analyze(checked_hall())
  expect is_rated_by_the_checks(report, "Hall")
  answer = report.answer("100") else panic("the subject has an answer")
  expect answer.value == "wrong100" and answer.chance.is_near(by_the_checks, 1e-9)
}

test "a mirror doesn't excuse a first-hand source's mistakes" {
  var claims = checked_hall()
  add_register(edit claims, "Mirror", 1000)
  if each(false, true) { claims.declare_copier("Mirror", "Hall") }
  report = analyze(claims)
  expect members(report) == [["Hall", "Mirror"]]
  expect is_rated_by_the_checks(report, "Hall") and is_rated_by_the_checks(report, "Mirror")
}

test "a first-hand source that fails the checks loses its disputes with a better one" {
  var claims = checked_hall()
  for subject in 900..1000 {
    claims.add("Gazette", "{subject}", "{if subject % 10 == 9 { "slip" } else { "true" }}{subject}")
  }

  if each(false, true) { claims.declare_first_hand("Gazette") }
  report = analyze(claims)
  for subject, value in claims.by_source["Gazette"] {
    expect report.answer(subject)?.value == value
  }

  expect 0.6 < accuracy(report, "Hall") < 0.63
  expect 0.78 < accuracy(report, "Gazette") < 0.82
}

test "first-hand sources that give different wrong values aren't excused" {
  var claims = checked_hall()
  claims.declare_first_hand("Gazette")
  add_register(edit claims, "Gazette", 50, mistake: "slip")
  report = analyze(claims)
  expect is_rated_by_the_checks(report, "Hall") and is_rated_by_the_checks(report, "Gazette")
}

// README.md gives these figures in limit 21.
test "a first-hand source is overrated if another repeats the very mistakes that were checked" {
  var claims = checked_hall()
  claims.declare_first_hand("Gazette")
  add_register(edit claims, "Gazette", 50)
  report = analyze(claims)
  expect (accuracy(report, "Hall") - 0.957).abs() < 0.0005
  expect is_rated_by_the_checks(report, "Gazette")
}

// The true value is 0, of twenty.
fn observe(right: F64, edit rng: random.Rng) -> Text {
  "{if rng.chance(right) { 0 } else { 1 + rng.below(19) }}"
}

// The hall is 60% right about 1,000 subjects, and the gazette 90% about a tenth of them. Both are
// first-hand, and a hundred subjects are confirmed at random.
fn sampled(seed: Int) -> Claims {
  var rng = random.new(seed), claims = Claims.new()
  for source in ["Hall", "Gazette"] { claims.declare_first_hand(source) }
  for subject in 0..1000 {
    claims.add("Hall", "{subject}", observe(0.6, edit rng))
    if rng.chance(0.1) { claims.add("Gazette", "{subject}", observe(0.9, edit rng)) }
  }

  while claims.confirmed.size < 100 { claims.confirm("{rng.below(1000)}", "0") }
  claims
}

test "a fair sample of checks rates first-hand sources about as they deserve" {
  reports = List.filled_by(40, seed => analyze(sampled(seed)))
  expect 0.57 < reports.sum(report => accuracy(report, "Hall")) / 40.0 < 0.67
  expect reports.sum(report => accuracy(report, "Gazette")) / 40.0 > 0.8
}

// Nobody else mentions its unconfirmed subjects, so the checks are all there is to go by.
test "declaring a single source first-hand never changes what its checks show" (checked: Checked) {
  rows = checked.rows.filter(((_, truth)) => truth is not none)
  var claims = Checked { rows }.claims(first_hand: 0)
  for subject in 0..100 { claims.add("s0", "own {subject}", "x") }
  before = accuracy(analyze(claims), "s0")
  claims.declare_first_hand("s0")
  expect accuracy(analyze(claims), "s0") == before
}

test "correcting what every guide got wrong doesn't sink first-hand guides" {
  corrected = each(20, 40)
  expect accuracy(analyze(guides(first_hand: 0, corrected: corrected)), "guide0") < 0.14

  report = analyze(guides(first_hand: each(2, 8), corrected: corrected))
  expect members(report).is_empty()
  expect report.sources().all(source => accuracy(report, source) > 0.9)
  for subject in 40..2000 {
    answer = report.answer("{subject}") else panic("the subject has an answer")
    expect answer.value == "true{subject}" and answer.chance > 0.99
  }
}

test "correcting common mistakes costs first-hand guides no more than those are worth" {
  first_hand = each(2, 3, 8)
  before = accuracy(analyze(guides(first_hand, corrected: 0)), "guide0")
  after = accuracy(analyze(guides(first_hand, corrected: 40)), "guide0")
  expect before - 40.0 / 2000.0 <= after < before
}

test "a first-hand source that nobody else checks only loses what common mistakes are worth" {
  var claims = Claims.new()
  claims.declare_first_hand("hall")
  claims.declare_copier("mirror", "hall")
  for source in ["hall", "mirror"][..each(1, 2)] {
    for subject in 0..2000 { claims.add(source, "{subject}", "old") }
  }

  before = accuracy(analyze(claims), "hall")
  for subject in 0..40 { claims.confirm("{subject}", "new") }
  expect accuracy(analyze(claims), "hall").is_near(3.2 / 44.0, 1e-9)

  // It takes a second first-hand source to make them common.
  claims.declare_first_hand("gazette")
  for subject in 0..40 { claims.add("gazette", "{subject}", "old") }
  after = accuracy(analyze(claims), "hall")
  expect before - 40.0 / 2000.0 <= after < before
}
