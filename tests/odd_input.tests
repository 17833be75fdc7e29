import copycat { Claims, Options, analyze }
import ./support/helpers { Declared, Sample, accuracy, grid, values, with_copies }
import ./support/worlds { Clan, Plan }

test "the order in which claims arrive changes nothing" {
  claims = Plan { clans: [Clan {}], coverage: 0.8 }.world(1).claims
  var backward = Claims.new()
  for source in claims.by_source.keys().reversed() {
    for entry in claims.by_source[source].entry_list().reversed() {
      backward.add(source, entry.key, entry.value)
    }
  }

  (a, b) = (analyze(claims), analyze(backward))
  expect a.answers() == b.answers() and a.families() == b.families()
}

test "the order of the declarations changes nothing" (declared: Declared) {
  claims = declared.claims()
  var backward = declared.sample.claims()
  for source in claims.declared.originals.targets.keys().reversed() {
    for original in claims.declared.originals.of(source).reversed() {
      backward.declare_copier(source, original)
    }
  }

  for source in claims.declared.first_hand.keys().reversed() { backward.declare_first_hand(source) }
  (a, b) = (analyze(claims), analyze(backward))
  expect a.answers() == b.answers() and a.families() == b.families()
}

test "every chance is a number from 0 to 1, whatever the options" (sample: Sample) {
  report = analyze(sample.claims(), Options {
    min_overlap: 1,
    prior_dependence: each(1e-300, 1.0 - F64.epsilon()),
    wrong_values: each(1, Int.max_value()),
    max_rounds: each(1, 20),
  })

  for answer in report.answers() {
    for candidate in answer.candidates {
      expect 0.0 <= candidate.chance <= 1.0
      expect candidate.votes.all(vote => 0.0 <= vote.share <= 1.0)
    }
  }

  for first in report.sources() {
    expect 0.0 < accuracy(report, first) < 1.0
    for second in report.sources() {
      if report.pair(first, second)?.chance is some(chance) { expect 0.0 <= chance <= 1.0 }
    }
  }
}

test "every chance is from 0 to 1 with enough confirmed disputes for a second opinion" {
  clans: List<Clan> = [Clan { copiers: 3, copy_rate: 1.0, has_typos: each(false, true) }]
  plan = Plan { loners: List.filled(20, 0.9), clans, subjects: 100, values: 2, coverage: 0.9 }
  var world = plan.world(1)
  world.confirm_disputed(each(6, 20, 100))
  report = analyze(world.claims, Options {
    prior_dependence: each(1e-300, 0.05, 1.0 - F64.epsilon()),
    wrong_values: each(1, Int.max_value()),
    max_rounds: each(1, 20),
  })

  expect report.answers().all(answer => answer.candidates.all(each => 0.0 <= each.chance <= 1.0))
  expect report.sources().all(source => 0.0 < accuracy(report, source) < 1.0)
}

test "an empty name or value is like any other" {
  var claims = Claims.new()
  claims.add("", "", "")
  expect analyze(claims).answer("")?.value == ""
}

test "a subject can have more values than were expected" {
  var claims = Claims.new()
  for source in 0..50 { claims.add("{source}", "0", "{min(source, 47)}") }
  expect values(analyze(claims)) == "47"
}

test "a source that's always wrong doesn't count against a value" {
  var claims = Claims.new()
  for subject in 0..100 {
    claims.add("liar", "{subject}", "x")
    claims.confirm("{subject}", "a")
  }

  claims.add("liar", "open", "p")
  claims.add("atlas", "open", "p")
  claims.add("beacon", "open", "q")
  expect analyze(claims).answer("open")?.basis == :tied
}

test "a family gains nothing from subjects that only it mentions" {
  var claims = with_copies(9)
  for source in claims.by_source.keys().filter(name => name.starts_with("copy")) + ["first"] {
    for subject in 0..200 { claims.add(source, "private {subject}", "v") }
  }

  report = analyze(claims)
  for subject in 0..3 { expect report.answer("{subject}")?.value == "a" }
}

// Sources that never make a mistake look just like copies of each other, so nothing in the claims
// says which of these camps is the family, and the larger one wins.
test "confirmations decide between two camps that each always agree" {
  var text = "atlas a a a a a a a a a a\nbeacon a a a a a a a a a a\ncompass a a a a a a a a a a"
  for number in 0..10 { text.add("\ncopy{number} v w x y z a a a a a") }
  var claims = grid(text)
  expect values(analyze(claims)) == "v w x y z a a a a a"

  claims.confirm("0", "a")
  claims.confirm("1", "a")
  report = analyze(claims)
  expect values(report) == "a a a a a a a a a a"
  expect report.families().map(family => family.sources.size) == [10]
}
