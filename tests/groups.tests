// Sources are in one group if a subject or a declaration joins them, directly or through others.
// Each group gets exactly the results that it gets alone.
import copycat { Claims, Options, Report, analyze }
import ./support/directories { mirrored_town, numbered, true_value }
import ./support/helpers { Declared, members, pair, wrong_answers, yes_or_no }
import ./support/plain
import ./support/worlds { Clan, Plan }

// The towns have no name or subject in common.
fn together(towns: [Claims]) -> Claims {
  var all = Claims.new()
  for town in towns { add_town(edit all, town, "") }
  all
}

// Adds a town, with `suffix` after each of its names and subjects.
fn add_town(edit all: Claims, town: Claims, suffix: Str) {
  for source, values in town.by_source {
    for subject, value in values { all.add(source + suffix, subject + suffix, value) }
  }

  for subject, value in town.confirmed { all.confirm(subject + suffix, value) }
  for source in town.declared.first_hand { all.declare_first_hand(source + suffix) }
  for source, originals in town.declared.originals.targets {
    for original in originals { all.declare_copier(source + suffix, original + suffix) }
  }
}

fn expect_the_results_of(towns: [Claims], report: Report) {
  var has_settled = true
  for town in towns {
    alone = analyze(town, report.options)
    has_settled = has_settled and alone.has_settled()
    for answer in alone.answers() { expect report.answer(answer.subject) == answer }
    sources = alone.sources()
    for at, source in sources {
      expect report.accuracy(source) == alone.accuracy(source)
      for other in sources[..at] {
        expect report.pair(source, other) == alone.pair(source, other)
      }
    }

    expect report.families().filter(family => sources.has(family.sources[0])) == alone.families()
    expect report.doubts().filter(doubt => sources.has(doubt.0)) == alone.doubts()
  }

  expect report.has_settled() == has_settled
}

// Twenty sources that are 70% right, and never make the same mistake.
fn far_town() -> Claims {
  var claims = Claims.new()
  for subject in 0..200 {
    for source in 0..20 {
      is_slip = (subject + source) % 20 < 6
      value = if is_slip { "slip{source}-{subject}" } else { "truefar{subject}" }
      claims.add("Far{source}", "far{subject}", value)
    }
  }

  claims
}

fn wrong_in_both_towns(report: Report) -> Int {
  wrong_answers(report, 200, true_value)
    + wrong_answers(report, 200, subject => "truefar{subject}", prefix: "far")
}

test "another town doesn't hand the vote to the mirrors" {
  towns = [mirrored_town(), far_town()]
  report = analyze(together(towns))
  expect report.answers().size == 400 and wrong_in_both_towns(report) == 0
  expect members(report) == [numbered("Mirror", 10)]
  expect_the_results_of(towns, report)
}

test "another town doesn't hand the vote to the mirrors, even if a source joins the two" {
  var claims = together([mirrored_town(), far_town()])
  for number in 0..200 {
    for subject in ["{number}", "far{number}"] {
      claims.add(
        "Atlas",
        subject,
        if number % 10 == 4 { "atlas{subject}" } else { "true{subject}" },
      )
    }
  }

  report = analyze(claims)
  expect wrong_in_both_towns(report) == 0 and members(report) == [numbered("Mirror", 10)]
}

test "confirming another town's values doesn't undo the confirmations in this one" {
  set_time_limit(120s)
  var near = Claims.new(), far = Claims.new()
  for subject in 0..1000 {
    for source in 0..20 {
      near.add("Careful{source}", "{subject}", yes_or_no(subject, subject % 20 == source))
    }

    for mirror in numbered("Mirror", 4) {
      near.add(mirror, "{subject}", yes_or_no(subject, subject % 7 < 2))
    }
  }

  for subject in 1000..2000 {
    for source in 0..3 {
      far.add("Far{source}", "{subject}", yes_or_no(subject, subject / 5.pow(source) % 5 == 0))
    }
  }

  for subject in 0..20 { near.confirm("{subject}", yes_or_no(subject)) }
  for subject in 1001..=1020 { far.confirm("{subject}", yes_or_no(subject)) }
  report = analyze(together([near, far]), Options { wrong_values: 1 })
  expect wrong_answers(report, 1000, subject => yes_or_no(subject)) == 0
  expect members(report) == [numbered("Mirror", 4)]
  expect_the_results_of([near, far], report)
}

test "each group gets the results that it gets alone" (first: Declared, second: Declared) {
  var claims = Claims.new()
  add_town(edit claims, first.claims(), "a")
  add_town(edit claims, second.claims(), "b")
  options = Options { min_overlap: 2, max_rounds: each(1, 2, 100) }
  expect_the_results_of(plain.groups(claims), analyze(claims, options))
}

// These start in different ways and take different numbers of rounds, and all use the same values.
const plans: List<Plan> = [
  Plan { clans: [Clan {}] },
  Plan { clans: [Clan { copy_rate: 1.0 }], values: 2 },
  Plan { clans: [Clan { is_chain: true }], coverage: 0.6 },
  Plan { loners: List.filled(15, 0.9) + [0.7], values: 2 },
  Plan { loners: List.filled(12, 0.9), clans: [Clan { copiers: 3, copy_rate: 0.97 }], values: 2 },
  Plan { loners: [0.85, 0.85, 0.85, 0.02, 0.02], clans: [Clan { copiers: 4 }] },
]

test "drawn towns get the results that they get alone, whatever is confirmed or declared in each" {
  set_time_limit(120s)
  seed = each(0..6)
  var claims = Claims.new()
  for at, plan in plans {
    var world = plan.world(seed)
    turn = seed + at
    world.confirm_disputed([0, 3, 20][turn % 3])
    if turn % 6 == 1 { world.declare_copiers() }
    if turn % 6 == 3 { world.declare_first_hand() }
    add_town(edit claims, world.claims, " of {at}")
  }

  expect_the_results_of(plain.groups(claims), analyze(claims, Options { max_rounds: each(2, 100) }))
}

test "sources that share no subject are answered apart, and a declaration still makes them kin" {
  var claims = Claims.new()
  claims.add("North", "bakery", "7:00")
  claims.add("South", "bank", "9:00")
  claims.confirm("pool", "6:30")
  are_declared = each(false, true)
  if are_declared {
    for source in ["North", "South"] { claims.declare_copier(source, "Feed") }
  }

  report = analyze(claims)
  [bakery, bank, pool] = report.answers() else panic("expected three answers")
  expect [bakery.value, bank.value, pool.value] == ["7:00", "9:00", "6:30"]
  expect [bakery, bank].all(answer => answer.basis == :favored and answer.chance.is_near(0.8, 1e-9))
  expect pool.basis == :confirmed and pool.candidates is [only] and only.votes.is_empty()

  found = pair(report, "North", "South")
  expect found.verdict == :undecided and found.overlap == 0
  if are_declared {
    expect found.relation == :kin and members(report) == [["North", "South"]]
    expect report.families()[0].links is [link] and link.shared.is_empty()
  } else {
    expect found.relation == :neither and members(report).is_empty()
  }
}
