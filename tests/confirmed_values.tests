// Rule 1 in NOTES.md: a confirmed value stands, and a shared mistake about it counts as evidence.
// Enough of those expose a copy.
import copycat { Claims, Options, analyze }
import ./support/helpers { Sample, accuracy, grid, members, pair, values }
import ./support/listings { against_sloppy, answers, careful, confirm_five, listing }
import ./support/worlds { Clan, Plan }

test "a confirmed value stands against everyone, and costs them accuracy" {
  var claims = grid("atlas a\nbeacon a\ncompass a")
  claims.confirm("0", "z")
  claims.confirm("1", "y")
  report = analyze(claims)
  expect values(report) == "z y"
  expect accuracy(report, "atlas").is_near(3.2 / 5.0, 1e-9)

  answer = report.answer("0") else panic("no answer")
  expect answer.candidates.map(each => (each.value, each.chance, each.votes.size))
    == [("z", 1.0, 0), ("a", 0.0, 3)]
}

// formulas.tests checks that a pair's chance follows from the coincidences that it lists.
test "a shared wrong value on a confirmed subject is a mistake, and evidence" (sample: Sample) {
  report = analyze(sample.claims(), Options { min_overlap: 1 })
  for subject, truth in report.claims.confirmed {
    answer = report.answer(subject) else panic("a confirmed subject has an answer")
    for wrong in answer.candidates.filter(each => each.value != truth) {
      for at, first in wrong.votes {
        for second in wrong.votes[..at] {
          pair = report.pair(first.source, second.source) else panic("two voters make a pair")
          expect pair.chance is some(chance) and chance > 0.0
          expect pair.shared.any(
            each => each.subject == subject and each.is_mistake and each.coincidence < 1.0
          )
        }
      }
    }
  }
}

test "twenty confirmed mistakes expose a copy, though nobody else speaks about 10,000 subjects" {
  var claims = Claims.new()
  for subject in 0..10_000 {
    claims.add("first", "{subject}", "x{subject}")
    claims.add("copy", "{subject}", if subject % 17 == 16 { "own" } else { "x{subject}" })
  }

  for subject in 0..20 { claims.confirm("{17 * subject}", "a") }
  expect analyze(claims).pair("first", "copy")?.verdict == :dependent
}

test "twenty confirmed mistakes expose a drawn copy, however many subjects it lists" {
  set_time_limit(120s)
  clan = Clan { accuracy: each(0.7, 0.85), copiers: 1, copy_rate: each(1.0, 0.95, 0.9, 0.8) }
  var world =
    Plan { loners: [], clans: [clan], subjects: each(200, 2000, 10_000) }.world(each(0..2))
  sources = world.clans[0]
  for subject, value in world.truth {
    given = sources.map(source => world.claims.by_source[source]["{subject}"])
    if world.claims.confirmed.size < 20
        and given.all(each => each == given[0] and each != "{value}") {
      world.claims.confirm("{subject}", "{value}")
    }
  }

  expect members(analyze(world.claims)) == [sources.sorted()]
}

test "correcting every wrong answer doesn't expose sources that share mistakes by luck" {
  set_time_limit(120s)
  loners = List.filled(each(2, 3, 4), each(0.8, 0.95))
  var world = Plan { loners, subjects: 3000, values: each(5, 20) }.world(each(0..2))
  before = analyze(world.claims)
  for subject, value in world.truth {
    if before.answer("{subject}")?.value != "{value}" {
      world.claims.confirm("{subject}", "{value}")
    }
  }

  expect members(analyze(world.claims)).is_empty()
}

test "a confirmation exposes two sources that nobody contradicts" {
  var claims = grid("atlas a b c d e f\nbeacon a b c d e f")
  expect pair(analyze(claims), "atlas", "beacon").verdict == :independent
  claims.confirm("0", "y")
  claims.confirm("1", "z")
  expect pair(analyze(claims), "atlas", "beacon").verdict == :dependent
}

test "confirmations expose sources that only looked careful" {
  var claims = against_sloppy(careful_sources: 5, wrong_to: 35, mirrors: 0)
  confirm_five(edit claims, "x")
  report = analyze(claims)
  expect answers(report) == listing(35) and members(report) == [careful]
}

test "confirmations expose sources that differ far more often than they share a mistake" {
  var claims = against_sloppy(careful_sources: 5, wrong_to: 35, mirrors: 0)
  for at, source in careful {
    for slip in 0..5 {
      claims.correct(source, "{50 + 5 * at + slip}", "{source}'s own")
    }
  }

  confirm_five(edit claims, "x")
  expect members(analyze(claims)) == [careful]
}
