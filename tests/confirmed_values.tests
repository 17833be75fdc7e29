// A shared mistake about a confirmed subject counts as evidence, and enough of them expose a copy.
import copycat { Claims, Options, analyze }
import ./support/helpers { Sample, members }
import ./support/worlds { Clan, Plan }

// formulas.tests checks that a pair's chance follows from the coincidences that it lists.
test "a shared wrong value on a confirmed subject is a mistake, and evidence" (sample: Sample) {
  report = analyze(sample.claims(), Options { min_overlap: 1 })
  for subject, truth in report.claims.confirmed {
    answer = report.answer(subject) else panic("a confirmed subject has an answer")
    for wrong in answer.candidates.filter(each => each.value != truth) {
      for at, first in wrong.votes {
        for second in wrong.votes[..at] {
          pair = report.pair(first.source, second.source) else panic("two voters make a pair")
          expect pair.chance is some(chance) and chance > 0.0
          expect pair.shared.any(
            each => each.subject == subject and each.is_mistake and each.coincidence < 1.0
          )
        }
      }
    }
  }
}

test "twenty confirmed mistakes expose a copy, though nobody else speaks about 10,000 subjects" {
  var claims = Claims.new()
  for subject in 0..10_000 {
    claims.add("first", "{subject}", "x{subject}")
    claims.add("copy", "{subject}", if subject % 17 == 16 { "own" } else { "x{subject}" })
  }

  for subject in 0..20 { claims.confirm("{17 * subject}", "a") }
  expect analyze(claims).pair("first", "copy")?.verdict == :dependent
}

test "twenty confirmed mistakes expose a drawn copy, however many subjects it lists" {
  set_time_limit(120s)
  clan = Clan { accuracy: each(0.7, 0.85), copiers: 1, copy_rate: each(1.0, 0.95, 0.9, 0.8) }
  var world =
    Plan { loners: [], clans: [clan], subjects: each(200, 2000, 10_000) }.world(each(0..2))
  sources = world.clans[0]
  for subject, value in world.truth {
    given = sources.map(source => world.claims.by_source[source]["{subject}"])
    if world.claims.confirmed.size < 20
        and given.all(each => each == given[0] and each != "{value}") {
      world.claims.confirm("{subject}", "{value}")
    }
  }

  expect members(analyze(world.claims)) == [sources.sorted()]
}

test "correcting every wrong answer doesn't expose sources that share mistakes by luck" {
  set_time_limit(120s)
  loners = List.filled(each(2, 3, 4), each(0.8, 0.95))
  var world = Plan { loners, subjects: 3000, values: each(5, 20) }.world(each(0..2))
  before = analyze(world.claims)
  for subject, value in world.truth {
    if before.answer("{subject}")?.value != "{value}" {
      world.claims.confirm("{subject}", "{value}")
    }
  }

  expect members(analyze(world.claims)).is_empty()
}
