// The families are the sources that kin and dependent pairs connect.
import copycat { Claims, Options, Pair, Report, analyze }
import ./support/helpers { Declared, Sample, grid, members, with_copies }
import ./support/worlds { Clan, Plan }

test "ten directories make one family, linked by their three mistakes" {
  [family] = analyze(with_copies(9)).families() else panic("expected one family")
  expect family.sources == List.filled_by(9, number => "copy{number}") + ["first"]
  expect family.links.size == 9
  for link in family.links {
    expect link.shared.filter(each => each.is_mistake).map(each => each.value).sorted()
      == ["x", "y", "z"]
  }
}

test "there are no families without copying" {
  expect analyze(with_copies(0)).families().is_empty()
  expect analyze(Claims.new()).families().is_empty()
}

test "a source that copies two others joins them, though their own pair stays undecided" {
  var claims = grid("""
    east   p q r a a - - - - -
    west   - - - - - s t u a a
    merged p q r a a s t u a a
    """)

  for subject in 0..10 { claims.confirm("{subject}", "a") }
  report = analyze(claims)
  expect members(report) == [["east", "merged", "west"]]
  expect report.pair("east", "west")?.verdict == :undecided
}

// Joins the families at the ends of each pair, and returns those of two or more.
fn connect(sources: [Text], pairs: [(Text, Text)]) -> List<List<Text>> {
  var families: List<List<Text>> = sources.map(source => [source])
  for (first, second) in pairs {
    merged =
      families.filter(family => family.has(first) or family.has(second)).flat_map(family => family)
    families.retain(family => not merged.has(family[0]))
    families.push(merged.sorted())
  }

  families.filter(family => family.size > 1).sorted()
}

fn is_link(pair: Pair) -> Bool {
  pair.relation == :kin or (pair.verdict == :dependent and pair.relation != :both_first_hand)
}

fn expect_families_to_match_pairs(report: Report) {
  var linked = List<(Text, Text)>()
  for first in report.sources() {
    for second in report.sources() {
      if report.pair(first, second) is some(pair) and is_link(pair) { linked.push((first, second)) }
    }
  }

  expect members(report) == connect(report.sources(), linked)
  for family in report.families() {
    expect family.links.size == family.sources.size - 1 and family.links.all(is_link)
    expect connect(report.sources(), family.links.map(link => (link.first, link.second)))
      == [family.sources]
  }
}

test "the families are exactly the sets of sources that dependent pairs connect" (sample: Sample) {
  options = Options { min_overlap: 1, prior_dependence: 0.3, dependent_at: 0.6 }
  expect_families_to_match_pairs(analyze(sample.claims(), options))
}

test "the families also join kin, and never link two first-hand sources" (declared: Declared) {
  options = Options { min_overlap: 1, prior_dependence: 0.3, dependent_at: 0.6 }
  expect_families_to_match_pairs(analyze(declared.claims(), options))
}

test "loose families are exactly the sets of sources that dependent pairs connect" {
  clans: List<Clan> = List.filled(3, Clan { copiers: 3, copy_rate: 0.6 })
  world = Plan { clans, subjects: 40, coverage: 0.7 }.world(each(0..10))
  expect_families_to_match_pairs(analyze(world.claims))
}

test "the families that are found are the real ones" {
  plan = each(
    Plan { clans: [Clan {}] },
    Plan { clans: [Clan { copiers: 5 }, Clan { copiers: 4, accuracy: 0.8 }] },
    Plan { clans: [Clan { is_hidden: true }] },
    Plan { clans: [Clan {}], loners: List.filled(6, 0.85), subjects: 150, values: 2 },
    Plan { loners: [0.97, 0.97, 0.97, 0.7, 0.7], subjects: 200 },
  )

  world = plan.world(each(0..10))
  expect members(analyze(world.claims)) == world.clans.map(clan => clan.sorted()).sorted()
}
