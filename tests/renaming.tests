// Renaming a source, which merges it with any that has the new name already.
import copycat { Claims, Conflict, Refusal, Report, analyze }
import ./support/helpers { members, pair, share }

const places: List<Text> = [
  "bakery", "bank", "barber", "chemist", "florist", "garage", "library", "pool",
]

// `times` has a value for each place in turn. A dash means that the source doesn't mention it.
fn add_times(edit claims: Claims, source: Str, times: Str) {
  for at, time in times.words().list() {
    if time != "-" { claims.add(source, places[at], time) }
  }
}

fn voters(report: Report, subject: Str) -> List<Text> {
  answer = report.answer(subject) else panic("nobody mentioned {subject}")
  answer.candidates.flat_map(candidate => candidate.votes).map(vote => vote.source)
}

test "a new report has the new name, and an earlier one keeps the old" {
  var claims = Claims.new()
  for source in ["CityList", "Mirror1", "Mirror2"] {
    add_times(edit claims, source, "6:15 9:00 10:00 8:30 9:30 7:00 11:45 5:50")
  }

  add_times(edit claims, "TownHall", "7:00 9:00 10:00 8:30 9:30 7:30 10:00 6:30")
  add_times(edit claims, "Gazette", "7:00 9:30 10:00 8:30 9:00 7:00 10:00 6:30")
  claims.confirm("pool", "6:30")
  earlier = analyze(claims)
  claims.rename_source("Mirror2", "Echo")

  report = analyze(claims)
  expect report.answer("bakery")?.value == "7:00"
  expect report.answer("pool") is some(pool) and pool.value == "6:30" and pool.basis == :confirmed
  expect members(report) == [["CityList", "Echo", "Mirror1"]]
  expect report.accuracy("Mirror2") is none and report.pair("CityList", "Mirror2") is none
  expect earlier.sources() == ["CityList", "Gazette", "Mirror1", "Mirror2", "TownHall"]
  expect members(earlier) == [["CityList", "Mirror1", "Mirror2"]]
}

test "two halves of a source become one, which votes once and overlaps enough to be judged" {
  var claims = Claims.new()
  add_times(edit claims, "CityList", "7:00 9:00 10:00")
  add_times(edit claims, "Metro", "- - 10:00 8:30 9:30")
  add_times(edit claims, "Gazette", "7:00 9:00 10:00 8:30 9:00")
  split = analyze(claims)
  for (first, second) in [("CityList", "Metro"), ("CityList", "Gazette"), ("Gazette", "Metro")] {
    expect pair(split, first, second).verdict == :undecided
  }

  expect voters(split, "barber") == ["CityList", "Gazette", "Metro"]

  claims.rename_source("CityList", "Metro")
  report = analyze(claims)
  expect report.sources() == ["Gazette", "Metro"]
  expect voters(report, "barber") == ["Gazette", "Metro"]
  found = pair(report, "Gazette", "Metro")
  expect found.verdict == :independent and found.overlap == 5 and found.shared.size == 4
}

test "sources that differ aren't merged until they're corrected" {
  var claims = Claims.new()
  claims.declare_first_hand("CityList")
  for (place, time) in [("barber", "10:00"), ("bank", "9:00"), ("bakery", "6:15")] {
    claims.add("CityList", place, time)
  }

  for (place, time) in [("bank", "9:30"), ("bakery", "7:00")] { claims.add("Metro", place, time) }
  before = copy claims
  conflict = Conflict {
    old_name: "CityList",
    new_name: "Metro",
    subject: "bakery",
    old_value: "6:15",
    new_value: "7:00",
  }

  expect claims.rename_source("CityList", "Metro") fails Conflict(found) and found == conflict
  expect "{conflict}" == "CityList gives 6:15 for bakery, but Metro gives 7:00"
  expect claims == before

  claims.correct("CityList", "bakery", "7:00")
  claims.correct("CityList", "bank", "9:30")
  claims.rename_source("CityList", "Metro")
  expect analyze(claims).sources() == ["Metro"] and claims.by_source["Metro"].size == 3
  expect claims.declared.first_hand.keys() == ["Metro"]
}

fn renamed_mirrors() -> Claims {
  var claims = Claims.new()
  claims.add("CityList", "bakery", "6:15")
  for mirror in ["Mirror1", "Mirror2", "Mirror3"] {
    claims.add(mirror, "bakery", "6:15")
    claims.declare_copier(mirror, "CityList")
  }

  for source in ["TownHall", "Gazette"] {
    claims.add(source, "bakery", "7:00")
    claims.declare_first_hand(source)
  }

  claims.rename_source("CityList", "Metro")
  claims.rename_source("TownHall", "Council")
  claims.rename_source("Mirror1", "Echo")
  claims
}

test "declarations go with the source, and so do its copiers" {
  report = analyze(renamed_mirrors())
  expect report.answer("bakery")?.value == "7:00"
  expect members(report) == [["Echo", "Metro", "Mirror2", "Mirror3"]]
  expect share(report, "Metro", "bakery") == 1.0
  for mirror in ["Echo", "Mirror2", "Mirror3"] { expect share(report, mirror, "bakery") == 0.0 }
  expect pair(report, "Council", "Gazette").relation == :both_first_hand
}

test "an old name that's used again is a new source, with nothing declared" {
  name = each("CityList", "Mirror1", "TownHall")
  var claims = renamed_mirrors()
  claims.add(name, "bakery", "6:15")
  report = analyze(claims)
  for other in report.sources() {
    if other != name { expect pair(report, name, other).relation == :neither }
  }

  expect members(report) == [["Echo", "Metro", "Mirror2", "Mirror3"]]
  expect share(report, name, "bakery") == 1.0
}

test "merging two originals that made no claim makes kin of their copiers" {
  var claims = Claims.new()
  for source in ["Atlas", "Beacon"] { claims.add(source, "bakery", "6:15") }
  claims.declare_copier("Atlas", "Feed")
  claims.declare_copier("Beacon", "Wire")
  apart = analyze(claims)
  expect share(apart, "Atlas", "bakery") == 1.0 and share(apart, "Beacon", "bakery") == 1.0
  expect members(apart).is_empty()

  claims.rename_source("Feed", "Wire")
  report = analyze(claims)
  expect pair(report, "Atlas", "Beacon").relation == :kin
  expect members(report) == [["Atlas", "Beacon"]]
  expect share(report, "Atlas", "bakery") == 1.0 and share(report, "Beacon", "bakery") == 0.0
  expect report.sources() == ["Atlas", "Beacon"]
}

test "renaming a source to itself, or a name that isn't in use, changes nothing" {
  var claims = renamed_mirrors()
  claims.rename_source("Metro", "Metro")
  claims.rename_source("Nobody", "Gazette")
  claims.rename_source("Nobody", "Somebody")
  expect claims == renamed_mirrors()
  (a, b) = (analyze(claims), analyze(renamed_mirrors()))
  expect a.sources() == b.sources() and a.answers() == b.answers() and a.families() == b.families()
}

// Rule 10 in NOTES.md outranks the merge.
test "sources whose declarations clash aren't merged until one is withdrawn" {
  var claims = renamed_mirrors()
  claims.add("Wire", "bank", "9:00")
  claims.declare_first_hand("Wire")
  before = copy claims
  expect claims.rename_source("Echo", "Metro") fails Refusal {
    source: "Metro",
    reason: :copies_itself,
  }

  expect claims.rename_source("Wire", "Echo") fails Refusal {
    source: "Echo",
    reason: :first_hand_and_copier,
  }

  // These two clash in both ways.
  expect claims.rename_source("Echo", "Council") fails Conflict { subject: "bakery", .. }
  expect claims == before

  claims.withdraw_declarations("Echo")
  claims.rename_source("Echo", "Metro")
  expect members(analyze(claims)) == [["Metro", "Mirror2", "Mirror3"]]
}
