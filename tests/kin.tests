// Sources that are declared to copy each other, or to copy the same original. Their votes follow
// rule 8 in NOTES.md.
import copycat { Claims, Options, analyze }
import ./support/helpers { Declared, accuracy, grid, members, pair, share, with_copies }
import ./support/plain { ancestors, are_both_first_hand, are_kin }

const mirrors: List<Text> = ["Mirror1", "Mirror2", "Mirror3"]

fn bakery(has_original: Bool) -> Claims {
  var claims = Claims.new()
  if has_original { claims.add("CityList", "bakery", "6:15") }
  for source in mirrors { claims.add(source, "bakery", "6:15") }
  for source in ["TownHall", "Gazette"] { claims.add(source, "bakery", "7:00") }
  claims
}

fn with_mirrors_declared(take claims: Claims) -> Claims {
  for mirror in mirrors { claims.declare_copier(mirror, "CityList") }
  claims
}

// Digest copies TownHall, and CityList through Relay.
fn digest() -> Claims {
  var claims = Claims.new()
  for source in ["CityList", "TownHall", "Digest"] { claims.add(source, "bakery", "7:00") }
  claims.add("Relay", "pool", "6:30")
  for source in ["CityList", "TownHall"] { claims.declare_first_hand(source) }
  claims.declare_copier("Relay", "CityList")
  for original in ["Relay", "TownHall"] { claims.declare_copier("Digest", original) }
  claims
}

test "a source is kin with each of its originals, which needn't be kin themselves" {
  report = analyze(digest())
  for other in ["CityList", "TownHall", "Relay"] {
    expect pair(report, "Digest", other).relation == :kin
  }

  expect pair(report, "Relay", "TownHall").relation == :neither
  expect pair(report, "CityList", "TownHall").relation == :both_first_hand
}

test "a pair's relation follows from the declarations" (declared: Declared) {
  claims = declared.claims()
  report = analyze(claims)
  expect report.sources() == claims.by_source.keys().sorted()
  for first in report.sources() {
    for second in report.sources() {
      found = report.pair(first, second) else continue
      expect (found.relation == :kin) == are_kin(claims, first, second)
      expect (found.relation == :both_first_hand) == are_both_first_hand(claims, first, second)
    }
  }
}

test "declared copies add nothing to their original, though they share just one subject" {
  claims = bakery(has_original: true)
  expect analyze(claims).answer("bakery")?.value == "6:15"

  report = analyze(with_mirrors_declared(claims))
  expect report.answer("bakery") is some(answer)
    and answer.value == "7:00"
    and answer.basis == :favored
  for source in report.sources() {
    expect share(report, source, "bakery") == if mirrors.has(source) { 0.0 } else { 1.0 }
  }
}

test "copies of an original that made no claim have one vote between them" {
  report = analyze(with_mirrors_declared(bakery(has_original: false)))
  expect report.answer("bakery")?.value == "7:00"
  expect mirrors.map(mirror => share(report, mirror, "bakery")).sorted_by(each => each)
    == [0.0, 0.0, 1.0]
  expect not report.sources().has("CityList") and report.accuracy("CityList") is none
}

test "a copier only loses its vote while it's declared, and where it agrees" {
  var claims = digest()
  report = analyze(claims)
  expect share(report, "Digest", "bakery") == 0.0
  expect share(report, "CityList", "bakery") == 1.0 and share(report, "TownHall", "bakery") == 1.0

  if each(false, true) {
    claims.correct("Digest", "bakery", "7:30")
  } else {
    claims.withdraw_declarations("Digest")
  }

  expect share(analyze(claims), "Digest", "bakery") == 1.0
}

test "kin are a family, whatever their verdicts" {
  has_original = each(true, false)
  [family] = analyze(with_mirrors_declared(bakery(has_original))).families()
    else panic("expected one family")
  expect family.sources == if has_original { ["CityList"] + mirrors } else { mirrors }
  expect family.links.size == family.sources.size - 1
  expect family.links.all(link => link.relation == :kin and link.verdict == :undecided)
}

test "a source that copies two others joins their families" {
  var claims = digest()
  expect members(analyze(claims)) == [["CityList", "Digest", "Relay", "TownHall"]]
  claims.withdraw_declarations("Digest")
  expect members(analyze(claims)) == [["CityList", "Relay"]]
}

test "a name that made no claim joins its copiers, but not its originals" {
  var claims = grid("east a\nwest a")
  for original in ["east", "west"] { claims.declare_copier("unseen", original) }
  expect members(analyze(claims)).is_empty()

  claims.add("copy", "1", "a")
  claims.declare_copier("copy", "unseen")
  expect members(analyze(claims)) == [["copy", "east", "west"]]
}

// The more mistakes of its own a source has, the less accurate it is.
fn uneven() -> Claims {
  var claims = grid("""
    best   a a a a a a v -
    middle a a a a a x v w
    worst  a a a y y y - w
    """)

  for subject in 0..6 { claims.confirm("{subject}", "a") }
  claims
}

test "a copier gives way to its original, even if it's more accurate and they're dependent" {
  var claims = uneven()
  for subject in 0..3 { claims.confirm("{subject}", "b") }
  claims.declare_copier("best", "middle")
  report = analyze(claims)
  expect accuracy(report, "best") > accuracy(report, "middle")
  expect pair(report, "best", "middle").verdict == :dependent
  expect share(report, "best", "6") == 0.0 and share(report, "middle", "6") == 1.0
}

test "of kin that don't copy each other the more accurate is kept, however poor its original is" {
  var claims = uneven()
  claims.declare_copier("best", "worst")
  for source in ["middle", "worst"] { claims.declare_copier(source, "unseen") }
  report = analyze(claims)
  expect share(report, "best", "6") == 1.0 and share(report, "middle", "6") == 0.0
  expect share(report, "middle", "7") == 1.0 and share(report, "worst", "7") == 0.0
}

test "a source doesn't give way to kin that counts for nothing itself" {
  var claims = grid("digest v\nhall v\nrelay v")
  for original in ["hall", "unseen"] { claims.declare_copier("digest", original) }
  claims.declare_copier("relay", "unseen")
  report = analyze(claims)
  expect report.sources().map(source => share(report, source, "0")) == [0.0, 1.0, 1.0]
}

// The digest has each subject from another small original, which overlaps the copy too little.
test "an undeclared copy of a declared copier is still discounted" {
  var claims = Claims.new()
  for subject in 0..20 {
    for source in ["digest", "its copy", "shop{subject}"] {
      claims.add(source, "{subject}", "x{subject}")
    }

    claims.declare_first_hand("shop{subject}")
    claims.declare_copier("digest", "shop{subject}")
    if subject < 5 { claims.confirm("{subject}", "a") }
  }

  report = analyze(claims)
  expect pair(report, "digest", "its copy").verdict == :dependent
  expect share(report, "digest", "9") == 0.0 and share(report, "its copy", "9") < 0.1
}

test "a family that's partly declared has one vote, whichever of it ranks best" {
  var claims = with_copies(2)
  claims.declare_first_hand("atlas")
  family = ["copy0", "copy1", "first"]
  copier = each(0..3)
  claims.declare_copier(family[copier], family[(copier + each(1, 2)) % 3])
  report = analyze(claims)
  for subject in ["0", "3"] {
    expect 1.0 <= family.sum(source => share(report, source, subject)) < 1.1
  }
}

test "kin never both count for a value, and each value has a whole vote" (declared: Declared) {
  claims = declared.claims()
  options = Options { min_overlap: 1, prior_dependence: each(0.05, 0.99), max_rounds: each(1, 100) }
  for answer in analyze(claims, options).answers() {
    for candidate in answer.candidates {
      expect candidate.votes.is_empty() or candidate.votes.any(vote => vote.share == 1.0)
      for vote in candidate.votes {
        kin = candidate.votes.filter(other => are_kin(claims, vote.source, other.source))
        copies_one = kin.any(other => ancestors(claims, vote.source).has(other.source))
        expect (vote.share == 0.0) == (copies_one or kin.any(other => other.share > 0.0))
      }
    }
  }
}
