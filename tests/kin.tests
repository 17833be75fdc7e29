// Sources that are declared to copy each other, or to copy the same original.
import copycat { Claims, analyze }
import ./helpers { Declared, pair }
import ./plain { are_both_first_hand, are_kin }

// Digest copies TownHall, and CityList through Relay.
fn digest() -> Claims {
  var claims = Claims.new()
  for source in ["CityList", "TownHall", "Digest"] { claims.add(source, "bakery", "7:00") }
  claims.add("Relay", "pool", "6:30")
  for source in ["CityList", "TownHall"] { claims.declare_first_hand(source) }
  claims.declare_copier("Relay", "CityList")
  for original in ["Relay", "TownHall"] { claims.declare_copier("Digest", original) }
  claims
}

test "a source is kin with each of its originals, which needn't be kin themselves" {
  report = analyze(digest())
  for other in ["CityList", "TownHall", "Relay"] {
    expect pair(report, "Digest", other).relation == :kin
  }

  expect pair(report, "Relay", "TownHall").relation == :neither
  expect pair(report, "CityList", "TownHall").relation == :both_first_hand
}

test "a pair's relation follows from the declarations" (declared: Declared) {
  claims = declared.claims()
  report = analyze(claims)
  expect report.sources() == claims.by_source.keys().sorted()
  for first in report.sources() {
    for second in report.sources() {
      found = report.pair(first, second) else continue
      expect (found.relation == :kin) == are_kin(claims, first, second)
      expect (found.relation == :both_first_hand) == are_both_first_hand(claims, first, second)
    }
  }
}
