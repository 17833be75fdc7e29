test "a claim is kept under its own source and subject" {
  var claims = Claims.new()
  claims.add("atlas", "bakery", "7:00")
  claims.add("beacon", "bakery", "8:00")
  expect claims.value("atlas", "bakery") == "7:00" and claims.value("beacon", "bakery") == "8:00"
  expect claims.value("atlas", "bank") is none and claims.value("compass", "bakery") is none
}

test "a source may repeat itself, but only a correction changes its value" {
  var claims = Claims.new()
  claims.add("atlas", "bakery", "7:00")
  claims.add("atlas", "bakery", "7:00")
  expect claims.add("atlas", "bakery", "8:00") fails Contradiction {
    source: "atlas",
    subject: "bakery",
    earlier: "7:00",
    later: "8:00",
  }

  expect claims.value("atlas", "bakery") == "7:00"
  claims.correct("atlas", "bakery", "8:00")
  expect claims.value("atlas", "bakery") == "8:00"
}

test "the latest confirmation replaces an earlier one" {
  var claims = Claims.new()
  claims.confirm("bakery", "7:00")
  claims.confirm("bakery", "7:30")
  expect claims.confirmed == Map.of_pairs([("bakery", "7:30")])
}
