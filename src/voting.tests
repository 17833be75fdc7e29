import ./background
import ./claims { Claims }

// Each row is a source's values for subjects that are all confirmed as "a", with a dash for a gap.
fn starting(rows: [Str]) -> Accuracies {
  var claims = Claims.new()
  for source, row in rows {
    for subject, value in row.words().list() {
      claims.confirm("{subject}", "a")
      if value != "-" { claims.correct("{source}", "{subject}", value) }
    }
  }

  starting_accuracies(Table.new(claims))
}

test "a source starts from the confirmed disputes that it took part in" {
  found = starting(["a a a", "x x a", "- a a", "- - a"])
  for source, expected in [5.2 / 6.0, 3.2 / 6.0, 4.2 / 5.0, 0.8] {
    expect found.items[source].is_near(expected, 1e-12)
  }
}

test "a source is vouched for after three confirmed disputes without a miss, or twelve with one" {
  (right, wrong, expected) = each((2, 0, false), (3, 0, true), (10, 1, false), (11, 1, true))
  found = starting(["a ".repeat(right) + "x ".repeat(wrong), "y ".repeat(right + wrong)])
  expect background.vouch(found).items == [expected, false]
}
