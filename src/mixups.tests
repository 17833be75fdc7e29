import ./claims { Claims }

// In each subject, two sources give the first value and one gives the second. Returns the chance of
// the last subject's second value.
fn last_mixup(subjects: [(Str, Str)]) -> F64 {
  var claims = Claims.new()
  for number, (usual, odd) in subjects {
    for source, value in [usual, usual, odd] {
      claims.correct("{source}", number.zero_pad(3), value)
    }
  }

  table = Table.new(claims)
  odd = table.sources[2].picks[subjects.size - 1]
  estimate_mixups(table, Options {})[odd]
}

test "values that are seen nowhere else get the default chance of a mix-up" {
  expect last_mixup([("a", "b"), ("c", "d"), ("e", "f")]) == 0.1
}

test "the only way to be wrong is a likely one" {
  expect last_mixup(List.filled_by(91, _ => ("yes", "no"))) == 0.91
}

test "a new way to be wrong about a familiar value is an unlikely one" {
  subjects = List.filled_by(91, number => ("9:00", if number < 90 { "9:30" } else { "9:47" }))
  expect last_mixup(subjects) == 0.01
}
