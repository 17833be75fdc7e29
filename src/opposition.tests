import ./claims { Claims }

// Each row is a source's values for the subjects "0", "1" and so on, with a dash for a gap. Returns
// the standing of each value of subject "0", in order of value. `claims` has any declarations.
fn first_subject(
  rows: [Str],
  confirmed: Str? = none,
  take claims: Claims = Claims.new(),
) -> List<Standing> {
  for source, row in rows {
    for subject, value in row.words().list() {
      if value != "-" { claims.correct("{source}", "{subject}", value) }
    }
  }

  if confirmed is some(value) { claims.confirm("0", value) }
  table = Table.new(claims)
  all = standings(table)
  table.subjects[0].candidates.map(id => all[id])
}

test "exact copies oppose nothing, whatever their gaps" {
  expect first_subject(["a p q", "x p q", "x p -", "x - q"]) == [:unopposed, :unopposed]
}

test "two sources that differ oppose the other values" {
  expect first_subject(["a p", "a q", "x p"]) == [:unopposed, :disputed]
  expect first_subject(["a p", "a q", "x p", "x q"]) == [:disputed, :disputed]
}

test "two sources that differ only oppose a value if they give the same other one" {
  expect first_subject(["a p", "b q", "x p"]) == [:unopposed, :unopposed, :unopposed]
}

test "any two of a value's voters can be the ones that differ" {
  expect first_subject(["a -", "a p", "a q", "x -"]) == [:unopposed, :disputed]
}

test "a confirmation opposes the other values" {
  expect first_subject(["a", "x"], confirmed: "a") == [:unopposed, :refuted]
  expect first_subject(["x p", "x q"], confirmed: "a") == [:disputed, :refuted]
}

test "two kin oppose nothing, however they differ" {
  var claims = Claims.new()
  claims.declare_copier("0", "unseen")
  claims.declare_copier("1", each("0", "unseen"))
  expect first_subject(["a p", "a q", "x p"], claims: claims) == [:unopposed, :unopposed]
  expect first_subject(["a p", "a q", "a r", "x p"], claims: claims) == [:unopposed, :disputed]
}

test "two first-hand sources oppose the other values, though they never differ" {
  var claims = Claims.new()
  claims.declare_first_hand("0")
  expect first_subject(["a p", "a p", "x p"], claims: claims) == [:unopposed, :unopposed]
  claims.declare_first_hand("1")
  expect first_subject(["a p", "a p", "x p"], claims: claims) == [:unopposed, :disputed]
}
