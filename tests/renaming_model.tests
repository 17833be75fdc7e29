// A rename is the same as entering everything again under the new name.
import copycat { Claims, Conflict, Options, Refusal, Report, analyze }
import random

// All that a user has entered, in order.
type Entries {
  rows: List<(Text, Text, Text)> = [],
  confirmed: List<(Text, Text)> = [],
  first_hand: List<Text> = [],
  copiers: List<(Text, Text)> = [],
}

fn Entries.enter(self) -> Claims {
  var claims = Claims.new()
  for (source, subject, value) in @rows { claims.add(source, subject, value) }
  for (subject, value) in @confirmed { claims.confirm(subject, value) }
  for source in @first_hand { claims.declare_first_hand(source) }
  for (source, original) in @copiers { claims.declare_copier(source, original) }
  claims
}

fn Entries.is_accepted(self) -> Bool {
  _ = @enter() catch _ { return false }
  true
}

fn Entries.renamed(take self, from: Str, to: Str) -> Entries {
  var entries = self
  for edit row in entries.rows { rename(edit row.0, from, to) }
  for edit source in entries.first_hand { rename(edit source, from, to) }
  for edit link in entries.copiers {
    rename(edit link.0, from, to)
    rename(edit link.1, from, to)
  }

  entries
}

fn rename(edit name: Text, from: Str, to: Str) {
  if name == from { name = to }
}

fn Entries.conflicts(self, old_name: Str, new_name: Str) -> List<Conflict> {
  var found = List<Conflict>()
  for (first, subject, old_value) in @rows {
    for (second, other, new_value) in @rows {
      if first == old_name and second == new_name and other == subject and old_value != new_value {
        found.push(Conflict { old_name, new_name, subject, old_value, new_value })
      }
    }
  }

  found
}

// Of these names, the first six make claims, and the first eight may be in declarations.
const names: List<Text> = ["m", "b", "", "é", "B", "m ", "feed", "wire", "a", "z"]

// The sources mostly agree, so that many can be merged.
fn draw(edit rng: random.Rng) -> Entries {
  var entries = Entries {}
  for subject in 5..15 {
    if rng.chance(0.2) { entries.confirmed.push(("{subject}", "{rng.below(2)}")) }
    for source in names[..6] {
      value = if rng.chance(0.8) { "0" } else { "1" }
      if rng.chance(0.5) { entries.rows.push((source, "{subject}", value)) }
    }
  }

  rng.shuffle(edit entries.rows)
  for _ in 0..rng.below(3) { entries.first_hand.push(names[rng.below(8)]) }
  for _ in 0..rng.below(10) {
    entries.copiers.push((names[rng.below(8)], names[rng.below(8)]))
    if not entries.is_accepted() { _ = entries.copiers.pop() }
  }

  entries
}

fn are_same(a: Report, b: Report) -> Bool {
  a.sources() == b.sources()
    and a.answers() == b.answers()
    and a.families() == b.families()
    and a.doubts() == b.doubts()
    and a.has_settled() == b.has_settled()
    and names.all(first => {
      a.accuracy(first) == b.accuracy(first)
        and names.all(second => a.pair(first, second) == b.pair(first, second))
    })
}

test "renames give the report of a fresh start, and are refused where that would be" (seed: Int) {
  options = Options { min_overlap: 2 }
  var rng = random.new(seed)
  var entries = draw(edit rng)
  var claims = entries.enter()
  for _ in 0..8 {
    (from, to) = (names[rng.below(names.size)], names[rng.below(names.size)])
    before = copy claims
    wanted = entries.renamed(from, to)
    if wanted.is_accepted() {
      claims.rename_source(from, to)
      expect claims == wanted.enter()
      entries = wanted
      continue
    }

    if entries.conflicts(from, to).min_by(conflict => conflict.subject[..]) is some(first) {
      expect claims.rename_source(from, to) fails Conflict(found) and found == first
    } else {
      expect claims.rename_source(from, to) fails Refusal(refusal) and refusal.source == to
    }

    expect claims == before
  }

  expect are_same(analyze(claims, options), analyze(entries.enter(), options))
}
