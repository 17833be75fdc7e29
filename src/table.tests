// With only a few names, generated claims often overlap.
type Name = u8 where it < 4

fn claims_from(rows: [(Name, Name, Name)], confirmed: [(Name, Name)]) -> Claims {
  var claims = Claims.new()
  for (source, subject, value) in rows { claims.correct("{source}", "{subject}", "{value}") }
  for (subject, value) in confirmed { claims.confirm("{subject}", "{value}") }
  claims
}

fn Table.value(self, source_name: Str, subject_name: Str) -> Str? {
  source = try @find_source(source_name)
  at = try @find_pick(source, try @find_subject(subject_name))
  @candidates[@sources[source].picks[at]].value
}

test "the table holds exactly the claims" (rows: [(Name, Name, Name)], confirmed: [(Name, Name)]) {
  claims = claims_from(rows, confirmed)
  table = Table.new(claims)
  for source in 0..5 {
    for subject in 0..5 {
      expect table.value("{source}", "{subject}") == claims.value("{source}", "{subject}")
    }
  }

  for id: CandidateId, candidate in table.candidates {
    subject = table.subjects[candidate.subject]
    expect subject.candidates.has(id)
    expect (subject.confirmed == id) == (claims.confirmed.get(subject.name) == candidate.value)
    for voter: SourceId, source in table.sources {
      expect candidate.voters.count(each => each == voter) == Int(source.picks.has(id))
    }
  }
}

test "the order of the claims doesn't matter" (rows: [(Name, Name)]) {
  full = rows.map(((source, subject)) => (source, subject, Name(source * subject % 3)))
  expect Table.new(claims_from(full, [])) == Table.new(claims_from(full.reversed(), []))
}
