// Fills a new table from the ballots.
part of table

fn Table.add_subjects(edit self, ballots: Ballots, confirmed: Map<Text, Text>) {
  proved require @subjects.is_empty() and @candidates.is_empty()
  proved require every _, ballot in ballots { not ballot.is_empty() }
  proved require every name, value in confirmed { voters_in(ballots, name, value) is not none }
  claim @is_grouped() and @has_ballots(ballots, confirmed)
  claim @subjects.map(subject => subject.name) == ballots.keys().sorted()

  names = ballots.keys().sorted()
  for at, name in names {
    invariant @is_grouped() and @has_ballots(ballots, confirmed)
    invariant @subjects.size == at and every i in 0..at { @subjects[i].name == names[i] }

    @add_subject(name, ballots[name], confirmed.get(name))
  }
}

fn Table.add_subject(edit self, name: Str, ballot: Ballot, confirmed: Str?) {
  proved require @is_grouped() and not ballot.is_empty()
  proved require if confirmed is some(value) { ballot.has(value) }
  claim @is_grouped()
  claim @subjects.size == (old @subjects).size + 1
    and identical(@subjects[..@subjects.size - 1], old @subjects)
  claim @candidates.size >= (old @candidates).size
    and identical(@candidates[..(old @candidates).size], old @candidates)
  claim @subjects[@subjects.size - 1].name == name
  claim @has_ballot(@subjects[@subjects.size - 1], ballot, confirmed)

  subject = SubjectId(@subjects.size)
  first = @candidates.size
  values = ballot.keys().sorted()
  for at, value in values {
    invariant @candidates.size == first + at and identical(@candidates[..first], old @candidates)
    invariant every i in first..first + at {
      @candidates[i].subject == subject
        and @candidates[i].value == values[i - first]
        and @candidates[i].voters == ballot[values[i - first]]
    }

    @candidates.push(Candidate { subject, value, voters: ballot[value] })
  }

  candidates = List.filled_by(values.size, at => CandidateId.at(@candidates, first + at))
  truth = candidates.first_where(id => confirmed == @candidates[id].value)
  prove every i in first..@candidates.size { candidates[i - first] == CandidateId(i) }
  prove every i, value in values { @candidates[candidates[i]].value == value }
  @subjects.push(Subject { name, candidates, confirmed: truth })
}

fn Table.add_sources(edit self, names: [Text]) {
  proved require @is_grouped() and names.size <= 1 << 32
  proved require every candidate in @candidates {
    candidate.voters.strictly_sorted((a, b) => a < b)
      and every voter in candidate.voters { Int(voter) < names.size }
  }

  claim @sources.size == names.size and every at, source in @sources { source.name == names[at] }
  claim @has_picks(@candidates.size)

  @sources = names.map(name => Source { name })
  for id: CandidateId, candidate in @candidates {
    spec before = @sources
    for done, voter in candidate.voters {
      invariant every at: SourceId, source in @sources {
        source.name == before[Int(at)].name
          and source.picks
            == if candidate.voters[..done].has(at) {
              before[Int(at)].picks + [id]
            } else {
              before[Int(at)].picks
            }
      }

      @sources[voter].picks.push(id)
    }
  }
}

// A confirmed subject is a common mistake if no source gave its value, and two first-hand sources
// gave the same wrong one.
fn Table.find_common_mistakes(self) -> SideTable<SubjectId, Bool> {
  claim @are_common_mistakes(result)

  SideTable.filled_by(@subjects, subject => {
    subject.confirmed is some(truth)
      and @candidates[truth].voters.is_empty()
      and subject.candidates.any(id => @kinship.has_two_first_hand(@candidates[id].voters))
  })
}

// Each subject has the values, voters and confirmation of its ballot.
spec fn Table.has_ballots(self, ballots: Ballots, confirmed: Map<Text, Text>) -> Bool {
  every subject in @subjects {
    ballots.get(subject.name) is some(ballot)
      and @has_ballot(subject, ballot, confirmed.get(subject.name))
  }
}

spec fn Table.has_ballot(self, subject: Subject, ballot: Ballot, confirmed: Str?) -> Bool {
  (every id in subject.candidates {
    Int(id) < @candidates.size
      and ballot.get(@candidates[id].value) == @candidates[id].voters
      and (subject.confirmed == id) == (confirmed == @candidates[id].value)
  })
    and (every value, _ in ballot {
      any id in subject.candidates { @candidates[id].value == value }
    })
    and (subject.confirmed is none) == (confirmed is none)
}
