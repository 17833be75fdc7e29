// Decides which kin are heard where they give the same value. The others' votes count for nothing,
// and cost nobody else anything.
//
// It's decided for each value, since no one order of the sources would do: a copier gives way to
// its original, however accurate it is, but only where that gave the same value.
import ./copying { Ranks }
import ./kinship { Kinship }
import ./table { CandidateId, SourceId, Table }
import ./voting { Shares }

// `heard` is left empty if no source has kin.
pub type Hearing { heard: SideTable<CandidateId, List<SourceId>> }

pub fn Hearing.new(table: Table, ranks: Ranks) -> Hearing {
  claim result.is_fair(table)

  if table.kinship.is_all_unlinked() { return Hearing { heard: SideTable.new() } }
  Hearing {
    heard: SideTable.filled_by(table.candidates, each => hear(table.kinship, each.voters, ranks)),
  }
}

// Returns the voters for a candidate that are heard.
pub fn Hearing.voters(self, table: Table, id: CandidateId) -> [SourceId] {
  claim result == @voters_of(table, id)

  if @heard.is_empty() { table.candidates[id].voters } else { @heard[id] }
}

// `voter` has to have voted for the candidate.
pub fn Hearing.silences(self, table: Table, voter: SourceId, id: CandidateId) -> Bool {
  claim result == @leaves_out(table, voter, id)

  table.kinship.is_linked(voter) and not @voters(table, id).has(voter)
}

// Returns `shares` without the votes that aren't heard.
pub fn Hearing.applied_to(self, table: Table, take shares: Shares) -> Shares {
  for id: SourceId, source in table.sources {
    if not table.kinship.is_linked(id) { continue }
    for at, pick in source.picks {
      if @silences(table, id, pick) { shares[id][at] = 0.0 }
    }
  }

  shares
}

// Takes the voters from the best down, and keeps each that has no original among them and no kin
// that was kept.
fn hear(kinship: Kinship, voters: [SourceId], ranks: Ranks) -> List<SourceId> {
  claim are_heard(result, voters, kinship)

  linked = voters.filter(voter => kinship.is_linked(voter)).sorted_by(voter => ranks[voter])
  var kept = List<SourceId>()
  for at, voter in linked {
    invariant every each in kept {
      linked.has(each) and not linked.any(other => kinship.copies(each, other))
    }

    // No two kin are both kept.
    invariant every a in kept {
      every b in kept { not (kinship.are_kin(a, b) and kinship.are_kin(b, a)) }
    }

    invariant every each in linked[..at] {
      kept.has(each)
        or linked.any(other => kinship.copies(each, other))
        or kept.any(other => kinship.are_kin(each, other))
    }

    if kept.any(other => kinship.are_kin(voter, other)) { continue }
    if linked.any(other => kinship.copies(voter, other)) { continue }
    kept.push(voter)
  }

  var heard = voters.filter(voter => not kinship.is_linked(voter))
  heard.extend(kept)
  prove every voter in voters {
    heard.has(voter) == (not kinship.is_linked(voter) or kept.has(voter))
  }

  prove every voter in linked { voters.has(voter) and kinship.is_linked(voter) }
  heard
}

pub spec fn Hearing.voters_of(self, table: Table, id: CandidateId) -> [SourceId] {
  if Int(id) < @heard.items.size { @heard[id] } else { table.voters_of(id) }
}

pub spec fn Hearing.leaves_out(self, table: Table, voter: SourceId, id: CandidateId) -> Bool {
  table.kinship.is_linked(voter) and not @voters_of(table, id).has(voter)
}

pub spec fn Hearing.is_fair(self, table: Table) -> Bool {
  opaque
  every id: CandidateId, candidate in table.candidates {
    are_heard(@voters_of(table, id), candidate.voters, table.kinship)
  }
}

// No voter that's heard copies another voter, or is kin with another that's heard. A voter is only
// left out for one of those reasons.
pub spec fn are_heard(heard: [SourceId], voters: [SourceId], kinship: Kinship) -> Bool {
  (every voter in heard { voters.has(voter) })
    and (every voter in heard {
      every other in voters {
        if kinship.is_linked(voter) and kinship.is_linked(other) {
          not kinship.copies(voter, other)
            and not (heard.has(other)
              and kinship.are_kin(voter, other)
              and kinship.are_kin(other, voter))
        }
      }
    })
    and every voter in voters {
      heard.has(voter) or any other in voters {
        kinship.copies(voter, other) or (heard.has(other) and kinship.are_kin(voter, other))
      }
    }
}
