// Decides which kin are heard where they give the same value. The others' votes count for nothing,
// and cost nobody else anything.
//
// It's decided for each value, since no one order of the sources would do: a copier gives way to
// its original, however accurate it is, but only where that gave the same value.
import ./copying { Ranks }
import ./kinship { Kinship }
import ./table { CandidateId, SourceId, Table }
import ./voting { Shares }

// `heard` is left empty if no source has kin.
pub type Hearing { heard: SideTable<CandidateId, List<SourceId>> }

pub fn Hearing.new(table: Table, ranks: Ranks) -> Hearing {
  if table.kinship.is_all_unlinked() { return Hearing { heard: SideTable.new() } }
  Hearing {
    heard: SideTable.filled_by(table.candidates, each => hear(table.kinship, each.voters, ranks)),
  }
}

// Returns the voters for a candidate that are heard.
pub fn Hearing.voters(self, table: Table, id: CandidateId) -> [SourceId] {
  if @heard.is_empty() { table.candidates[id].voters } else { @heard[id] }
}

// `voter` has to have voted for the candidate.
pub fn Hearing.silences(self, table: Table, voter: SourceId, id: CandidateId) -> Bool {
  table.kinship.is_linked(voter) and not @voters(table, id).has(voter)
}

// Returns `shares` without the votes that aren't heard.
pub fn Hearing.applied_to(self, table: Table, take shares: Shares) -> Shares {
  for id: SourceId, source in table.sources {
    if not table.kinship.is_linked(id) { continue }
    for at, pick in source.picks {
      if @silences(table, id, pick) { shares[id][at] = 0.0 }
    }
  }

  shares
}

// Takes the voters from the best down, and keeps each that has no original among them and no kin
// that was kept.
fn hear(kinship: Kinship, voters: [SourceId], ranks: Ranks) -> List<SourceId> {
  linked = voters.filter(voter => kinship.is_linked(voter)).sorted_by(voter => ranks[voter])
  var kept = List<SourceId>()
  for voter in linked {
    if kept.any(other => kinship.are_kin(voter, other)) { continue }
    if linked.any(other => kinship.copies(voter, other)) { continue }
    kept.push(voter)
  }

  voters.filter(voter => not kinship.is_linked(voter)) + kept
}
