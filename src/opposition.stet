// Finds the values that have more than one source's word against them.
//
// Sources that never differ may be exact copies, so together they only have one source's word. That
// could just as well be the mistake, so it's no reason to accuse those who agree on another value.
import ./table { CandidateId, SourceId, Table }

// A value is opposed in either of two ways.
// - refuted: the user confirmed another.
// - disputed: two sources that differ both give the same other value.
pub type Standing = unopposed | disputed | refuted

pub type Standings = SideTable<CandidateId, Standing>

pub fn standings(table: Table) -> Standings {
  is_seconded = find_seconded(table)
  var all = Standings.filled(table.candidates, :unopposed)
  for subject in table.subjects {
    seconded = subject.candidates.count(id => is_seconded[id])
    for id in subject.candidates {
      seconded_rivals = seconded - Int(is_seconded[id])
      if subject.confirmed is some(truth) and truth != id {
        all[id] = :refuted
      } else if seconded_rivals > 0 {
        all[id] = :disputed
      }
    }
  }

  all
}

// For each candidate, whether two of its voters differ, on any subject.
fn find_seconded(table: Table) -> SideTable<CandidateId, Bool> {
  var is_seconded = SideTable<CandidateId, Bool>.filled(table.candidates, false)

  // For each source, the latest one that was found to differ from it.
  var differs_from = SideTable<SourceId, SourceId?>.filled(table.sources, none)
  for id: SourceId, source in table.sources {
    // This only saves time, where many sources give the same values.
    if source.picks.all(pick => is_seconded[pick] or table.candidates[pick].voters.size == 1) {
      continue
    }

    for pick in source.picks {
      for rival in table.alternatives(pick) {
        if rival == pick { continue }
        for other in table.candidates[rival].voters { differs_from[other] = id }
      }
    }

    for pick in source.picks {
      is_seconded[pick] =
        is_seconded[pick] or table.candidates[pick].voters.any(other => differs_from[other] == id)
    }
  }

  is_seconded
}
