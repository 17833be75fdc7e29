// Finds the values that have more than one source's word against them.
//
// Sources that never differ may be exact copies, so together they only have one source's word. That
// could just as well be the mistake, so it's no reason to accuse those who agree on another value.
// The user's word comes first: kin only have one source's, and two first-hand sources have two.
part proofs/opposition

import ./claims { Claims }
import ./table as tables { CandidateId, SourceId, SubjectId, Table }

// A value is opposed in either of two ways.
// - refuted: the user confirmed another.
// - disputed: two sources that can second each other both give the same other value.
pub type Standing = unopposed | disputed | refuted

pub type Standings = SideTable<CandidateId, Standing>

pub fn standings(table: Table) -> Standings {
  proved require table.is_whole()
  claim are_standings(result, table)

  is_seconded = find_seconded(table)
  var all = Standings.filled(table.candidates, :unopposed)
  for done: SubjectId, subject in table.subjects {
    // Two are enough to give every candidate a rival that's seconded.
    first = subject.candidates.first_where(id => is_seconded[id])
    second = subject.candidates.first_where(id => is_seconded[id] and first != id)
    for at, id in subject.candidates {
      invariant every each: CandidateId, candidate in table.candidates {
        if candidate.subject < done or subject.candidates[..at].has(each) {
          all[each] == standing_of(table, each)
        }
      }

      seconded_rival = if first == id { second } else { first }
      all[id] = if subject.confirmed is some(truth) and truth != id {
        :refuted
      } else if seconded_rival is not none {
        :disputed
      } else {
        :unopposed
      }
    }
  }

  all
}

// For each candidate, whether two of its voters are first-hand, or differ and aren't kin.
fn find_seconded(table: Table) -> SideTable<CandidateId, Bool> {
  proved require table.is_whole()
  claim result.items.size == table.candidates.size
  claim every id: CandidateId, _ in table.candidates { result[id] == has_seconder(table, id) }

  var is_seconded = SideTable<CandidateId, Bool>.filled_by(table.candidates, candidate => {
    table.kinship.has_two_first_hand(candidate.voters)
  })

  // For each source, the latest one that was found to differ from it.
  var differs_from = SideTable<SourceId, SourceId?>.filled(table.sources, none)
  for id: SourceId, source in table.sources {
    invariant every latest in differs_from.items {
      if latest is some(earlier) { Int(earlier) < id }
    }

    invariant every each: CandidateId, candidate in table.candidates {
      is_seconded[each]
        == (table.has_two_first_hand(each) or any voter in candidate.voters {
          Int(voter) < id and differs_from_a_voter(table, voter, each)
        })
    }

    // This only saves time, where many sources give the same values.
    if source.picks.all(pick => is_seconded[pick] or table.candidates[pick].voters.size == 1) {
      proof nobody_differs_from_itself(table, id)
      continue
    }

    mark_those_that_differ(table, id, edit differs_from)
    spec before = is_seconded
    for at, pick in source.picks {
      invariant every each: CandidateId, _ in table.candidates {
        is_seconded[each]
          == (before[each]
            or (source.picks[..at].has(each) and differs_from_a_voter(table, id, each)))
      }

      is_seconded[pick] = is_seconded[pick]
        or table.candidates[pick].voters.any(
          other => differs_from[other] == id and not table.kinship.are_kin(id, other)
        )
    }
  }

  is_seconded
}

fn mark_those_that_differ(table: Table, id: SourceId, edit marks: SideTable<SourceId, SourceId?>) {
  proved require table.is_whole()
    and Int(id) < table.sources.size
    and marks.items.size == table.sources.size
  claim marks.items.size == table.sources.size
  claim every other: SourceId, _ in table.sources {
    if differ(table, id, other) { marks[other] == id } else { marks[other] == (old marks)[other] }
  }

  picks = table.sources[id].picks
  for pick in picks {
    invariant marks.items.size == table.sources.size

    spec before = marks
    rivals = table.alternatives(pick)
    for done, rival in rivals {
      invariant every other: SourceId, _ in table.sources {
        if rivals[..done].any(each => each != pick and table.votes_for(other, each)) {
          marks[other] == id
        } else {
          marks[other] == before[other]
        }
      }

      if rival == pick { continue }
      spec earlier = marks
      voters = table.candidates[rival].voters
      for seen, voter in voters {
        invariant every other: SourceId, _ in table.sources {
          if voters[..seen].has(other) {
            marks[other] == id
          } else {
            marks[other] == earlier[other]
          }
        }

        marks[voter] = id
      }
    }
  }
}

pub spec fn are_standings(standings: Standings, table: Table) -> Bool {
  standings.items.size == table.candidates.size
    and every id: CandidateId, _ in table.candidates { standings[id] == standing_of(table, id) }
}

pub spec fn standing_of(table: Table, id: CandidateId) -> Standing {
  if table.is_refuted(id) { return :refuted }
  is_disputed = table.alternatives_of(id).any(rival => rival != id and has_seconder(table, rival))
  if is_disputed { :disputed } else { :unopposed }
}

spec fn has_seconder(table: Table, id: CandidateId) -> Bool {
  table.has_two_first_hand(id)
    or table.voters_of(id).any(voter => differs_from_a_voter(table, voter, id))
}

// Kin don't count.
spec fn differs_from_a_voter(table: Table, source: SourceId, id: CandidateId) -> Bool {
  table.voters_of(id)
    .any(voter => differ(table, source, voter) and not table.kinship.are_kin(source, voter))
}

pub spec fn differ(table: Table, first: SourceId, second: SourceId) -> Bool {
  table.picks_of(first).any(pick => table.votes_against(second, pick))
}
