// Decides which kin are heard where they give the same value. The others' votes count for nothing.
//
// It's decided for each value, since no one order of the sources would do: a copier gives way to
// its original, however accurate it is, but only where that gave the same value.
import ./kinship { Kinship }
import ./ranking { Ranks }
import ./table { CandidateId, SourceId, Table }
import ./voting { Shares }

// It's left empty if no source has kin.
pub type Hearing { rolls: SideTable<CandidateId, Roll> }

// One candidate's voters.
data Roll { heard: List<SourceId>, silenced: List<Silenced> }

// `place` is the rank of the best of its kin that's heard, whose vote stands for its own.
data Silenced { source: SourceId, place: Int }

pub fn Hearing.new(table: Table, ranks: Ranks) -> Hearing {
  claim result.is_fair(table)

  if table.kinship.is_all_unlinked() { return Hearing { rolls: SideTable.new() } }
  Hearing {
    rolls: SideTable.filled_by(
      table.candidates,
      each => call_roll(table.kinship, each.voters, ranks),
    ),
  }
}

// Returns the voters for a candidate that are heard.
pub fn Hearing.voters(self, table: Table, id: CandidateId) -> [SourceId] {
  claim result == @voters_of(table, id)

  if @rolls.is_empty() { table.candidates[id].voters } else { @rolls[id].heard }
}

// `voter` has to have voted for the candidate.
pub fn Hearing.silences(self, table: Table, voter: SourceId, id: CandidateId) -> Bool {
  claim result == @leaves_out(table, voter, id)

  table.kinship.is_linked(voter) and not @voters(table, id).has(voter)
}

pub fn Hearing.silences_any(self, id: CandidateId) -> Bool {
  @rolls.get(id) is some(roll) and not roll.silenced.is_empty()
}

// Returns the silenced voters that a voter of rank `place` may still lose its vote to, or a copy of
// a declared copier would go free. The vote that stands for them has to outrank it. Otherwise it
// could lose to the copier while the original lost to it, and none of the three would count.
pub fn Hearing.silenced_above(
  self,
  table: Table,
  voter: SourceId,
  place: Int,
  id: CandidateId,
) -> List<SourceId> {
  claim result == @silenced_over(table, voter, place, id)

  roll = @rolls.get(id) else return []
  roll.silenced
    .filter(each => each.place < place and not table.kinship.are_kin(voter, each.source))
    .map(each => each.source)
}

// Returns `shares` without the votes that aren't heard.
pub fn Hearing.applied_to(self, table: Table, take shares: Shares) -> Shares {
  for id: SourceId, source in table.sources {
    if not table.kinship.is_linked(id) { continue }
    for at, pick in source.picks {
      if @silences(table, id, pick) { shares[id][at] = 0.0 }
    }
  }

  shares
}

fn call_roll(kinship: Kinship, voters: [SourceId], ranks: Ranks) -> Roll {
  claim is_roll(result, voters, kinship)

  heard = hear(kinship, voters, ranks)
  linked = heard.filter(voter => kinship.is_linked(voter))
  silenced = voters
    .filter(voter => kinship.is_linked(voter) and not linked.has(voter))
    .map(source => {
      kin = linked.first_where(other => kinship.are_kin(source, other))
        else panic("one of its kin is heard")
      Silenced { source, place: ranks[kin] }
    })

  Roll { heard, silenced }
}

// Takes the voters from the best down, and keeps each that has no original among them and no kin
// that was kept. Those that have kin are returned best first.
fn hear(kinship: Kinship, voters: [SourceId], ranks: Ranks) -> List<SourceId> {
  claim are_heard(result, voters, kinship)

  linked = voters.filter(voter => kinship.is_linked(voter)).sorted_by(voter => ranks[voter])
  var kept = List<SourceId>()
  for at, voter in linked {
    invariant every each in kept {
      linked.has(each) and not linked.any(other => kinship.copies(each, other))
    }

    // No two kin are both kept.
    invariant every a in kept {
      every b in kept { not (kinship.are_kin(a, b) and kinship.are_kin(b, a)) }
    }

    invariant every each in linked[..at] {
      kept.has(each)
        or linked.any(other => kinship.copies(each, other))
        or kept.any(other => kinship.are_kin(each, other))
    }

    if kept.any(other => kinship.are_kin(voter, other)) { continue }
    if linked.any(other => kinship.copies(voter, other)) { continue }
    kept.push(voter)
  }

  var heard = voters.filter(voter => not kinship.is_linked(voter))
  heard.extend(kept)
  prove every voter in voters {
    heard.has(voter) == (not kinship.is_linked(voter) or kept.has(voter))
  }

  prove every voter in linked { voters.has(voter) and kinship.is_linked(voter) }
  heard
}

pub spec fn Hearing.voters_of(self, table: Table, id: CandidateId) -> [SourceId] {
  if Int(id) < @rolls.items.size { @rolls[id].heard } else { table.voters_of(id) }
}

pub spec fn Hearing.silenced_over(
  self,
  table: Table,
  voter: SourceId,
  place: Int,
  id: CandidateId,
) -> [SourceId] {
  roll = @rolls.items.get(Int(id)) else return []
  roll.silenced
    .filter(each => each.place < place and not table.kinship.are_kin(voter, each.source))
    .map(each => each.source)
}

pub spec fn Hearing.leaves_out(self, table: Table, voter: SourceId, id: CandidateId) -> Bool {
  table.kinship.is_linked(voter) and not @voters_of(table, id).has(voter)
}

pub spec fn Hearing.is_fair(self, table: Table) -> Bool {
  opaque
  every id: CandidateId, candidate in table.candidates {
    are_heard(@voters_of(table, id), candidate.voters, table.kinship)
      and if @rolls.items.get(Int(id)) is some(roll) {
        is_roll(roll, candidate.voters, table.kinship)
      }
  }
}

spec fn is_roll(roll: Roll, voters: [SourceId], kinship: Kinship) -> Bool {
  are_heard(roll.heard, voters, kinship) and every each in roll.silenced { voters.has(each.source) }
}

// No voter that's heard copies another voter, or is kin with another that's heard. A voter is only
// left out for one of those reasons.
pub spec fn are_heard(heard: [SourceId], voters: [SourceId], kinship: Kinship) -> Bool {
  (every voter in heard { voters.has(voter) })
    and (every voter in heard {
      every other in voters {
        if kinship.is_linked(voter) and kinship.is_linked(other) {
          not kinship.copies(voter, other)
            and not (heard.has(other)
              and kinship.are_kin(voter, other)
              and kinship.are_kin(other, voter))
        }
      }
    })
    and every voter in voters {
      heard.has(voter) or any other in voters {
        kinship.copies(voter, other) or (heard.has(other) and kinship.are_kin(voter, other))
      }
    }
}

pub proof fn Hearing.lists_only_voters(
  self,
  table: Table,
  voter: SourceId,
  place: Int,
  id: CandidateId,
) {
  require @is_fair(table), Int(id) < table.candidates.size
  claim every other in @voters_of(table, id) { table.votes_for(other, id) }
  claim every other in @silenced_over(table, voter, place, id) { table.votes_for(other, id) }
}
