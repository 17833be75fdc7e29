// All that it takes to judge a pair, apart from their claims. Each round has its own grounds, and a
// report keeps the last round's, so that it can judge any pair when it's asked.
part of copying

// No field here, or in the records inside, has a default. So a new one won't compile until both
// `Grounds.new` and `Gathering.finish` have it.
pub type Grounds {
  pub background: Background,
  pub ranking: Ranking,
  pub readonly rarity: Rarity,
  // For each source, whether its round doubts the vote. That's the same throughout a group. But
  // with `max_rounds` at 1 or 2, one group can end on a round that does, and another on one that
  // doesn't.
  in_doubt: SideTable<SourceId, Bool>,
}

// Returns the grounds for the round that follows the vote in `before`.
pub fn Grounds.new(
  inputs: Inputs,
  take background: Background,
  take ranking: Ranking,
  before: Poll,
  trust: Trust,
) -> Grounds {
  claim identical(result.background, old background) and identical(result.ranking, old ranking)

  Grounds {
    background,
    ranking,
    rarity: Rarity.new(inputs, before, trust),
    in_doubt: SideTable.filled(inputs.table.sources, trust.doubts_the_vote()),
  }
}

pub fn Grounds.suspect(self, id: SourceId, original: SourceId) -> Suspect {
  claim identical(result, @suspect_of(id, original))

  extract_size = if @background.has_copied_extracts[original] {
    @background.extract_sizes[id]
  } else {
    none
  }

  Suspect { peers: @background.peers[id], accuracy: @rarity.accuracies[id], extract_size }
}

// `pick` is the copier's claim at `at`.
fn Grounds.clue(self, copier: SourceId, at: Size, pick: CandidateId) -> Clue {
  claim identical(result, @clue_of(copier, at, pick))

  standing = @background.standings[pick]
  if @rarity.are_right[pick] { return Clue { standing, is_right: true } }
  Clue { support: evidence.agreement(@rarity.coincidences[copier][at]), standing }
}

// No two sources have the same rank.
pub spec fn Grounds.ranks_all(self, table: Table) -> Bool {
  @ranking.ranks.items.size == table.sources.size
    and @ranking.ranks.items.all_distinct(place => place)
}

// These lookups give claims an answer for any id.

pub spec fn Grounds.outranks(self, a: SourceId, b: SourceId) -> Bool {
  (@ranking.ranks.items.get(Int(a)) else 0) < (@ranking.ranks.items.get(Int(b)) else 0)
}

pub spec fn Grounds.suspect_of(self, id: SourceId, original: SourceId) -> Suspect {
  has_copied_extracts = @background.has_copied_extracts.items.get(Int(original)) == true
  Suspect {
    peers: @background.peers.items.get(Int(id)) else 0,
    accuracy: @rarity.accuracies.items.get(Int(id)) else 1.0,
    extract_size: if has_copied_extracts {
      @background.extract_sizes.items.get(Int(id)) else none
    } else {
      none
    },
  }
}

spec fn Grounds.clue_of(self, copier: SourceId, at: Int, pick: CandidateId) -> Clue {
  standing = @background.standings.items.get(Int(pick)) else :unopposed
  if @rarity.are_right.items.get(Int(pick)) == true { return Clue { standing, is_right: true } }
  coincidence = (@rarity.coincidences.items.get(Int(copier)) else []).get(at) else 1.0
  Clue { support: evidence.agreement(coincidence), standing }
}

pub spec fn Grounds.silenced_over(
  self,
  table: Table,
  voter: SourceId,
  id: CandidateId,
) -> [SourceId] {
  @ranking.hearing.silenced_over(table, voter, @ranking.ranks.items.get(Int(voter)) else 0, id)
}

spec fn Grounds.vouches_for(self, id: SourceId) -> Bool {
  @background.vouched.items.get(Int(id)) else false
}

spec fn Grounds.is_in_doubt(self, id: SourceId) -> Bool { @in_doubt.items.get(Int(id)) else false }
