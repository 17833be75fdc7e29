// Puts together the grounds for a whole table, from those of its groups. Each group is taken in as
// soon as it's done, since it's slower to keep thousands of small grounds until the end.
part of copying

pub type Gathering { profiles: List<Profile>, are_right: SideTable<CandidateId, Bool> }

// All that a group's grounds have about one source. `id` is its number in the whole table.
data Profile {
  id: SourceId,
  peers: Int,
  is_vouched_for: Bool,
  extract_size: Size?,
  has_copied_extracts: Bool,
  rank: Int,
  coincidences: List<F64>,
  accuracy: F64,
  is_in_doubt: Bool,
}

pub fn Gathering.new(whole: Table) -> Gathering {
  Gathering { profiles: [], are_right: SideTable.filled(whole.candidates, false) }
}

// `own` is the group's table, which numbers everything afresh. Both tables are in order of name, so
// they have its sources, and each one's claims, in the same order.
pub fn Gathering.add(edit self, whole: Table, group: Group, own: Table, grounds: Grounds) {
  for there: SourceId, source in own.sources {
    id = group.sources[Int(there)]
    @profiles.push(Profile {
      id,
      peers: grounds.background.peers[there],
      is_vouched_for: grounds.background.vouched[there],
      extract_size: grounds.background.extract_sizes[there],
      has_copied_extracts: grounds.background.has_copied_extracts[there],
      rank: grounds.ranking.ranks[there],
      coincidences: grounds.rarity.coincidences[there],
      accuracy: grounds.rarity.accuracies[there],
      is_in_doubt: grounds.in_doubt[there],
    })

    for at, pick in whole.sources[id].picks {
      @are_right[pick] = grounds.rarity.are_right[source.picks[at]]
    }
  }
}

// Every group has to have been added.
pub fn Gathering.finish(take self, whole: Table) -> Grounds {
  proved require whole.is_whole()
  claim opposition.are_standings(result.background.standings, whole)
  claim result.ranking.covers(whole)

  var profiles = take @profiles
  profiles.sort_by_int(each => Int(each.id))
  Grounds {
    background: Background {
      // These are worked out again, since the proofs need them to fit the whole table.
      standings: opposition.standings(whole),
      peers: SideTable.filled_by(profiles, each => each.peers),
      vouched: SideTable.filled_by(profiles, each => each.is_vouched_for),
      extract_sizes: SideTable.filled_by(profiles, each => each.extract_size),
      has_copied_extracts: SideTable.filled_by(profiles, each => each.has_copied_extracts),
    },
    // Each group's ranks start at 0, so the whole table is ranked again in their order.
    ranking: Ranking.by(whole, id => profiles[Int(id)].rank),
    rarity: Rarity {
      coincidences: SideTable.filled_by(profiles, each => each.coincidences),
      are_right: take @are_right,
      accuracies: SideTable.filled_by(profiles, each => each.accuracy),
    },
    in_doubt: SideTable.filled_by(profiles, each => each.is_in_doubt),
  }
}
