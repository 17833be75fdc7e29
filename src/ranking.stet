// Puts the sources in the order in which they keep their votes.
//
// They're ranked by accuracy, so that a family votes with its best member's full weight. First-hand
// sources come before all the rest, since they copy nobody. Extracts come last, or one that
// happened to hold few of its original's mistakes would keep its vote for those.
import ./hearing { Hearing }
import ./repeats { ExtractSizes }
import ./table { SourceId, Table }
import ./voting { Accuracies }

// Each source's place, where 0 is the best.
pub type Ranks = SideTable<SourceId, Int>

// The ranks decide which kin are heard, so the two only change together.
pub type Ranking { pub readonly ranks: Ranks, pub readonly hearing: Hearing }

// Larger extracts come before smaller ones. Ties go by name.
pub fn Ranking.new(table: Table, extract_sizes: ExtractSizes, accuracies: Accuracies) -> Ranking {
  claim result.covers(table)

  Ranking.by(table, id => {
    as_extract = if extract_sizes[id] is some(size) { (true, -size) } else { (false, 0) }
    (not table.kinship.is_first_hand(id), as_extract, -accuracies[id])
  })
}

pub fn Ranking.by<Key: Ordered>(table: Table, key: fn(SourceId) -> Key) -> Ranking {
  claim result.covers(table)

  ranks = rank_by(table, key)
  Ranking { hearing: Hearing.new(table, ranks), ranks }
}

pub fn rank_by<Key: Ordered>(table: Table, key: fn(SourceId) -> Key) -> Ranks {
  claim result.items.size == table.sources.size and result.items.all_distinct(place => place)

  var order = List.filled_by(table.sources.size, at => SourceId.at(table.sources, at))
  order.sort_by(key)
  var ranks = Ranks.filled(table.sources, 0)
  for place, id in order {
    invariant ranks.items.size == table.sources.size

    ranks[id] = place
  }

  ranks
}

// Every source has a rank of its own, and kin are heard as the rules say.
pub spec fn Ranking.covers(self, table: Table) -> Bool {
  @ranks.items.size == table.sources.size
    and @ranks.items.all_distinct(place => place)
    and @hearing.is_fair(table)
}
