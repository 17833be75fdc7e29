// Compares every source with those that it overlaps, and discounts the votes that it may have
// copied.
//
// The data can't say who copied whom. So the sources are ranked by accuracy, and of any two, the
// lower is treated as the possible copier. A family then votes with its best member's full weight.
part comparing, proofs/copying

import ./claims { Claims }
import ./evidence { Evidence, Support, Suspicion }
import ./opposition { Standing, Standings }
import ./options { Options }
import ./table as tables { CandidateId, SourceId, Table }
import ./voting { Accuracies, PerClaim, Shares }

// Each source's place in order of accuracy, where 0 is the best. Ties go by name.
pub type Ranks = SideTable<SourceId, Int>

pub fn rank(table: Table, accuracies: Accuracies) -> Ranks {
  var order = List.filled_by(table.sources.size, at => SourceId.at(table.sources, at))
  order.sort_by(id => -accuracies[id])
  var ranks = Ranks.filled(table.sources, 0)
  for place, id in order { ranks[id] = place }
  ranks
}

// For each source, the number of others that it overlaps enough to be judged against.
pub type Peers = SideTable<SourceId, Int>

pub fn count_peers(table: Table, options: Options) -> Peers {
  var overlaps = SideTable<SourceId, Int>.filled(table.sources, 0), met = List<SourceId>()
  var peers = Peers.filled(table.sources, 0)
  for id: SourceId, source in table.sources {
    for pick in source.picks {
      for candidate in table.alternatives(pick) {
        for other in table.candidates[candidate].voters {
          if overlaps[other] == 0 { met.push(other) }
          overlaps[other] += 1
        }
      }
    }

    peers[id] = met.count(other => other != id and overlaps[other] >= options.min_overlap)
    for other in met { overlaps[other] = 0 }
    met.clear()
  }

  peers
}

// For each source, whether it has done well on the disputes that the user settled.
pub type Vouched = SideTable<SourceId, Bool>

// It takes three confirmed disputes without a miss to start above this, or twelve with one.
const vouched_above = 0.885

pub fn vouch(starting: Accuracies) -> Vouched {
  Vouched { items: starting.items.map(accuracy => accuracy > vouched_above) }
}

// All that it takes to judge a pair, apart from their claims.
pub data Grounds {
  peers: Peers,
  standings: Standings,
  vouched: Vouched,
  ranks: Ranks,
  coincidences: PerClaim,
}

// Each claim is discounted once for each possible original that gave the same value. A claim that
// no original shares is the source's own work, and keeps its whole vote.
//
// In the opening rounds, any long agreement looks like copying. Careful sources that were
// discounted for it could lose to one sloppy source, and their right answers would then pass for
// shared mistakes in every later round. So a thin case has to wait until the vote is trusted.
pub fn estimate_shares(
  table: Table,
  grounds: Grounds,
  is_opening: Bool,
  options: Options,
) -> Shares {
  proved require table.is_whole()

  var comparer = Comparer.new(table), shares = Shares.new()
  var kept = SideTable<SourceId, F64>.filled(table.sources, 1.0)
  for copier: SourceId, source in table.sources {
    var originals = comparer.originals(table, copier, grounds, options)
    if is_opening { originals.retain(each => not each.is_thin) }
    for original in originals { kept[original.source] = original.suspicion.kept_share() }
    shares.push(source.picks.map(pick => {
      var share = 1.0
      for voter in table.candidates[pick].voters { share *= kept[voter] }
      share
    }))

    for original in originals { kept[original.source] = 1.0 }
  }

  shares
}
