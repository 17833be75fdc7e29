// What's known about the values and the sources before the first round, which no round changes.
import ./opposition { Standings }
import ./options { Options }
import ./repeats { HasCopiedExtracts, ExtractSizes }
import ./table { SourceId, Table }
import ./voting { Accuracies }

pub data Background {
  standings: Standings,
  peers: Peers,
  vouched: Vouched,
  extract_sizes: ExtractSizes,
  has_copied_extracts: HasCopiedExtracts,
}

// `starting` has the accuracies of the first vote.
pub fn Background.new(table: Table, starting: Accuracies, options: Options) -> Background {
  proved require table.is_whole()
  claim opposition.are_standings(result.standings, table)

  Background {
    standings: opposition.standings(table),
    peers: count_peers(table, options),
    vouched: vouch(starting),
    extract_sizes: repeats.find_extract_sizes(table, options),
    // It takes a vote to show mistakes, so this is only found once the core has settled.
    has_copied_extracts: HasCopiedExtracts.filled(table.sources, false),
  }
}

// For each source, the number of others that it overlaps enough to be judged against.
pub type Peers = SideTable<SourceId, Int>

fn count_peers(table: Table, options: Options) -> Peers {
  var overlaps = SideTable<SourceId, Int>.filled(table.sources, 0), met = List<SourceId>()
  var peers = Peers.filled(table.sources, 0)
  for id: SourceId, source in table.sources {
    for pick in source.picks {
      for candidate in table.alternatives(pick) {
        for other in table.candidates[candidate].voters {
          if overlaps[other] == 0 { met.push(other) }
          overlaps[other] += 1
        }
      }
    }

    peers[id] = met.count(other => other != id and overlaps[other] >= options.min_overlap)
    for other in met { overlaps[other] = 0 }
    met.clear()
  }

  peers
}

// For each source, whether it has done well on the disputes that the user settled.
pub type Vouched = SideTable<SourceId, Bool>

// It takes three confirmed disputes without a miss to start above this, or twelve with one.
const vouched_above = 0.885

pub fn vouch(starting: Accuracies) -> Vouched {
  Vouched { items: starting.items.map(accuracy => accuracy > vouched_above) }
}
