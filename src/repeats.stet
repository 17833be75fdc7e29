// Finds the sources that only repeat what another one says. The user's word comes first, so none
// of them is a source that has a declaration.
import ./opposition { Standings }
import ./options { Options }
import ./ranking
import ./table { SourceId, Table }
import ./voting { Beliefs }

// Twins that share fewer opposed values than this may simply be right.
const enough_opposed = 2

// It takes this many repeated mistakes to show that a source's extracts were copied from it.
const enough_repeated = 20

// Its mistakes also have to be this much as common in them as in itself. In simulations, that's 1
// for copied extracts, and under 0.7 for independent sources that are 60% right on yes or no.
const repeated_ratio = 0.75

// Two sources with gaps now and then agree throughout by luck, so it takes this many twins, unless
// one of them has exactly the same claims.
const enough_twins = 3

// Two sources are twins if they never differ, and each shares at least half of its claims with the
// other. Returns, for each source, whether a twin stands for it. That's a declared one, or else the
// largest.
pub fn find_twins(
  table: Table,
  standings: Standings,
  options: Options,
) -> SideTable<SourceId, Bool> {
  ranks =
    ranking.rank_by(table, id => (not table.kinship.is_declared(id), -table.sources[id].picks.size))
  var are_twins = SideTable<SourceId, Bool>.filled(table.sources, false)
  var shared = SideTable<SourceId, Int>.filled(table.sources, 0), met = List<SourceId>()
  for id: SourceId, source in table.sources {
    opposed = source.picks.count(pick => standings[pick] != :unopposed)
    if opposed < enough_opposed or table.kinship.is_declared(id) { continue }
    for pick in source.picks {
      for other in table.candidates[pick].voters {
        if shared[other] == 0 { met.push(other) }
        shared[other] += 1
      }
    }

    var twins = 0, has_identical = false, is_outranked = false
    for other in met {
      larger = max(source.picks.size, table.sources[other].picks.size)
      if other == id or shared[other] < options.min_overlap or 2 * shared[other] < larger {
        continue
      }

      is_identical = shared[other] == larger
      if not is_identical and differ(table, id, other) { continue }
      twins += 1
      has_identical = has_identical or is_identical
      is_outranked = is_outranked or ranks[other] < ranks[id]
      are_twins[id] = (has_identical or twins >= enough_twins) and is_outranked
      if are_twins[id] { break }
    }

    for other in met { shared[other] = 0 }
    met.clear()
  }

  are_twins
}

fn differ(table: Table, id: SourceId, other: SourceId) -> Bool {
  table.sources[id].picks.any(pick => {
    table.find_pick(other, table.candidates[pick].subject) is some(at)
      and table.sources[other].picks[at] != pick
  })
}

// A source is an extract of a larger one that makes all of its claims, if those are enough to be
// judged. This has the number of claims of each source that is an extract, and none for the rest.
pub type ExtractSizes = SideTable<SourceId, Size?>

pub fn find_extract_sizes(table: Table, options: Options) -> ExtractSizes {
  var sizes = ExtractSizes.filled(table.sources, none)
  for id: SourceId, source in table.sources {
    if source.picks.size < options.min_overlap or table.kinship.is_declared(id) { continue }
    if not supersets(table, id).is_empty() { sizes[id] = source.picks.size }
  }

  sizes
}

// For each source, whether its extracts were copied from it.
//
// A small extract is weak evidence, and the doubts about many of them add up to several votes. So
// they're weighed together. Independent sources are mostly extracts where both are right, but
// copied ones take the mistakes with the rest.
pub type HasCopiedExtracts = SideTable<SourceId, Bool>

data Record { claims: Int = 0, mistakes: Int = 0 }

fn Record.rate(self) -> F64 { F64(@mistakes) / F64(@claims) }

pub fn weigh_extracts(
  table: Table,
  extract_sizes: ExtractSizes,
  beliefs: Beliefs,
) -> HasCopiedExtracts {
  var repeated = SideTable<SourceId, Record>.filled(table.sources, Record {})
  for id: SourceId, _ in table.sources {
    if extract_sizes[id] is none { continue }
    own = record(table, id, beliefs)
    for superset in supersets(table, id) {
      repeated[superset].claims += own.claims
      repeated[superset].mistakes += own.mistakes
    }
  }

  items = table.source_ids().map(id => {
    repeated[id].mistakes >= enough_repeated
      and repeated[id].rate() >= repeated_ratio * record(table, id, beliefs).rate()
  })

  HasCopiedExtracts { items }
}

fn record(table: Table, id: SourceId, beliefs: Beliefs) -> Record {
  picks = table.sources[id].picks
  mistakes = picks.count(pick => voting.has_lost(table, beliefs, pick))
  Record { claims: picks.size, mistakes }
}

// Returns the larger sources that make all of one's claims.
pub fn supersets(table: Table, id: SourceId) -> List<SourceId> {
  ours = table.sources[id].picks
  rarest = ours.min_by(pick => table.candidates[pick].voters.size) else return []
  table.candidates[rarest].voters.filter(other => {
    theirs = table.sources[other].picks
    theirs.size > ours.size
      and ours.all(pick => theirs.get(theirs.partition_point(each => each < pick)) == pick)
  })
}
