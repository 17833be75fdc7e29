// Finds the sources that only repeat what another one says. The user's word comes first, so none
// of them is a source that has a declaration.
import ./opposition { Standings }
import ./options { Options }
import ./table { CandidateId, SourceId, Table }

// Twins that share fewer opposed values than this may simply be right.
const enough_opposed = 2

// For each source, whether it makes exactly the same claims as another, which stands for it.
pub fn find_twins(
  table: Table,
  standings: Standings,
  options: Options,
) -> SideTable<SourceId, Bool> {
  var are_twins = SideTable<SourceId, Bool>.filled(table.sources, false)
  var seen = Set<List<CandidateId>>()
  for id in table.source_ids().sorted_by(id => not table.kinship.is_declared(id)) {
    picks = table.sources[id].picks
    opposed = picks.count(pick => standings[pick] != :unopposed)
    if picks.size < options.min_overlap or opposed < enough_opposed { continue }
    are_twins[id] = seen.has(picks) and not table.kinship.is_declared(id)
    seen.add(picks)
  }

  are_twins
}
