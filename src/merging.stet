// Estimates each group by itself, and puts the results together.
//
// A round's results follow from its grounds and weights, and no vote reaches outside its group. So
// those are gathered from each group's last round, which is then held once more for all of them.
part of strategy

fn estimate_apart(claims: Claims, table: Table, all: [Group], options: Options) -> Estimate {
  proved require table.is_whole()
  claim result.follows_from(table, options)

  var grounds = Grounds.blank(table), weights = Accuracies.filled(table.sources, 0.0)
  var ranks = Ranks.filled(table.sources, 0), has_settled = true
  for group in all {
    own = claims.only(names(table, group.sources), group.declared)
    part = Table.new(own)
    alone = estimate_group(own, part, options)
    has_settled = has_settled and alone.has_settled
    for there: SourceId, source in part.sources {
      here = group.sources[Int(there)]
      weights[here] = alone.weights[there]
      ranks[here] = alone.grounds.ranking.ranks[there]
      grounds.adopt(here, alone.grounds, there)
      for at, pick in table.sources[here].picks {
        grounds.rarity.are_right[pick] = alone.grounds.rarity.are_right[source.picks[at]]
      }
    }
  }

  // Each group's ranks start at 0, so they're spread out.
  grounds.ranking = Ranking.by(table, id => ranks[id])
  grounds.background.standings = opposition.standings(table)
  Estimate { ..Estimate.from_grounds(table, grounds, weights, options), has_settled }
}
