// Makes a family of the sources that are kin or dependent, directly or through others.
part of report

pub data Family {
  // Two or more names, in order.
  sources: List<Text>,
  // Just enough pairs to connect them, which is one fewer than there are sources. Each is kin, or
  // else is dependent and not both first-hand. Listing every pair would repeat the same claims many
  // times over, and `Report.pair` has the rest.
  links: List<Pair>,
}

// A link, before its claims are listed.
data Edge { original: SourceId, copier: SourceId }

// Returns the families, in order of their first source. A source that's in none has no kin, and was
// not found to depend on any other, unless both are first-hand.
pub fn Report.families(self) -> List<Family> {
  claim every family in result { is_family(family, @claims, @options) }

  // No source is in two families.
  claim every at, family in result {
    every other in result[..at] { not family.sources.any(source => other.sources.has(source)) }
  }

  // No two kin are left out, and no dependence that the user hasn't denied.
  claim every first: Text {
    every second: Text {
      if @pair(first, second) returns some(pair) and can_link(pair) {
        any family in result { family.sources.has(first) and family.sources.has(second) }
      }
    }
  }

  (labels, edges) = @join_dependents()
  memberships = @memberships(labels)
  by_label = edges.group_by(edge => labels[Int(edge.copier)])
  families = memberships.map(members => {
    label = labels[Int(members[0])]
    own = by_label[label]
    prove every edge in own { edges.has(edge) and labels[Int(edge.copier)] == label }
    prove every edge in edges {
      if labels[Int(edge.copier)] == label { own.has(edge) }
    }

    proof @members_are_connected(labels, edges, members, own)
    @family(members, own)
  })

  proof @families_are_apart(labels, memberships, families)
  prove every first: Text {
    every second: Text {
      if @pair(first, second) returns some(pair) and can_link(pair) {
        any family in families { family.sources.has(first) and family.sources.has(second) }
      }
    }
  } by {
    @linked_pair_has_a_family(labels, memberships, families, first, second)
  }

  families
}

// Returns the members of each family, who are two or more sources that have the same label.
fn Report.memberships(self, labels: [Size]) -> List<List<SourceId>> {
  proved require labels.size == @table.sources.size
  claim @are_labeled(result, labels)

  ids = List.filled_by(@table.sources.size, at => SourceId.at(@table.sources, at))
  by_label = ids.group_by(id => labels[Int(id)])
  prove every label, members in by_label {
    @is_labeled(members, labels) and labels[Int(members[0])] == label
  } by {
    prove members == ids.filter(id => labels[Int(id)] == label)
  }

  var memberships = by_label.values()
  prove memberships.all_distinct(members => label_of(members, labels))
  prove every id: SourceId, _ in @table.sources { memberships.any(members => members.has(id)) }

  memberships.retain(members => members.size > 1)
  memberships
}

fn Report.family(self, members: [SourceId], edges: [Edge]) -> Family {
  proved require @is_spanned(members, edges)
  claim @names(result, members)
  claim is_family(result, @claims, @options)

  sources = members.map(id => @table.sources[id].name)
  links = edges.map(edge => @link(edge))

  prove every link in links { sources.has(link.first) and sources.has(link.second) }
  Family { sources, links }
}

fn Report.link(self, edge: Edge) -> Pair {
  proved require @is_edge(edge.copier, edge.original)
  proved require Int(edge.original) < @table.sources.size and Int(edge.copier) < @table.sources.size
  claim result.first == @table.sources[edge.original].name
    and result.second == @table.sources[edge.copier].name
  claim can_link(result) and is_sound(result, @claims, @options)

  proof table.kinship_matches_claims(@table, @claims, edge.original, edge.copier)
  @pair(@table.sources[edge.original].name, @table.sources[edge.copier].name)
    else panic("an original is another source")
}

// Joins kin, and then each source to those that it's dependent on, strongest first. Returns a label
// for each source, which is the same throughout a family, and the pairs that joined two families.
fn Report.join_dependents(self) -> (List<Size>, List<Edge>) {
  claim result.0.size == @table.sources.size and @are_connected_by(result.0, result.1)
  claim every copier: SourceId, _ in @table.sources { @is_joined(result.0, copier) }
  claim kinship.agree_for_kin(result.0, @claims.declared, @table.names())

  var comparer = Comparer.new(@table), joined = UnionFind.new(), edges = List<Edge>()
  ties = @table.kinship.ties
  proof @ties_are_edges()
  for (original, copier) in ties { @join(Edge { original, copier }, edit joined, edit edges) }

  var order = List.filled_by(@table.sources.size, at => SourceId.at(@table.sources, at))
  order.sort_by(id => @estimate.grounds.ranking.ranks[id])
  for at, copier in order {
    // Joining more sources never parts the kin that were joined first.
    invariant every tie in ties {
      joined.smallest_in_set(Int(tie.0)) == joined.smallest_in_set(Int(tie.1))
    }

    invariant every done in order[..at] { @is_joined(@labels(joined), done) }

    dependencies = @dependencies(copier, edit comparer)
      .filter(each => not @table.kinship.are_both_first_hand(copier, each))
    for next, original in dependencies {
      invariant every done in order[..at] { @is_joined(@labels(joined), done) }
      invariant every done in dependencies[..next] {
        joined.smallest_in_set(Int(done)) == joined.smallest_in_set(Int(copier))
      }

      @join(Edge { original, copier }, edit joined, edit edges)
    }
  }

  labels = joined.labels(@table.sources.size)
  prove kinship.agree_across(labels, ties)
  (labels, edges)
}

// Joins the families at an edge's ends, and keeps the edge if they were apart.
fn Report.join(self, edge: Edge, edit joined: UnionFind, edit edges: List<Edge>) {
  proved require @are_connected_by(@labels(joined), edges) and @is_edge(edge.copier, edge.original)
  proved require Int(edge.original) < @table.sources.size and Int(edge.copier) < @table.sources.size
  claim @are_connected_by(@labels(joined), edges)
  claim joined.smallest_in_set(Int(edge.original)) == joined.smallest_in_set(Int(edge.copier))
  claim every a: Int {
    every b: Int {
      if (old joined).smallest_in_set(a) == (old joined).smallest_in_set(b) {
        joined.smallest_in_set(a) == joined.smallest_in_set(b)
      }
    }
  }

  spec before = @labels(joined)
  if joined.union(Int(edge.original), Int(edge.copier)) {
    proof @join_keeps_connected(before, @labels(joined), edges, edge)
    edges.push(edge)
  }
}

// Returns the higher-ranked sources that `pair` would call dependent, the likeliest first. This
// saves time, since listing a pair's claims costs far more than ruling the pair out.
fn Report.dependencies(self, copier: SourceId, edit comparer: Comparer) -> List<SourceId> {
  proved require comparer.fits(@table)
  claim comparer.fits(@table)
  claim every other in result {
    Int(other) < @table.sources.size and @depends_on(copier, other)
  }

  claim every other: SourceId, _ in @table.sources {
    if @depends_on(copier, other) { result.has(other) }
  }

  accomplices = @share_a_mistake_with(copier)
  var comparisons = comparer.comparisons(@table, copier, @estimate.grounds, @options)
  comparisons.retain(
    each => each.suspicion.chance >= @options.dependent_at and accomplices.has(each.source)
  )
  prove every other: SourceId, _ in @table.sources {
    if @depends_on(copier, other) { comparisons.any(each => each.source == other) }
  }

  comparisons.sort_by(each => -each.suspicion.log_odds)
  comparisons.map(each => each.source)
}

fn Report.share_a_mistake_with(self, copier: SourceId) -> Set<SourceId> {
  claim every other: SourceId { result.has(other) == @share_a_mistake(copier, other) }

  var others = Set<SourceId>()
  picks = @table.sources[copier].picks
  for at, pick in picks {
    invariant every other: SourceId {
      others.has(other)
        == picks[..at].any(each => @table.votes_for(other, each) and @is_outvoted(each))
    }

    if @is_mistake(pick) { others.extend(@table.candidates[pick].voters) }
  }

  others
}

pub spec fn can_link(pair: Pair) -> Bool {
  pair.relation == :kin or (pair.relation == :neither and pair.verdict == :dependent)
}

// What every Family promises, in terms of the claims that the user gave.
pub spec fn is_family(family: Family, claims: Claims, options: Options) -> Bool {
  family.sources.size > 1
    and family.sources.strictly_sorted((a, b) => a < b)
    and (every link in family.links {
      can_link(link)
        and is_sound(link, claims, options)
        and family.sources.has(link.first)
        and family.sources.has(link.second)
    })
    and is_connected(family)
}

// However the sources are split in two, some link has an end on each side.
spec fn is_connected(family: Family) -> Bool {
  every side: Set<Text> {
    if family.sources.any(source => side.has(source))
        and family.sources.any(source => not side.has(source)) {
      family.links.any(link => side.has(link.first) != side.has(link.second))
    }
  }
}
