// Why the sources that kin and dependent pairs join are the families.
part of report

spec fn Report.is_edge(self, copier: SourceId, original: SourceId) -> Bool {
  @table.kinship.are_kin(copier, original)
    or (@depends_on(copier, original) and not @table.kinship.are_both_first_hand(copier, original))
}

spec fn Report.are_labeled(self, memberships: [List<SourceId>], labels: [Int]) -> Bool {
  labels.size == @table.sources.size
    and (every members in memberships { members.size > 1 and @is_labeled(members, labels) })
    and memberships.all_distinct(members => label_of(members, labels))
    and every a: SourceId, _ in @table.sources {
      every b: SourceId, _ in @table.sources {
        if a != b and labels[Int(a)] == labels[Int(b)] {
          memberships.any(members => members.has(a) and members.has(b))
        }
      }
    }
}

// Whether `members` has all the sources with one label, in order.
spec fn Report.is_labeled(self, members: [SourceId], labels: [Int]) -> Bool {
  members.size > 0
    and members.strictly_sorted((a, b) => a < b)
    and (every id in members {
      Int(id) < labels.size and labels[Int(id)] == label_of(members, labels)
    })
    and every id: SourceId, _ in @table.sources {
      if labels.get(Int(id)) == label_of(members, labels) { members.has(id) }
    }
}

spec fn label_of(members: [SourceId], labels: [Int]) -> Int? {
  labels.get(Int(try members.first()))
}

// Whether the edges are links among the members, and connect them.
spec fn Report.is_spanned(self, members: [SourceId], edges: [Edge]) -> Bool {
  members.size > 1
    and (every id in members { Int(id) < @table.sources.size })
    and members.strictly_sorted((a, b) => a < b)
    and (every edge in edges {
      @is_edge(edge.copier, edge.original)
        and members.has(edge.original)
        and members.has(edge.copier)
    })
    and every side: Set<Text> {
      if every edge in edges { @is_on(side, edge.original) == @is_on(side, edge.copier) } {
        every id in members { @is_on(side, id) == @is_on(side, members[0]) }
      }
    }
}

spec fn Report.names(self, family: Family, members: [SourceId]) -> Bool {
  family.sources.size == members.size
    and every at, id in members { @table.sources.get(Int(id))?.name == family.sources[at] }
}

spec fn Report.labels(self, joined: UnionFind) -> [Int] {
  claim result.size == @table.sources.size
    and every at, label in result { label == joined.smallest_in_set(at) }

  range_list(0, @table.sources.size).map(at => joined.smallest_in_set(at))
}

// Whether a source has the same label as all that it depends on, unless both are first-hand.
spec fn Report.is_joined(self, labels: [Int], copier: SourceId) -> Bool {
  every other: SourceId, _ in @table.sources {
    if @depends_on(copier, other) and not @table.kinship.are_both_first_hand(copier, other) {
      labels.get(Int(other)) == labels.get(Int(copier))
    }
  }
}

// Each edge is a link between two sources with one label, and each label's own edges connect its
// sources.
spec fn Report.are_connected_by(self, labels: [Int], edges: [Edge]) -> Bool {
  labels.size == @table.sources.size
    and (every edge in edges {
      Int(edge.original) < labels.size
        and Int(edge.copier) < labels.size
        and @is_edge(edge.copier, edge.original)
        and labels[Int(edge.original)] == labels[Int(edge.copier)]
    })
    and every a: SourceId, _ in @table.sources {
      every b: SourceId, _ in @table.sources {
        every side: Set<Text> {
          if labels[Int(a)] == labels[Int(b)] and @is_on(side, a) != @is_on(side, b) {
            any edge in edges {
              labels[Int(edge.copier)] == labels[Int(a)]
                and @is_on(side, edge.original) != @is_on(side, edge.copier)
            }
          }
        }
      }
    }
}

spec fn Report.is_on(self, side: Set<Text>, id: SourceId) -> Bool {
  @table.sources.get(Int(id)) is some(source) and side.has(source.name)
}

proof fn Report.ties_are_edges(self) {
  claim every tie in @table.kinship.ties {
    Int(tie.0) < @table.sources.size
      and Int(tie.1) < @table.sources.size
      and @table.kinship.are_kin(tie.1, tie.0)
  }
}

proof fn Report.join_keeps_connected(self, before: [Int], after: [Int], edges: [Edge], edge: Edge) {
  require @are_connected_by(before, edges), after.size == before.size
  require Int(edge.original) < before.size,
    Int(edge.copier) < before.size,
    @is_edge(edge.copier, edge.original)

  spec x = before[Int(edge.original)]
  spec y = before[Int(edge.copier)]

  require every at, label in before {
    after[at] == if label == x or label == y { min(x, y) } else { label }
  }

  claim @are_connected_by(after, edges + [edge])
}

proof fn Report.members_are_connected(
  self,
  labels: [Int],
  edges: [Edge],
  members: [SourceId],
  own: [Edge],
) {
  require @are_connected_by(labels, edges), @is_labeled(members, labels), members.size > 1
  require every edge in own {
    edges.has(edge) and labels.get(Int(edge.copier)) == label_of(members, labels)
  }

  require every edge in edges {
    if labels.get(Int(edge.copier)) == label_of(members, labels) { own.has(edge) }
  }

  claim @is_spanned(members, own)
}

proof fn Report.families_are_apart(
  self,
  labels: [Int],
  memberships: [List<SourceId>],
  families: [Family],
) {
  require @are_labeled(memberships, labels), families.size == memberships.size
  require every at, family in families { @names(family, memberships[at]) }
  claim every at, family in families {
    every other in families[..at] { not family.sources.any(source => other.sources.has(source)) }
  }
}

proof fn Report.label_has_a_family(
  self,
  labels: [Int],
  memberships: [List<SourceId>],
  families: [Family],
  a: SourceId,
  b: SourceId,
) {
  require @are_labeled(memberships, labels), families.size == memberships.size
  require every at, family in families { @names(family, memberships[at]) }
  require a != b, Int(a) < labels.size, Int(b) < labels.size, labels[Int(a)] == labels[Int(b)]
  claim any family in families {
    family.sources.has(@table.sources[a].name) and family.sources.has(@table.sources[b].name)
  }
}

proof fn Report.linked_pair_has_a_family(
  self,
  labels: [Int],
  memberships: [List<SourceId>],
  families: [Family],
  first: Text,
  second: Text,
) {
  require @are_labeled(memberships, labels), families.size == memberships.size
  require every at, family in families { @names(family, memberships[at]) }
  require every copier: SourceId, _ in @table.sources { @is_joined(labels, copier) }
  require kinship.agree_for_kin(labels, @claims.declared, @table.names())
  claim if @pair(first, second) returns some(pair) and can_link(pair) {
    any family in families { family.sources.has(first) and family.sources.has(second) }
  }

  if @pair(first, second) returns some(pair) and can_link(pair) {
    if @table.sources.find_where(each => each.name == first) is some(a)
        and @table.sources.find_where(each => each.name == second) is some(b) {
      table.kinship_matches_claims(@table, @claims, SourceId(a), SourceId(b))
      @label_has_a_family(labels, memberships, families, SourceId(a), SourceId(b))
    }
  }
}
