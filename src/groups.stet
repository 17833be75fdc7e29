// Finds the groups of sources that can say nothing about each other. Sources are in one group if
// they mention the same subject or a declaration joins them, directly or through others.
import graph { UnionFind }
import ./declarations { Declarations }
import ./table { CandidateId, SourceId, Table }

// `sources` are in order. `declared` has just the declarations about the group's own names.
pub data Group { sources: List<SourceId> = [], declared: Declarations = Declarations.new() }

pub fn find(table: Table, declared: Declarations) -> List<Group> {
  // A name that made no claim can join sources too, so it gets a number after theirs.
  linked = declared.originals.targets_first()
  var numbers = Map<Text, Size>()
  for name in table.sources.map(source => source.name) + linked {
    _ = numbers.get_or_insert(name, numbers.size)
  }

  var joined = UnionFind.new()
  for subject in table.subjects {
    voters = subject.candidates.flat_map(id => table.candidates[id].voters)
    for voter in voters { _ = joined.union(Int(voters[0]), Int(voter)) }
  }

  for name in linked {
    for original in declared.originals.of(name) {
      _ = joined.union(numbers[name], numbers[original])
    }
  }

  labels = joined.labels(numbers.size)
  var groups = Map<Size, Group>()
  for id: SourceId, source in table.sources {
    edit group = groups.get_or_insert_by(labels[Int(id)], () => Group {})
    group.sources.push(id)
    if table.kinship.is_first_hand(id) {
      group.declared.add_first_hand(source.name) catch _ { panic("it was declared before") }
    }
  }

  // Originals come first, so no link has to be searched for a cycle.
  for name in linked {
    edit group = groups.get(labels[numbers[name]]) else continue
    for original in declared.originals.of(name) {
      group.declared.add_copier(name, original) catch _ { panic("it was declared before") }
    }
  }

  groups.values()
}

// Each group is estimated in a table of its own, which numbers everything afresh. This says where
// the whole table's sources and candidates are in those.
pub type Layout {
  groups: Size,
  sources: SideTable<SourceId, Place<SourceId>?>,
  candidates: SideTable<CandidateId, Place<CandidateId>?>,
}

data Place<Id> { group: Size, id: Id }

pub fn Layout.new(whole: Table) -> Layout {
  Layout {
    groups: 0,
    sources: SideTable.filled(whole.sources, none),
    candidates: SideTable.filled(whole.candidates, none),
  }
}

// Adds the next group, whose table is `own`. Both tables are in order of name, so they have its
// sources, and each one's claims, in the same order.
pub fn Layout.add(edit self, whole: Table, group: Group, own: Table) {
  for there: SourceId, source in own.sources {
    here = group.sources[Int(there)]
    @sources[here] = Place { group: @groups, id: there }
    for at, pick in whole.sources[here].picks {
      @candidates[pick] = Place { group: @groups, id: source.picks[at] }
    }
  }

  @groups += 1
}

// Looks up each of the whole table's sources in the result of its own group.
pub fn Layout.by_source<Result, T>(
  self,
  results: [Result],
  look_up: fn(Result, SourceId) -> T,
) -> SideTable<SourceId, T> {
  SideTable.filled_by(@sources.items, found => {
    place = found else panic("every source is in a group")
    look_up(results[place.group], place.id)
  })
}

// Does the same for a flag on each candidate. It's false for a confirmed value that nobody gave.
pub fn Layout.by_candidate<Result>(
  self,
  results: [Result],
  look_up: fn(Result, CandidateId) -> Bool,
) -> SideTable<CandidateId, Bool> {
  SideTable.filled_by(@candidates.items, found => {
    found is some(place) and look_up(results[place.group], place.id)
  })
}
