// Finds the groups of sources that can say nothing about each other. Sources are in one group if
// they mention the same subject or a declaration joins them, directly or through others.
import graph { UnionFind }
import ./declarations { Declarations }
import ./table { SourceId, Table }

// `sources` are in order. `declared` has just the declarations about the group's own names.
pub data Group { sources: List<SourceId> = [], declared: Declarations = Declarations.new() }

pub fn find(table: Table, declared: Declarations) -> List<Group> {
  // A name that made no claim can join sources too, so it gets a number after theirs.
  linked = declared.originals.targets_first()
  var numbers = Map<Text, Size>()
  for name in table.sources.map(source => source.name) + linked {
    _ = numbers.get_or_insert(name, numbers.size)
  }

  var joined = UnionFind.new()
  for subject in table.subjects {
    voters = subject.candidates.flat_map(id => table.candidates[id].voters)
    for voter in voters { _ = joined.union(Int(voters[0]), Int(voter)) }
  }

  for name in linked {
    for original in declared.originals.of(name) {
      _ = joined.union(numbers[name], numbers[original])
    }
  }

  labels = joined.labels(numbers.size)
  var groups = Map<Size, Group>()
  for id: SourceId, source in table.sources {
    edit group = groups.get_or_insert_by(labels[Int(id)], () => Group {})
    group.sources.push(id)
    if table.kinship.is_first_hand(id) {
      group.declared.add_first_hand(source.name) catch _ { panic("it was declared before") }
    }
  }

  // Originals come first, so no link has to be searched for a cycle.
  for name in linked {
    edit group = groups.get(labels[numbers[name]]) else continue
    for original in declared.originals.of(name) {
      group.declared.add_copier(name, original) catch _ { panic("it was declared before") }
    }
  }

  groups.values()
}
