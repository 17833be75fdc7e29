// Lists where the claims go against what the user declared.
part of report

// Returns the names of every two first-hand sources whose verdict is dependent. The names in each
// are in order, and so is the list. `pair` has the claims behind a doubt.
pub fn Report.doubts(self) -> List<(Text, Text)> {
  claim every first: Text {
    every second: Text {
      if @pair(first, second) returns found {
        result.has((first, second)) == (first < second and found is some(pair) and is_doubted(pair))
      }
    }
  }

  var comparer = Comparer.new(@table), doubts = List<(SourceId, SourceId)>()
  for id: SourceId, _ in @table.sources {
    if not @table.kinship.is_first_hand(id) { continue }
    for other in @originals(id, edit comparer) {
      if @table.kinship.is_first_hand(other) {
        doubts.push(if id < other { (id, other) } else { (other, id) })
      }
    }
  }

  doubts.sort()
  doubts.map(((first, second)) => (@table.sources[first].name, @table.sources[second].name))
}

pub spec fn is_doubted(pair: Pair) -> Bool {
  pair.relation == :both_first_hand and pair.verdict == :dependent
}
