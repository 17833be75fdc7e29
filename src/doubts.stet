// Lists where the claims go against what the user declared.
part of report

// Returns the names of every two first-hand sources whose verdict is dependent. The names in each
// are in order, and so is the list. `pair` has the claims behind a doubt.
pub fn Report.doubts(self) -> List<(Text, Text)> {
  claim every first: Text {
    every second: Text {
      if @pair(first, second) returns found {
        result.has((first, second)) == (first < second and found is some(pair) and is_doubted(pair))
      }
    }
  }

  found = @doubted_ids()
  doubts = found.map(((first, second)) => (@table.sources[first].name, @table.sources[second].name))
  prove every a: SourceId, ours in @table.sources {
    every b: SourceId, theirs in @table.sources {
      doubts.has((ours.name, theirs.name)) == (a < b and @is_doubt(a, b))
        and (a < b) == (ours.name < theirs.name)
        and @table.kinship.are_both_first_hand(a, b)
          == @claims.declared.are_both_first_hand(ours.name, theirs.name)
    }
  } by {
    table.kinship_matches_claims(@table, @claims, a, b)
    prove doubts.has((ours.name, theirs.name)) == found.has((a, b))
  }

  doubts
}

fn Report.doubted_ids(self) -> List<(SourceId, SourceId)> {
  claim every a: SourceId {
    every b: SourceId {
      result.has((a, b)) == (a < b and Int(b) < @table.sources.size and @is_doubt(a, b))
    }
  }

  var comparer = Comparer.new(@table), doubts = List<(SourceId, SourceId)>()
  for id: SourceId, _ in @table.sources {
    invariant every a: SourceId {
      every b: SourceId {
        doubts.has((a, b))
          == (a < b
            and Int(b) < @table.sources.size
            and @table.kinship.are_both_first_hand(a, b)
            and ((Int(a) < id and @depends_on(a, b)) or (Int(b) < id and @depends_on(b, a))))
      }
    }

    if not @table.kinship.is_first_hand(id) { continue }
    spec before = doubts
    dependencies = @dependencies(id, edit comparer)
    for at, other in dependencies {
      invariant every a: SourceId {
        every b: SourceId {
          doubts.has((a, b))
            == (before.has((a, b))
              or (a < b
                and @table.kinship.are_both_first_hand(a, b)
                and ((a == id and dependencies[..at].has(b))
                  or (b == id and dependencies[..at].has(a)))))
        }
      }

      if @table.kinship.is_first_hand(other) {
        doubts.push(if id < other { (id, other) } else { (other, id) })
      }
    }
  }

  doubts.sort()
  doubts
}

spec fn Report.is_doubt(self, a: SourceId, b: SourceId) -> Bool {
  @table.kinship.are_both_first_hand(a, b) and (@depends_on(a, b) or @depends_on(b, a))
}

pub spec fn is_doubted(pair: Pair) -> Bool {
  pair.relation == :both_first_hand and pair.verdict == :dependent
}
