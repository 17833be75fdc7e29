// Why the sets that are gathered have just the copiers and kin that the declarations give.
part of kinship

spec fn are_ids(names: [Text]) -> Bool {
  names.size <= 1 << 32 and names.strictly_sorted((a, b) => a < b)
}

spec fn are_copiers(gathered: Gathered, declared: Declarations, names: [Text]) -> Bool {
  every name, found in gathered {
    every id: Int {
      found.has(id) == (names.get(id) is some(source) and declared.copies(source, name))
    }
  }
}

spec fn are_kindreds(gathered: Gathered, declared: Declarations, names: [Text]) -> Bool {
  every name, found in gathered {
    every id: Int {
      found.has(id) == (names.get(id) is some(source) and declared.have_one_origin(name, source))
    }
  }
}

spec fn stand_in_for(names: [Text], copiers: Gathered, name: Str) -> Int? {
  if names.find_where(each => each == name) is some(id) { return id }
  found = try copiers.get(name)
  try found.first_from(0)
}

// Whether there's a tie for one declaration, if it needs one.
spec fn is_tied(ties: [Tie], names: [Text], copiers: Gathered, name: Str, original: Str) -> Bool {
  ours = stand_in_for(names, copiers, name) else return true
  theirs = stand_in_for(names, copiers, original) else return false
  theirs == ours or ties.any(tie => Int(tie.0) == theirs and Int(tie.1) == ours)
}

proof fn ties_connect_kin(ties: [Tie], declared: Declarations, names: [Text], copiers: Gathered) {
  require are_ids(names), every tie in ties { is_tie(tie, declared, names) }
  require every name: Text {
    every original: Text {
      if declared.originals.has(name, original) { is_tied(ties, names, copiers, name, original) }
    }
  }

  claim are_ties(ties, declared, names)

  prove every labels: List<Size> {
    if agree_across(labels, ties) { agree_for_kin(labels, declared, names) }
  } by {
    prove every at, source in names {
      every origin: Text {
        if declared.originals.reaches(source, origin) {
          has_label(labels, names, copiers, origin, at)
        }
      }
    } by {
      declared.originals.stays_inside(
        name => has_label(labels, names, copiers, name, at),
        source,
        origin,
      )
    }
  }
}

// Whether a name's stand-in has the same label as the source at `at`.
spec fn has_label(labels: [Int], names: [Text], copiers: Gathered, name: Str, at: Int) -> Bool {
  stand_in_for(names, copiers, name) is some(id) and labels.get(id) == labels.get(at)
}
