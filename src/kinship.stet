// What the declarations say about the sources that made claims. It's worked out once, so that the
// estimate's loops can ask about any two sources without a search.
part proofs/kinship

import bitset { BitSet }
import ./declarations { Declarations }
import ./table { SourceId }

pub type Kinship {
  first_hand: BitSet,
  // The declared copiers and originals. No other source has kin.
  linked: BitSet,
  // For each source, those that copy it, directly or through others.
  copiers: List<Frozen<BitSet>>,
  // For each source, its kin, among which it may be itself. Those with one original share its set,
  // so a large family needs only one.
  kin: List<Frozen<BitSet>>,
  // Enough pairs of kin to connect any two kin, in order.
  pub readonly ties: List<Tie>,
}

// The sources that stand for a declared original and for its copier.
pub type Tie = (SourceId, SourceId)

// `names` has the sources in the order of their ids.
pub fn Kinship.new(declared: Declarations, names: [Text]) -> Kinship {
  proved require are_ids(names)
  claim result.matches(declared, names) and are_ties(result.ties, declared, names)

  order = declared.originals.targets_first()
  copiers = gather_copiers(declared, names, order)
  kin = gather_kin(declared, names, order, copiers)

  var first_hand = BitSet.new(), linked = BitSet.new()
  for id, name in names {
    invariant every each: Int {
      first_hand.has(each) == (0 <= each < id and declared.first_hand.has(names[each]))
        and linked.has(each) == (0 <= each < id and declared.links(names[each]))
    }

    if declared.first_hand.has(name) { first_hand.add(id) }
    if declared.links(name) { linked.add(id) }
  }

  prove every a in names {
    every b in names {
      if declared.copies(a, b) or declared.are_kin(a, b) { declared.links(a) and declared.links(b) }
    }
  } by {
    declared.kin_facts(a, b)
  }

  nobody = Frozen.of(BitSet.new())
  Kinship {
    first_hand,
    linked,
    copiers: names.map(name => if declared.links(name) { copiers[name] } else { nobody }),
    kin: names.map(name => if declared.links(name) { kin[name] } else { nobody }),
    ties: find_ties(declared, names, copiers),
  }
}

pub fn Kinship.is_first_hand(self, id: SourceId) -> Bool { @first_hand.has(Int(id)) }

pub fn Kinship.are_both_first_hand(self, a: SourceId, b: SourceId) -> Bool {
  a != b and @is_first_hand(a) and @is_first_hand(b)
}

pub fn Kinship.has_two_first_hand(self, ids: [SourceId]) -> Bool {
  first = ids.first_where(id => @is_first_hand(id)) else return false
  ids.any(other => @are_both_first_hand(first, other))
}

pub fn Kinship.is_linked(self, id: SourceId) -> Bool { @linked.has(Int(id)) }

pub fn Kinship.is_declared(self, id: SourceId) -> Bool { @is_first_hand(id) or @is_linked(id) }

pub fn Kinship.is_all_unlinked(self) -> Bool { @linked.first_from(0) is none }

pub fn Kinship.copies(self, source: SourceId, original: SourceId) -> Bool {
  @copiers.get(Int(original)) is some(copiers) and copiers.has(Int(source))
}

pub fn Kinship.are_kin(self, a: SourceId, b: SourceId) -> Bool {
  a != b and @kin.get(Int(a)) is some(kin) and kin.has(Int(b))
}

// A set of sources for each declared name.
type Gathered = Map<Text, Frozen<BitSet>>

// For each name in `order`, the sources that copy it. `order` has originals before their copiers.
fn gather_copiers(declared: Declarations, names: [Text], order: [Text]) -> Gathered {
  proved require are_ids(names)
  claim are_copiers(result, declared, names)

  var gathered = Gathered()
  for name in reverse order {
    invariant are_copiers(gathered, declared, names)

    var found = BitSet.new()
    direct = declared.copiers.of(name)
    for at, copier in direct {
      invariant every id: Int {
        found.has(id)
          == (names.get(id) is some(source)
            and direct[..at].any(each => declared.originals.reaches(source, each)))
      }

      prove every source in names {
        declared.originals.reaches(source, copier)
          == (source == copier or declared.copies(source, copier))
      } by {
        declared.originals.first_step(source, copier)
      }

      found.add_all(gathered[copier])
      if find(names, copier) is some(id) { found.add(id) }
    }

    prove every source in names {
      declared.copies(source, name) == direct.any(each => declared.originals.reaches(source, each))
    } by {
      declared.copies_through_a_copier(source, name)
    }

    gathered[name] = Frozen.of(found)
  }

  gathered
}

// For each name in `order`, the sources that are it or its kin.
fn gather_kin(declared: Declarations, names: [Text], order: [Text], copiers: Gathered) -> Gathered {
  proved require are_ids(names) and are_copiers(copiers, declared, names)
  claim are_kindreds(result, declared, names)

  var gathered = Gathered()
  for name in order {
    invariant are_kindreds(gathered, declared, names)

    originals = declared.originals.of(name)
    prove every source in names {
      declared.have_one_origin(name, source)
          == (source == name
            or declared.copies(source, name)
            or originals.any(each => declared.have_one_origin(each, source)))
        and if source == name or declared.copies(source, name) {
          originals.all(each => declared.have_one_origin(each, source))
        }
    } by {
      declared.origins_are_inherited(name, source)
    }

    if originals is [only] {
      gathered[name] = gathered[only]
      continue
    }

    var found = BitSet.new()
    found.add_all(copiers[name])
    if find(names, name) is some(id) { found.add(id) }
    for at, original in originals {
      invariant every id: Int {
        found.has(id)
          == (names.get(id) is some(source)
            and (source == name
              or declared.copies(source, name)
              or originals[..at].any(each => declared.have_one_origin(each, source))))
      }

      found.add_all(gathered[original])
    }

    gathered[name] = Frozen.of(found)
  }

  gathered
}

// Makes a tie of each declaration. A name that made no claim is replaced by its first copier that
// did.
fn find_ties(declared: Declarations, names: [Text], copiers: Gathered) -> List<Tie> {
  proved require are_ids(names) and are_copiers(copiers, declared, names)
  claim are_ties(result, declared, names)

  var ties = List<Tie>()
  for name, _ in declared.originals.targets {
    invariant every tie in ties { is_tie(tie, declared, names) }
    invariant every done: Text {
      every original: Text {
        if declared.originals.has(done, original) and not _rest.has(done) {
          is_tied(ties, names, copiers, done, original)
        }
      }
    }

    ours = stand_in(declared, names, copiers, name) else continue
    spec before = ties
    originals = declared.originals.of(name)
    for at, original in originals {
      invariant every tie in ties { is_tie(tie, declared, names) }
      invariant every tie in before { ties.has(tie) }
      invariant every done in originals[..at] { is_tied(ties, names, copiers, name, done) }

      theirs =
        stand_in(declared, names, copiers, original) else panic("it has a copier that made a claim")
      proof declared.originals.last_step(names[ours], original)
      prove declared.have_one_origin(names[ours], names[theirs])
      if theirs != ours { ties.push((SourceId(theirs), SourceId(ours))) }
    }
  }

  ties.sort()
  proof ties_connect_kin(ties, declared, names, copiers)
  ties
}

fn stand_in(declared: Declarations, names: [Text], copiers: Gathered, name: Str) -> Size? {
  proved require are_ids(names) and are_copiers(copiers, declared, names)
  claim result == stand_in_for(names, copiers, name)
  claim if result is some(id) {
    id < names.size and declared.originals.reaches(names[id], name)
  }

  prove every source in names {
    declared.originals.reaches(source, name) == (source == name or declared.copies(source, name))
  } by {
    declared.originals.first_step(source, name)
  }

  find(names, name) else copiers[name].first_from(0)
}

fn find(names: [Text], name: Str) -> Size? {
  proved require are_ids(names)
  claim every id: Int { (result == id) == (names.get(id) == name) }

  at = names.partition_point(each => each < name)
  if names.get(at) == name { at } else { none }
}

// Whether this says just what the declarations do.
pub spec fn Kinship.matches(self, declared: Declarations, names: [Text]) -> Bool {
  opaque
  every a: SourceId {
    every b: SourceId {
      if names.get(Int(a)) is some(ours) and names.get(Int(b)) is some(theirs) {
        @is_first_hand(a) == declared.first_hand.has(ours)
          and @is_linked(a) == declared.links(ours)
          and @copies(a, b) == declared.copies(ours, theirs)
          and @are_kin(a, b) == declared.are_kin(ours, theirs)
      }
    }
  }
}

// Each tie is two kin, and any labels that agree across every tie agree for all kin.
pub spec fn are_ties(ties: [Tie], declared: Declarations, names: [Text]) -> Bool {
  opaque
  (every tie in ties { is_tie(tie, declared, names) }) and every labels: List<Size> {
    if agree_across(labels, ties) { agree_for_kin(labels, declared, names) }
  }
}

pub spec fn is_tie(tie: Tie, declared: Declarations, names: [Text]) -> Bool {
  names.get(Int(tie.0)) is some(original)
    and names.get(Int(tie.1)) is some(copier)
    and declared.are_kin(copier, original)
}

pub spec fn agree_across(labels: [Int], ties: [Tie]) -> Bool {
  every tie in ties { labels.get(Int(tie.0)) == labels.get(Int(tie.1)) }
}

pub spec fn agree_for_kin(labels: [Int], declared: Declarations, names: [Text]) -> Bool {
  every a, ours in names {
    every b, theirs in names {
      if declared.are_kin(ours, theirs) { labels.get(a) == labels.get(b) }
    }
  }
}
