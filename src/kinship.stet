// What the declarations say about the sources that made claims. It's worked out once, so that the
// estimate's loops can ask about any two sources without a search.
import bitset { BitSet }
import ./declarations { Declarations }
import ./table { SourceId }

pub type Kinship {
  first_hand: BitSet,
  // The declared copiers and originals. No other source has kin.
  linked: BitSet,
  // For each source, those that copy it, directly or through others.
  copiers: List<Frozen<BitSet>>,
  // For each source, its kin, among which it may be itself. Those with one original share its set,
  // so a large family needs only one.
  kin: List<Frozen<BitSet>>,
  // Enough pairs of kin to connect any two kin, in order.
  pub readonly ties: List<Tie>,
}

// The sources that stand for a declared original and for its copier.
pub type Tie = (SourceId, SourceId)

// `names` has the sources in the order of their ids.
pub fn Kinship.new(declared: Declarations, names: [Text]) -> Kinship {
  proved require names.strictly_sorted((a, b) => a < b)
  claim result.matches(declared, names)

  order = declared.originals.targets_first()
  copiers = gather_copiers(declared, names, order)
  kin = gather_kin(declared, names, order, copiers)

  var first_hand = BitSet.new(), linked = BitSet.new()
  for id, name in names {
    if declared.first_hand.has(name) { first_hand.add(id) }
    if declared.links(name) { linked.add(id) }
  }

  nobody = Frozen.of(BitSet.new())
  Kinship {
    first_hand,
    linked,
    copiers: names.map(name => if declared.links(name) { copiers[name] } else { nobody }),
    kin: names.map(name => if declared.links(name) { kin[name] } else { nobody }),
    ties: find_ties(declared, names, copiers),
  }
}

pub fn Kinship.is_first_hand(self, id: SourceId) -> Bool { @first_hand.has(Int(id)) }

pub fn Kinship.are_both_first_hand(self, a: SourceId, b: SourceId) -> Bool {
  a != b and @is_first_hand(a) and @is_first_hand(b)
}

pub fn Kinship.is_linked(self, id: SourceId) -> Bool { @linked.has(Int(id)) }

pub fn Kinship.is_all_unlinked(self) -> Bool { @linked.first_from(0) is none }

pub fn Kinship.copies(self, source: SourceId, original: SourceId) -> Bool {
  @copiers.get(Int(original)) is some(copiers) and copiers.has(Int(source))
}

pub fn Kinship.are_kin(self, a: SourceId, b: SourceId) -> Bool {
  a != b and @kin.get(Int(a)) is some(kin) and kin.has(Int(b))
}

// A set of sources for each declared name.
type Gathered = Map<Text, Frozen<BitSet>>

// For each name in `order`, the sources that copy it. `order` has originals before their copiers.
fn gather_copiers(declared: Declarations, names: [Text], order: [Text]) -> Gathered {
  var gathered = Gathered()
  for name in reverse order {
    var found = BitSet.new()
    for copier in declared.copiers.of(name) {
      found.add_all(gathered[copier])
      if find(names, copier) is some(id) { found.add(id) }
    }

    gathered[name] = Frozen.of(found)
  }

  gathered
}

// For each name in `order`, the sources that are it or its kin.
fn gather_kin(declared: Declarations, names: [Text], order: [Text], copiers: Gathered) -> Gathered {
  var gathered = Gathered()
  for name in order {
    originals = declared.originals.of(name)
    if originals is [only] {
      gathered[name] = gathered[only]
      continue
    }

    var found = BitSet.new()
    found.add_all(copiers[name])
    if find(names, name) is some(id) { found.add(id) }
    for original in originals { found.add_all(gathered[original]) }
    gathered[name] = Frozen.of(found)
  }

  gathered
}

// Makes a tie of each declaration. A name that made no claim is replaced by its first copier that
// did.
fn find_ties(declared: Declarations, names: [Text], copiers: Gathered) -> List<Tie> {
  var ties = List<Tie>()
  for name, originals in declared.originals.targets {
    ours = stand_in(names, copiers, name) else continue
    for original in originals {
      theirs = stand_in(names, copiers, original) else panic("it has a copier that made a claim")
      if theirs != ours { ties.push((SourceId(theirs), SourceId(ours))) }
    }
  }

  ties.sort()
  ties
}

fn stand_in(names: [Text], copiers: Gathered, name: Str) -> Size? {
  find(names, name) else copiers[name].first_from(0)
}

fn find(names: [Text], name: Str) -> Size? {
  at = names.partition_point(each => each < name)
  if names.get(at) == name { at } else { none }
}

// Whether this says just what the declarations do.
pub spec fn Kinship.matches(self, declared: Declarations, names: [Text]) -> Bool {
  every a: SourceId {
    every b: SourceId {
      if names.get(Int(a)) is some(ours) and names.get(Int(b)) is some(theirs) {
        @is_first_hand(a) == declared.first_hand.has(ours)
          and @copies(a, b) == declared.copies(ours, theirs)
          and @are_kin(a, b) == declared.are_kin(ours, theirs)
      }
    }
  }
}
