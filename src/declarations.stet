// What the user has declared about where sources get their data. A name needn't have made a claim.
part proofs/declarations

import ./links { Links }

pub type Declarations {
  pub readonly first_hand: Set<Text>,
  // From each copier to its originals, and the same links the other way round.
  pub readonly originals: Links,
  pub readonly copiers: Links,
}
  claim every source: Text {
    every original: Text {
      @originals.has(source, original) == @copiers.has(original, source)
    }
  }

  // The declarations never contradict each other.
  claim @originals.has_no_cycle()
  claim every source in @first_hand { not @originals.has_any(source) }

// A declaration or a rename that would make the declarations contradict each other.
pub data Refusal { source: Text, reason: Reason }

pub type Reason = copies_itself | first_hand_and_copier

pub Refusal is Shown {
  fn text(self) -> Text {
    match @reason {
      :copies_itself => "{@source} would copy itself"
      :first_hand_and_copier => "{@source} would be both first-hand and a copier"
    }
  }
}

pub fn Declarations.new() -> Declarations {
  claim result.first_hand.is_empty() and result.originals.targets.is_empty()

  Declarations { first_hand: Set(), originals: Links.new(), copiers: Links.new() }
}

pub fn Declarations.add_copier(edit self, source: Str, original: Str) fails Refusal {
  claim fails == (old self).refuses_copier(source, original)
  claim if fails { identical(self, old self) }
  claim if succeeds { @is_with_copier(old self, source, original) }

  if @would_copy_itself(source, original) { fail Refusal { source, reason: :copies_itself } }
  if @first_hand.has(source) { fail Refusal { source, reason: :first_hand_and_copier } }
  @originals.add(source, original)
  @copiers.add(original, source)
  proof @originals.no_new_cycle(old @originals, source, original)
}

fn Declarations.would_copy_itself(self, source: Str, original: Str) -> Bool {
  claim result == @originals.reaches(original, source)

  proof @originals.last_step(original, source)

  // This only saves time, or a long chain would be searched again for each new link.
  if not @copiers.has_any(source) { return source == original }
  @originals.search(original, source)
}

pub fn Declarations.add_first_hand(edit self, source: Str) fails Refusal {
  claim fails == (old @originals).has_any(source)
  claim if fails { identical(self, old self) }
  claim if succeeds { @is_with_first_hand(old self, source) }

  if @originals.has_any(source) { fail Refusal { source, reason: :first_hand_and_copier } }

  @first_hand.add(source)
}

pub fn Declarations.withdraw(edit self, source: Str) {
  claim @is_without(old self, source)

  _ = @first_hand.swap_remove(source)
  originals = @originals.of(source)
  for at, original in originals {
    invariant every a: Text {
      every b: Text {
        @originals.has(a, b)
            == ((old @originals).has(a, b) and not (a == source and originals[..at].has(b)))
          and @copiers.has(b, a) == @originals.has(a, b)
      }
    }

    @originals.remove(source, original)
    @copiers.remove(original, source)
  }

  proof @originals.no_new_cycle(old @originals, source, source)
}

// Puts `to` in place of `from` in every declaration. If `to` is in some already, the two names may
// have declarations that one source can't.
pub fn Declarations.rename(edit self, from: Str, to: Str) fails Refusal {
  claim fails == (old self).refuses_rename(from, to)
  claim if fails or from == to { identical(self, old self) }
  claim if succeeds { @is_renamed(old self, from, to) }

  if from == to { return }
  if @would_copy_itself(from, to) or @would_copy_itself(to, from) {
    fail Refusal { source: to, reason: :copies_itself }
  }

  is_first_hand = @first_hand.has(from) or @first_hand.has(to)
  if is_first_hand and (@originals.has_any(from) or @originals.has_any(to)) {
    fail Refusal { source: to, reason: :first_hand_and_copier }
  }

  if @first_hand.swap_remove(from) { @first_hand.add(to) }
  move_links(edit @originals, edit @copiers, from, to)
  move_links(edit @copiers, edit @originals, from, to)
  proof @originals.no_cycle_from_renaming(old @originals, from, to)
}

// Makes the links that start at `from` start at `to`. `backward` has them the other way round.
fn move_links(edit forward: Links, edit backward: Links, from: Str, to: Str) {
  proved require from != to and are_opposite(forward, backward)
  claim are_opposite(forward, backward)
  claim every a: Text {
    every b: Text {
      forward.has(a, b)
        == (a != from and ((old forward).has(a, b) or (a == to and (old forward).has(from, b))))
    }
  }

  ends = forward.of(from)
  for at, end in ends {
    invariant every a: Text {
      every b: Text {
        forward.has(a, b)
          == if ends[..at].has(b) and (a == from or a == to) {
            a == to
          } else {
            (old forward).has(a, b)
          }
      }
    }

    forward.remove(from, end)
    forward.add(to, end)
    backward.remove(end, from)
    backward.add(end, to)
  }
}

// Whether a name is declared as a copier or as an original.
pub fn Declarations.links(self, name: Str) -> Bool {
  @originals.has_any(name) or @copiers.has_any(name)
}

// Whether a source copies another, directly or through others.
pub spec fn Declarations.copies(self, source: Str, original: Str) -> Bool {
  opaque
  any next: Text {
    @originals.has(source, next) and @originals.reaches(next, original)
  }
}

// Whether one of two sources copies the other, or both copy a third.
pub spec fn Declarations.are_kin(self, first: Str, second: Str) -> Bool {
  first != second and @have_one_origin(first, second)
}

pub spec fn Declarations.have_one_origin(self, first: Str, second: Str) -> Bool {
  opaque
  any origin: Text {
    @originals.reaches(first, origin) and @originals.reaches(second, origin)
  }
}

pub spec fn Declarations.are_both_first_hand(self, first: Str, second: Str) -> Bool {
  first != second and @first_hand.has(first) and @first_hand.has(second)
}

pub spec fn Declarations.refuses_copier(self, source: Str, original: Str) -> Bool {
  @originals.reaches(original, source) or @first_hand.has(source)
}

pub spec fn Declarations.refuses_rename(self, from: Str, to: Str) -> Bool {
  from != to
    and (@originals.reaches(from, to)
      or @originals.reaches(to, from)
      or (@first_hand.has(from) and @originals.has_any(to))
      or (@first_hand.has(to) and @originals.has_any(from)))
}

spec fn are_opposite(forward: Links, backward: Links) -> Bool {
  every a: Text {
    every b: Text { forward.has(a, b) == backward.has(b, a) }
  }
}

// These say what each change does to the declarations that there were before it.

pub spec fn Declarations.is_with_copier(
  self,
  before: Declarations,
  source: Str,
  original: Str,
) -> Bool {
  @originals.is_with(before.originals, source, original)
    and identical(@first_hand, before.first_hand)
}

pub spec fn Declarations.is_with_first_hand(self, before: Declarations, source: Str) -> Bool {
  identical(@originals, before.originals) and every name: Text {
    @first_hand.has(name) == (name == source or before.first_hand.has(name))
  }
}

pub spec fn Declarations.is_without(self, before: Declarations, source: Str) -> Bool {
  every name: Text {
    @first_hand.has(name) == (name != source and before.first_hand.has(name))
      and every original: Text {
        @originals.has(name, original) == (name != source and before.originals.has(name, original))
      }
  }
}

pub spec fn Declarations.is_renamed(self, before: Declarations, from: Str, to: Str) -> Bool {
  @originals.is_renamed(before.originals, from, to) and every name: Text {
    @first_hand.has(name) == any was: Text {
      before.first_hand.has(was) and links.renamed(was, from, to) == name
    }
  }
}
