// What the sources say, and what the user has confirmed and declared. Names and values are compared
// byte for byte.
import ./declarations { Declarations, Refusal }

pub type Claims {
  // For each source, its value for each subject that it mentions.
  pub readonly by_source: Map<Text, Map<Text, Text>>,
  // For each subject that the user has confirmed, its value.
  pub readonly confirmed: Map<Text, Text>,
  pub readonly declared: Declarations,
}

// A source gave two different values for one subject.
pub data Contradiction { source: Text, subject: Text, earlier: Text, later: Text }

pub Contradiction is Shown {
  fn text(self) -> Text {
    "{@source} gives both {@earlier} and {@later} for {@subject}"
  }
}

// A rename would make one source of two that give different values for a subject.
pub data Conflict {
  old_name: Text,
  new_name: Text,
  subject: Text,
  old_value: Text,
  new_value: Text,
}

pub Conflict is Shown {
  fn text(self) -> Text {
    "{@old_name} gives {@old_value} for {@subject}, but {@new_name} gives {@new_value}"
  }
}

pub fn Claims.new() -> Claims {
  claim result.by_source.is_empty() and result.confirmed.is_empty()
  claim result.declared.first_hand.is_empty() and result.declared.originals.targets.is_empty()

  Claims { by_source: Map(), confirmed: Map(), declared: Declarations.new() }
}

// Returns what a source says about a subject, or none if it never mentioned it.
pub fn Claims.value(self, source: Str, subject: Str) -> Str? {
  values = try @by_source.get(source)
  try values.get(subject)
}

// Records a claim. Repeating one changes nothing, so a source never gets two votes. It fails if the
// source has already given another value, since keeping either would silently drop the other.
pub fn Claims.add(edit self, source: Str, subject: Str, value: Str) fails Contradiction {
  claim fails == ((old self).value(source, subject) is some(earlier) and earlier != value)
  claim if succeeds { @value(source, subject) == value } else { identical(self, old self) }
  claim has_same_claims_apart_from(self, old self, source, subject)
  claim identical(@confirmed, old @confirmed) and identical(@declared, old @declared)

  if @value(source, subject) is some(earlier) and earlier != value {
    fail Contradiction { source, subject, earlier, later: value }
  }

  @correct(source, subject, value)
}

// Records a claim, in place of whatever the source said about the subject before.
pub fn Claims.correct(edit self, source: Str, subject: Str, value: Str) {
  claim @value(source, subject) == value
  claim has_same_claims_apart_from(self, old self, source, subject)
  claim identical(@confirmed, old @confirmed) and identical(@declared, old @declared)

  edit values = @by_source.get_or_insert(source, Map())
  values[subject] = value
}

// Records a subject's true value, which no source needs to have given. Confirming the subject again
// replaces it.
pub fn Claims.confirm(edit self, subject: Str, value: Str) {
  claim @confirmed.get(subject) == value
  claim every other: Text {
    other == subject or @confirmed.get(other) == (old @confirmed).get(other)
  }

  claim identical(@by_source, old @by_source) and identical(@declared, old @declared)

  @confirmed[subject] = value
}

// Declares that a source copies another, besides any that it's already declared to copy. It fails
// if the source would copy itself, directly or through others, or is first-hand.
pub fn Claims.declare_copier(edit self, source: Str, original: Str) fails Refusal {
  claim fails == (old @declared).refuses_copier(source, original)
  claim if fails { identical(self, old self) }
  claim if succeeds { @declared.is_with_copier(old @declared, source, original) }
  claim identical(@by_source, old @by_source) and identical(@confirmed, old @confirmed)

  @declared.add_copier(source, original)
}

// Declares that a source copies nobody, though others may copy it. It fails for a declared copier.
pub fn Claims.declare_first_hand(edit self, source: Str) fails Refusal {
  claim fails == (old @declared).originals.has_any(source)
  claim if fails { identical(self, old self) }
  claim if succeeds { @declared.is_with_first_hand(old @declared, source) }
  claim identical(@by_source, old @by_source) and identical(@confirmed, old @confirmed)

  @declared.add_first_hand(source)
}

// Makes a source neither first-hand nor a declared copier. Those that copy it still do, and its
// claims stay.
pub fn Claims.withdraw_declarations(edit self, source: Str) {
  claim @declared.is_without(old @declared, source)
  claim identical(@by_source, old @by_source) and identical(@confirmed, old @confirmed)

  @declared.withdraw(source)
}

// Gives a source a new name, in its claims and in every declaration. If that name is in use, the
// two become one source. It fails if they give different values for a subject, or else if that
// source would copy itself, or be both first-hand and a copier.
pub fn Claims.rename_source(edit self, old_name: Str, new_name: Str) fails Conflict | Refusal {
  spec differ = (old self).differ(old_name, new_name)
  claim fails == (differ or (old @declared).refuses_rename(old_name, new_name))
  claim if differ {
    fails Conflict(conflict) and (old self).is_first_conflict(conflict, old_name, new_name)
  }

  claim if fails or old_name == new_name { identical(self, old self) }
  claim if succeeds { @is_renamed(old self, old_name, new_name) }
  claim if succeeds { @declared.is_renamed(old @declared, old_name, new_name) }
  claim identical(@confirmed, old @confirmed)

  // No claim is lost.
  claim every source: Text {
    every subject: Text {
      if (old self).value(source, subject) is some(value) {
        @value(source, subject) == value
          or (source == old_name and @value(new_name, subject) == value)
      }
    }
  }

  if old_name == new_name { return }
  if @first_conflict(old_name, new_name) is some(conflict) { fail conflict }
  @declared.rename(old_name, new_name)

  moved = @by_source.swap_remove(old_name) else return
  if edit @by_source.get(new_name) is some(values) {
    add_values(edit values, moved)
  } else {
    @by_source[new_name] = moved
  }
}

// Returns some sources' claims, the confirmations of their subjects, and these declarations.
internal fn Claims.only(self, sources: [Text], take declared: Declarations) -> Claims {
  by_source = Map.of(sources, source => (source, @by_source[source]))
  var confirmed = Map<Text, Text>()
  for _, values in by_source {
    for subject, _ in values {
      if @confirmed.get(subject) is some(truth) { confirmed[subject] = truth }
    }
  }

  Claims { by_source, confirmed, declared }
}

fn add_values(edit values: Map<Text, Text>, more: Map<Text, Text>) {
  claim every subject: Text {
    values.get(subject) == (more.get(subject) else (old values).get(subject))
  }

  for subject, value in more { values[subject] = value }
}

fn Claims.first_conflict(self, old_name: Str, new_name: Str) -> Conflict? {
  claim (result is not none) == @differ(old_name, new_name)
  claim if result is some(conflict) { @is_first_conflict(conflict, old_name, new_name) }

  ours = try @by_source.get(old_name)
  theirs = try @by_source.get(new_name)
  disputed = ours.filter((subject, value) => theirs.get(subject) is some(other) and other != value)
  subject = try disputed.keys().min()
  Conflict { old_name, new_name, subject, old_value: ours[subject], new_value: theirs[subject] }
}

// Whether the user or any source has spoken about a subject.
pub spec fn Claims.is_known(self, subject: Str) -> Bool {
  @confirmed.has(subject) or any source, _ in @by_source { @value(source, subject) is not none }
}

// Whether the user has spoken about a subject, or two sources that aren't kin.
pub spec fn Claims.can_check(self, subject: Str) -> Bool {
  @confirmed.has(subject) or any first: Text {
    any second: Text {
      first != second
        and not @declared.are_kin(first, second)
        and @value(first, subject) is not none
        and @value(second, subject) is not none
    }
  }
}

// Whether two sources give different values for some subject that both mention.
pub spec fn Claims.differ(self, first: Str, second: Str) -> Bool {
  any subject: Text {
    @value(first, subject) is some(ours)
      and @value(second, subject) is some(theirs)
      and ours != theirs
  }
}

// Whether the user confirmed another value.
pub spec fn Claims.is_refuted(self, subject: Str, value: Str) -> Bool {
  @confirmed.get(subject) is some(truth) and truth != value
}

// Whether the user confirmed a value that no source gave, and two first-hand sources gave the same
// wrong one.
pub spec fn Claims.is_common_mistake(self, subject: Str) -> Bool {
  @confirmed.get(subject) is some(truth)
    and (every source: Text { @value(source, subject) != truth })
    and any first: Text {
      any second: Text {
        @declared.are_both_first_hand(first, second)
          and @value(first, subject) is some(wrong)
          and @value(second, subject) == wrong
      }
    }
}

// Whether two sources that give the same value have more than one source's word for it.
pub spec fn Claims.can_second(self, first: Str, second: Str) -> Bool {
  @declared.are_both_first_hand(first, second)
    or (@differ(first, second) and not @declared.are_kin(first, second))
}

// Whether it's refuted, or two sources that can second each other both give the same other value.
pub spec fn Claims.is_opposed(self, subject: Str, value: Str) -> Bool {
  @is_refuted(subject, value) or any first: Text {
    any second: Text {
      @value(first, subject) is some(other)
        and other != value
        and @value(second, subject) == other
        and @can_second(first, second)
    }
  }
}

// Whether two sources differ, and share no opposed value.
pub spec fn Claims.is_cleared(self, first: Str, second: Str) -> Bool {
  @differ(first, second) and every subject: Text {
    if @value(first, subject) is some(value) and @value(second, subject) == value {
      not @is_opposed(subject, value)
    }
  }
}

// The number of subjects that two sources both mention.
pub spec fn Claims.overlap(self, first: Str, second: Str) -> Int {
  ours = @by_source.get(first) else return 0
  theirs = @by_source.get(second) else return 0
  ours.count((subject, _) => theirs.has(subject))
}

// Whether two sources differ as a conflict says, and on no subject that sorts before its own.
spec fn Claims.is_first_conflict(self, conflict: Conflict, old_name: Str, new_name: Str) -> Bool {
  conflict.old_name == old_name
    and conflict.new_name == new_name
    and @value(old_name, conflict.subject) == conflict.old_value
    and @value(new_name, conflict.subject) == conflict.new_value
    and conflict.old_value != conflict.new_value
    and every subject: Text {
      if @value(old_name, subject) is some(ours) and @value(new_name, subject) is some(theirs) {
        ours == theirs or conflict.subject <= subject
      }
    }
}

// Whether these are the sources and claims in `before`, with `to` in place of `from`.
spec fn Claims.is_renamed(self, before: Claims, from: Str, to: Str) -> Bool {
  every source: Text {
    if source == to {
      @by_source.has(to) == (before.by_source.has(from) or before.by_source.has(to))
        and every subject: Text {
          @value(to, subject) == (before.value(from, subject) else before.value(to, subject))
        }
    } else if source == from {
      not @by_source.has(from)
    } else {
      identical(@by_source.get(source), before.by_source.get(source))
    }
  }
}

spec fn has_same_claims_apart_from(a: Claims, b: Claims, source: Str, subject: Str) -> Bool {
  every who: Text {
    every what: Text {
      (who == source and what == subject) or a.value(who, what) == b.value(who, what)
    }
  }
}
