// The rules on kin, groups, common mistakes and opposed values, worked out from the claims in the
// plainest way.
import copycat { Claims }

// Returns all that a source copies, directly or through others.
pub fn ancestors(claims: Claims, source: Str) -> List<Text> {
  var found = claims.declared.originals.of(source), at = 0
  while at < found.size {
    for original in claims.declared.originals.of(found[at]) { found.push_unique(original) }
    at += 1
  }

  found
}

pub fn are_kin(claims: Claims, first: Str, second: Str) -> Bool {
  (ours, theirs) = (ancestors(claims, first), ancestors(claims, second))
  first != second and (ours.has(second) or theirs.has(first) or ours.any(each => theirs.has(each)))
}

pub fn are_both_first_hand(claims: Claims, first: Str, second: Str) -> Bool {
  first != second
    and claims.declared.first_hand.has(first)
    and claims.declared.first_hand.has(second)
}

fn are_joined(claims: Claims, first: Str, second: Str) -> Bool {
  claims.declared.originals.has(first, second)
    or claims.declared.originals.has(second, first)
    or (claims.by_source.get(first) is some(ours)
      and ours.any((subject, _) => claims.value(second, subject) is not none))
}

// Returns each group's own claims, confirmations and declarations.
pub fn groups(claims: Claims) -> List<Claims> {
  declared = claims.declared
  names =
    claims.by_source.keys() + declared.originals.targets.keys() + declared.copiers.targets.keys()
  var done = List<Text>(), all = List<Claims>()
  for first in claims.by_source.keys() {
    if done.has(first) { continue }
    var members: List<Text> = [first], group = Claims.new()
    while names.first_where(
      name => not members.has(name) and members.any(each => are_joined(claims, name, each))
    ) is some(next) {
      members.push(next)
    }

    for name in members {
      if declared.first_hand.has(name) { group.declare_first_hand(name) }
      for original in declared.originals.of(name) { group.declare_copier(name, original) }
      for subject, value in claims.by_source.get(name) else continue {
        group.add(name, subject, value)
        if claims.confirmed.get(subject) is some(truth) { group.confirm(subject, truth) }
      }
    }

    done.append(members)
    all.push(group)
  }

  all
}

pub fn is_common_mistake(claims: Claims, subject: Str) -> Bool {
  truth = claims.confirmed.get(subject) else return false
  sources = claims.by_source.keys()
  sources.all(source => claims.value(source, subject) != truth) and sources.any(first => {
    wrong = claims.value(first, subject) else return false
    sources.any(second => {
      claims.value(second, subject) == wrong and are_both_first_hand(claims, first, second)
    })
  })
}

fn differ(claims: Claims, first: Str, second: Str) -> Bool {
  claims.by_source[first].any((subject, ours) => {
    claims.value(second, subject) is some(theirs) and theirs != ours
  })
}

fn can_second(claims: Claims, first: Str, second: Str) -> Bool {
  are_both_first_hand(claims, first, second)
    or (differ(claims, first, second) and not are_kin(claims, first, second))
}

fn is_opposed(claims: Claims, subject: Str, value: Str) -> Bool {
  if claims.confirmed.get(subject) is some(truth) and truth != value { return true }
  sources = claims.by_source.keys()
  sources.any(first => {
    other = claims.value(first, subject) else return false
    other != value and sources.any(second => {
      claims.value(second, subject) == other and can_second(claims, first, second)
    })
  })
}

// Whether two sources differ, and share no opposed value.
pub fn is_cleared(claims: Claims, first: Str, second: Str) -> Bool {
  differ(claims, first, second) and not claims.by_source[first].any((subject, value) => {
    claims.value(second, subject) == value and is_opposed(claims, subject, value)
  })
}
