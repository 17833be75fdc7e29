// The rule on opposed values, worked out from the claims in the plainest way.
import copycat { Claims }

fn differ(claims: Claims, first: Str, second: Str) -> Bool {
  claims.by_source[first].any((subject, ours) => {
    claims.value(second, subject) is some(theirs) and theirs != ours
  })
}

fn is_opposed(claims: Claims, subject: Str, value: Str) -> Bool {
  if claims.confirmed.get(subject) is some(truth) and truth != value { return true }
  sources = claims.by_source.keys()
  sources.any(first => {
    other = claims.value(first, subject) else return false
    other != value and sources.any(second => {
      claims.value(second, subject) == other and differ(claims, first, second)
    })
  })
}

// Whether two sources differ, and share no opposed value.
pub fn is_cleared(claims: Claims, first: Str, second: Str) -> Bool {
  differ(claims, first, second) and not claims.by_source[first].any((subject, value) => {
    claims.value(second, subject) == value and is_opposed(claims, subject, value)
  })
}
