// Directories whose true value for subject K is "trueK".
import copycat { Claims }

pub fn true_value(subject: Int) -> Text { "true{subject}" }

pub fn numbered(name: Str, count: Size) -> List<Text> {
  List.filled_by(count, at => "{name}{at}").sorted()
}

// Three sources that each slip where the subject ends in their own number.
pub fn good_sources(subjects: Size) -> Claims {
  var claims = Claims.new()
  for subject in 0..subjects {
    for source in 0..3 {
      kind = if subject % 10 == source { "slip" } else { "true" }
      claims.add("Good{source}", "{subject}", "{kind}{subject}")
    }
  }

  claims
}

// Those three on 200 subjects, and ten mirrors that are wrong on forty.
pub fn mirrored_town() -> Claims {
  var claims = good_sources(200)
  for subject in 0..200 {
    kind = if subject % 10 >= 8 { "wrong" } else { "true" }
    for mirror in numbered("Mirror", 10) { claims.add(mirror, "{subject}", "{kind}{subject}") }
  }

  claims
}

// Adds sources that write every value in a format of their own.
pub fn with_junk(take claims: Claims, sources: Size) -> Claims {
  for source in 0..sources {
    for subject in 0..200 {
      claims.add("Junk{source}", "{subject}", "junk{source}-{subject}")
    }
  }

  claims
}

// Eight guides carry the same outdated value for forty subjects, and otherwise slip by turns. The
// first `first_hand` of them are declared so.
pub fn guides(first_hand: Size, corrected: Size) -> Claims {
  var claims = Claims.new()
  for guide in 0..8 {
    if guide < first_hand { claims.declare_first_hand("guide{guide}") }
    for subject in 0..2000 {
      kind = if subject < 40 { "old" } else if subject % 20 == guide { "slip" } else { "true" }
      claims.add("guide{guide}", "{subject}", "{kind}{subject}")
    }
  }

  for subject in 0..corrected { claims.confirm("{subject}", "true{subject}") }
  claims
}
