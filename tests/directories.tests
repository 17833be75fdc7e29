// Directories whose true value for subject K is "trueK".
import copycat { Claims, Report }

pub fn numbered(name: Str, count: Size) -> List<Text> {
  List.filled_by(count, at => "{name}{at}").sorted()
}

// Three sources that each slip where the subject ends in their own number.
pub fn good_sources(subjects: Size) -> Claims {
  var claims = Claims.new()
  for subject in 0..subjects {
    for source in 0..3 {
      kind = if subject % 10 == source { "slip" } else { "true" }
      claims.add("Good{source}", "{subject}", "{kind}{subject}")
    }
  }

  claims
}

// Those three on 200 subjects, and ten mirrors that are wrong on forty.
pub fn mirrored_town() -> Claims {
  var claims = good_sources(200)
  for subject in 0..200 {
    kind = if subject % 10 >= 8 { "wrong" } else { "true" }
    for mirror in numbered("Mirror", 10) { claims.add(mirror, "{subject}", "{kind}{subject}") }
  }

  claims
}

pub fn wrong_answers(report: Report) -> Int {
  report.answers().count(answer => answer.value != "true{answer.subject}")
}

// Adds sources that write every value in a format of their own.
pub fn with_junk(take claims: Claims, sources: Size) -> Claims {
  for source in 0..sources {
    for subject in 0..200 {
      claims.add("Junk{source}", "{subject}", "junk{source}-{subject}")
    }
  }

  claims
}
