import copycat { Claims, Pair, Report }

// Reads lines such as "atlas a b - c", which has a source's name and then its value for the
// subjects "0", "1", "2" and so on. A dash means that it doesn't mention the subject.
pub fn grid(text: Str) -> Claims {
  var claims = Claims.new()
  for line in text.lines() {
    words = line.words().list()
    for subject, value in words[1..] {
      if value != "-" { claims.correct(words[0], "{subject}", value) }
    }
  }

  claims
}

// The truth is "a" throughout. Each independent source makes its own mistakes.
pub fn with_copies(copies: Size) -> Claims {
  var text = """
    atlas   a a a a a b a a a a a c
    beacon  a a a a d a a a a e a a
    compass a a a a a a f a g a a a
    first   x y z a a a a a a a a a
    """

  for number in 0..copies { text.add("\ncopy{number} x y z a a a a a a a a a") }
  grid(text)
}

// Returns the answers' values, in the form of one of `grid`'s lines.
pub fn values(report: Report) -> Text {
  var answers = report.answers()
  answers.sort_by(answer => answer.subject.to_int() else panic("grid numbers its subjects"))
  answers.map(answer => answer.value).join(" ")
}

pub fn accuracy(report: Report, source: Str) -> F64 {
  report.accuracy(source) else panic("{source} made no claim")
}

pub fn pair(report: Report, first: Str, second: Str) -> Pair {
  report.pair(first, second) else panic("{first} and {second} aren't a pair")
}

pub fn share(report: Report, source: Str, subject: Str) -> F64 {
  answer = report.answer(subject) else panic("nobody mentioned {subject}")
  votes = answer.candidates.flat_map(candidate => candidate.votes)
  votes.first_where(vote => vote.source == source)?.share else panic("{source} didn't vote")
}

pub fn total_share(report: Report, subject: Str, value: Str) -> F64 {
  answer = report.answer(subject) else panic("no answer")
  candidate = answer.candidates.first_where(each => each.value == value) else panic("no such value")
  candidate.votes.sum(vote => vote.share)
}

pub fn members(report: Report) -> List<List<Text>> {
  report.families().map(family => family.sources)
}

// The truth is "yes" for an even subject, and "no" for an odd one.
pub fn yes_or_no(subject: Int, is_wrong: Bool = false) -> Text {
  if (subject % 2 == 0) != is_wrong { "yes" } else { "no" }
}

// Counts the wrong and missing answers for the subjects that are numbered below `subjects`.
pub fn wrong_answers(
  report: Report,
  subjects: Size,
  truth: fn(Int) -> Text,
  prefix: Str = "",
) -> Int {
  var wrong = 0
  for subject in 0..subjects {
    if report.answer("{prefix}{subject}")?.value != truth(subject) { wrong += 1 }
  }

  wrong
}

type Small = u8 where it < 8
type Value = u8 where it < 3

// Claims for a test to generate. With so few names, they often overlap and often agree.
pub data Sample { rows: List<(Small, Small, Value)>, confirmed: List<(Small, Value)> }

pub fn Sample.claims(self) -> Claims {
  var claims = Claims.new()
  for (source, subject, value) in @rows { claims.correct("s{source}", "{subject}", "{value}") }
  for (subject, value) in @confirmed { claims.confirm("{subject}", "{value}") }
  claims
}

// The same, with declarations. Those that are refused are left out, and some of their names make no
// claim.
pub data Declared { sample: Sample, copiers: List<(Small, Small)>, first_hand: List<Small> }

pub fn Declared.claims(self) -> Claims {
  var claims = @sample.claims()
  for source in @first_hand.first_items(3) { claims.declare_first_hand("s{source}") }
  for (source, original) in @copiers {
    claims.declare_copier("s{source}", "s{original}") catch _ {}
  }

  claims
}

// Four sources that often share a mistake about a confirmed subject. Each row has their values for
// one subject, and then the confirmed one.
pub data Checked { rows: List<([Value?; 4], Value?)> }

// The first `first_hand` of the sources are declared so.
pub fn Checked.claims(self, first_hand: Size) -> Claims {
  var claims = Claims.new()
  for source in 0..first_hand { claims.declare_first_hand("s{source}") }
  for subject, (values, truth) in @rows {
    if truth is some(value) { claims.confirm("{subject}", "{value}") }
    for source, given in values {
      if given is some(value) { claims.correct("s{source}", "{subject}", "{value}") }
    }
  }

  claims
}
