// A few careful sources, against one sloppy source and its copies. The subjects are 1 to 100, and a
// source gives subject k the value "tk" unless it has a reason not to.
import copycat { Claims, Report }

pub const careful: List<Text> = ["atlas", "beacon", "compass", "digest", "echo"]

// "tk" throughout, apart from "xk" on the subjects up to `last_x`.
pub fn listing(last_x: Int) -> List<Text> {
  List.filled_by(100, at => if at < last_x { "x{at + 1}" } else { "t{at + 1}" })
}

pub fn add_source(edit claims: Claims, source: Str, values: [Text]) {
  for at, value in values { claims.correct(source, "{at + 1}", value) }
}

// `first` and its exact copies, in order of name.
pub fn sloppy(mirrors: Size) -> List<Text> {
  List.filled_by(mirrors + 1, at => if at == 0 { "first" } else { "mirror{at}" })
}

// Each careful source has one value that nobody else gives.
pub fn against_sloppy(careful_sources: Size, wrong_to: Int, mirrors: Size) -> Claims {
  var claims = Claims.new()
  for at, source in careful[..careful_sources] {
    add_source(edit claims, source, listing(0))
    claims.correct(source, "{100 - at}", "{source}'s own")
  }

  for source in sloppy(mirrors) { add_source(edit claims, source, listing(wrong_to)) }
  claims
}

pub fn lone_dissenter(mirrors: Size) -> Claims {
  var claims = against_sloppy(careful_sources: 0, wrong_to: 30, mirrors: mirrors)
  add_source(edit claims, "perfect", listing(0))
  claims
}

pub fn confirm_five(edit claims: Claims, letter: Str) {
  for subject in 1..=5 { claims.confirm("{subject}", "{letter}{subject}") }
}

pub fn answers(report: Report) -> List<Text> {
  List.filled_by(100, at => (report.answer("{at + 1}") else panic("no answer")).value)
}
