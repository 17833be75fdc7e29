// A few careful sources, against one sloppy source and its copies. The subjects are 1 to 100, and a
// source gives subject k the value "tk" unless it has a reason not to.
import copycat { Claims, Report, analyze }
import ../support/helpers { members }
import ../support/worlds { Plan }

const careful: List<Text> = ["atlas", "beacon", "compass", "digest", "echo"]

// "tk" throughout, apart from "xk" on the subjects up to `last_x`.
fn listing(last_x: Int) -> List<Text> {
  List.filled_by(100, at => if at < last_x { "x{at + 1}" } else { "t{at + 1}" })
}

fn add_source(edit claims: Claims, source: Str, values: [Text]) {
  for at, value in values { claims.correct(source, "{at + 1}", value) }
}

// `first` and its exact copies, in order of name.
fn sloppy(mirrors: Size) -> List<Text> {
  List.filled_by(mirrors + 1, at => if at == 0 { "first" } else { "mirror{at}" })
}

// Each careful source has one value that nobody else gives.
fn against_sloppy(careful_sources: Size, wrong_to: Int, mirrors: Size) -> Claims {
  var claims = Claims.new()
  for at, source in careful[..careful_sources] {
    add_source(edit claims, source, listing(0))
    claims.correct(source, "{100 - at}", "{source}'s own")
  }

  for source in sloppy(mirrors) { add_source(edit claims, source, listing(wrong_to)) }
  claims
}

fn lone_dissenter(mirrors: Size) -> Claims {
  var claims = against_sloppy(careful_sources: 0, wrong_to: 30, mirrors: mirrors)
  add_source(edit claims, "perfect", listing(0))
  claims
}

fn confirm_five(edit claims: Claims, letter: Str) {
  for subject in 1..=5 { claims.confirm("{subject}", "{letter}{subject}") }
}

fn answers(report: Report) -> List<Text> {
  List.filled_by(100, at => (report.answer("{at + 1}") else panic("no answer")).value)
}

test "one sloppy source doesn't beat five careful ones" {
  report = analyze(against_sloppy(careful_sources: 5, wrong_to: 35, mirrors: 0))
  expect answers(report) == listing(0) and members(report).is_empty()
  for at, first in report.sources() {
    for second in report.sources()[..at] {
      expect report.pair(first, second)?.verdict == :independent
    }
  }
}

test "a sloppy source and its mirror don't beat two careful ones" {
  report = analyze(against_sloppy(careful_sources: 2, wrong_to: 30, mirrors: 1))
  expect answers(report) == listing(0) and members(report) == [sloppy(1)]
  expect report.pair("atlas", "beacon")?.verdict == :independent
}

test "a sloppy source and nine mirrors don't beat three careful ones" {
  report = analyze(against_sloppy(careful_sources: 3, wrong_to: 40, mirrors: 9))
  expect answers(report) == listing(0) and members(report) == [sloppy(9)]
}

test "confirmations expose sources that only looked careful" {
  var claims = against_sloppy(careful_sources: 5, wrong_to: 35, mirrors: 0)
  confirm_five(edit claims, "x")
  report = analyze(claims)
  expect answers(report) == listing(35) and members(report) == [careful]
}

test "confirmations expose sources that differ far more often than they share a mistake" {
  var claims = against_sloppy(careful_sources: 5, wrong_to: 35, mirrors: 0)
  for at, source in careful {
    for slip in 0..5 {
      claims.correct(source, "{50 + 5 * at + slip}", "{source}'s own")
    }
  }

  confirm_five(edit claims, "x")
  expect members(analyze(claims)) == [careful]
}

test "loose copies are exposed where one of them sides with a lone dissenter" {
  var claims = lone_dissenter(mirrors: 0)
  for number in 1..=4 {
    add_source(edit claims, "copy{number}", listing(30))
    for subject in [2 * number - 1, 2 * number] {
      claims.correct("copy{number}", "{subject}", "t{subject}")
    }
  }

  report = analyze(claims)
  expect answers(report) == listing(0)
  expect members(report) == [["copy1", "copy2", "copy3", "copy4", "first"]]
}

test "ten sources that never differ beat a lone dissenter, until some subjects are confirmed" {
  var claims = lone_dissenter(mirrors: 9)
  before = analyze(claims)
  expect answers(before) == listing(30) and members(before).is_empty()

  confirm_five(edit claims, "t")
  after = analyze(claims)
  expect answers(after) == listing(0) and members(after) == [sloppy(9)]
}

test "a copy with one slip is a second source's word, until some subjects are confirmed" {
  var claims = against_sloppy(careful_sources: 3, wrong_to: 40, mirrors: 9)
  claims.correct("mirror1", "50", "a slip")
  before = analyze(claims)
  expect answers(before) == listing(40) and members(before) == [careful[..3]]

  confirm_five(edit claims, "t")
  after = analyze(claims)
  expect answers(after) == listing(0) and members(after) == [sloppy(9)]
}

test "forty mirrors outvote three careful sources on their one mistake" {
  report = analyze(against_sloppy(careful_sources: 3, wrong_to: 1, mirrors: 40))
  expect answers(report) == listing(1) and members(report).is_empty()
}

test "a second mistake gives forty mirrors away, with or without a confirmation" {
  var claims = against_sloppy(careful_sources: 3, wrong_to: 2, mirrors: 40)
  expect answers(analyze(claims)) == listing(0)

  claims.confirm("1", "t1")
  expect answers(analyze(claims)) == listing(0)
}

test "five drawn sources that are 99% right beat one that's 70% right" {
  set_time_limit(120s)
  plan = Plan { loners: [0.99, 0.99, 0.99, 0.99, 0.99, 0.7], subjects: 1000 }
  var right = 0
  for seed in 0..20 {
    world = plan.world(seed)
    right += world.right_answers(analyze(world.claims))
  }

  expect right * 100 >= 99 * 20 * plan.subjects
}
