// Small examples of the limits in README.md, and of what settles each.
import copycat { Claims, Options, analyze }
import ../support/directories { numbered }
import ../support/helpers { grid, members, values, wrong_answers, yes_or_no }
import ../support/listings {
  add_source, against_sloppy, answers, careful, confirm_five, listing, lone_dissenter, sloppy,
}

test "ten sources that never differ beat a lone dissenter, until some subjects are confirmed" {
  var claims = lone_dissenter(mirrors: 9)
  before = analyze(claims)
  expect answers(before) == listing(30) and members(before).is_empty()

  confirm_five(edit claims, "t")
  after = analyze(claims)
  expect answers(after) == listing(0) and members(after) == [sloppy(9)]
}

// Sources that never make a mistake look just like copies of each other, so nothing in the claims
// says which of these camps is the family, and the larger one wins.
test "confirmations decide between two camps that each always agree" {
  var text = "atlas a a a a a a a a a a\nbeacon a a a a a a a a a a\ncompass a a a a a a a a a a"
  for number in 0..10 { text.add("\ncopy{number} v w x y z a a a a a") }
  var claims = grid(text)
  expect values(analyze(claims)) == "v w x y z a a a a a"

  claims.confirm("0", "a")
  claims.confirm("1", "a")
  report = analyze(claims)
  expect values(report) == "a a a a a a a a a a"
  expect report.families().map(family => family.sources.size) == [10]
}

test "loose copies are exposed where one of them sides with a lone dissenter" {
  var claims = lone_dissenter(mirrors: 0)
  for number in 1..=4 {
    add_source(edit claims, "copy{number}", listing(30))
    for subject in [2 * number - 1, 2 * number] {
      claims.correct("copy{number}", "{subject}", "t{subject}")
    }
  }

  report = analyze(claims)
  expect answers(report) == listing(0)
  expect members(report) == [["copy1", "copy2", "copy3", "copy4", "first"]]
}

test "a copy with one slip is a second source's word, until some subjects are confirmed" {
  var claims = against_sloppy(careful_sources: 3, wrong_to: 40, mirrors: 9)
  claims.correct("mirror1", "50", "a slip")
  before = analyze(claims)
  expect answers(before) == listing(40) and members(before) == [careful[..3]]

  confirm_five(edit claims, "t")
  after = analyze(claims)
  expect answers(after) == listing(0) and members(after) == [sloppy(9)]
}

test "forty mirrors outvote three careful sources on their one mistake" {
  report = analyze(against_sloppy(careful_sources: 3, wrong_to: 1, mirrors: 40))
  expect answers(report) == listing(1) and members(report).is_empty()
}

test "a second mistake gives forty mirrors away, with or without a confirmation" {
  var claims = against_sloppy(careful_sources: 3, wrong_to: 2, mirrors: 40)
  expect answers(analyze(claims)) == listing(0)

  claims.confirm("1", "t1")
  expect answers(analyze(claims)) == listing(0)
}

// This is limit 15 in README.md.
test "sources that are nearly always wrong turn every yes and no round, until five are confirmed" {
  var claims = Claims.new()
  for subject in 0..200 {
    for good in 0..3 {
      claims.add("Good{good}", "{subject}", yes_or_no(subject, subject % 10 == good))
    }

    for liar in 0..4 {
      claims.add("Liar{liar}", "{subject}", yes_or_no(subject, subject % 20 != liar + 3))
    }
  }

  before = analyze(claims, Options { wrong_values: 1 })
  for subject in 0..5 { claims.confirm("{subject}", yes_or_no(subject)) }
  after = analyze(claims, Options { wrong_values: 1 })
  expect wrong_answers(before, 200, subject => yes_or_no(subject)) == 200
  expect wrong_answers(after, 200, subject => yes_or_no(subject)) == 0
  expect members(after) == [numbered("Liar", 4)]
}
