// Copies of copies. The ends of a chain differ far more than its neighbors do, but they still share
// the first source's mistakes.
import copycat { Options }
import ../support/worlds { Clan, contest }

const chain = Clan { is_chain: true }

test "three independent sources beat a chain of ten, and are seldom accused" {
  set_time_limit(120s)
  score = contest(3, 0.9, chain).score(worlds: 200)
  expect score.percent_right >= 99.1 and score.false_accusations <= 2
}

test "two independent sources beat a chain of ten, as do three if there are few possible values" {
  set_time_limit(120s)
  (plan, least_right) =
    each((contest(2, 0.9, chain), 96.5), (contest(3, 0.9, chain, values: 5), 98.5))
  score = plan.score(worlds: 100)
  expect score.percent_right >= least_right and score.false_accusations <= 2
}

// Half of a chain slips on the same subjects, as if those were hard.
test "a loose chain on yes-or-no questions isn't taken for a crowd" {
  set_time_limit(120s)
  plan = contest(3, 0.9, Clan { ..chain, copy_rate: 0.8 }, values: 2)
  score = plan.score(worlds: 30, options: Options { wrong_values: 1 })
  expect score.percent_right >= 96.0 and score.false_accusations <= 1
}
