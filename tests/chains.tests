// Copies of copies. The ends of a chain differ far more than its neighbors do, but they still share
// the first source's mistakes.
import copycat { Options }
import ./worlds { Clan, Plan }

fn chain_against(loners: Size) -> Plan {
  Plan { loners: List.filled(loners, 0.9), clans: [Clan { is_chain: true }], subjects: 200 }
}

test "three independent sources beat a chain of ten, and are seldom accused" {
  set_time_limit(120s)
  score = chain_against(3).score(worlds: 200)
  expect score.percent_right >= 99.1 and score.false_accusations <= 2
}

test "so do two, and three on subjects with few possible values" {
  set_time_limit(120s)
  (plan, least_right) =
    each((chain_against(2), 96.5), (Plan { ..chain_against(3), values: 5 }, 98.5))
  score = plan.score(worlds: 100)
  expect score.percent_right >= least_right and score.false_accusations <= 2
}

// Half of a chain slips on the same subjects, as if those were hard.
test "a loose chain on yes-or-no questions isn't taken for a crowd" {
  set_time_limit(120s)
  clans: List<Clan> = [Clan { is_chain: true, copy_rate: 0.8 }]
  plan = Plan { ..chain_against(3), clans, values: 2 }
  score = plan.score(worlds: 30, options: Options { wrong_values: 1 })
  expect score.percent_right >= 96.0 and score.false_accusations <= 1
}
