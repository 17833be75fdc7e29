// Which of the limits in README.md each kind of declaration settles, with nothing confirmed.
import ./worlds { Clan, Plan }

fn contest(loners: Size, accuracy: F64, clan: Clan, subjects: Size = 200) -> Plan {
  Plan { loners: List.filled(loners, accuracy), clans: [clan], subjects }
}

test "four first-hand sources beat a hundred declared copies that each repeat only half" {
  set_time_limit(120s)
  plan = contest(4, 0.85, Clan { copiers: 100, copy_rate: 0.5 })
  score = plan.score(worlds: 20, declaring: :both)
  expect score.percent_right >= 98.0 and score.false_accusations == 0
}

test "five nearly perfect sources beat a sloppy one once its loose copy is declared" {
  plan = contest(5, 0.99, Clan { copiers: 1, copy_rate: 0.95 })
  expect plan.score(worlds: 20).percent_right < 90.0
  score = plan.score(worlds: 20, declaring: :copiers)
  expect score.percent_right >= 99.0 and score.false_accusations == 0
}
