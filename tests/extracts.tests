// Small pages that each repeat part of one directory don't win its mistakes for it.
import copycat { analyze }
import ./directories { good_sources, wrong_answers }
import ./helpers { members }
import ./worlds { Clan, Plan }

test "pages that hardly overlap each other don't win their directory's mistakes" {
  var claims = good_sources(1000)
  for subject in 0..1000 {
    value = if subject % 10 >= 7 { "wrong{subject}" } else { "true{subject}" }
    claims.add("CityList", "{subject}", value)
    for step in [29, 31, 37, 41] {
      claims.add("Page{step}-{subject % step}", "{subject}", value)
    }
  }

  for subject in 0..each(0, 20) { claims.confirm("{subject}", "true{subject}") }
  report = analyze(claims)
  family = report.sources().filter(source => not source.starts_with("Good"))
  expect wrong_answers(report) == 0 and members(report) == [family] and family.size == 139
}

test "nor do 180 drawn pages of fifty subjects" {
  set_time_limit(120s)
  clans: List<Clan> = [Clan { copiers: 0, pages: 180 }]
  plan = Plan { loners: [0.9, 0.9, 0.9], clans, subjects: 1000 }
  expect plan.score(worlds: 20, confirmed: each(0, 20)).percent_right >= 97.0
}
