// Small pages that each repeat part of one directory don't win its mistakes for it.
import copycat { Options, Report, analyze }
import ./directories { good_sources, wrong_answers }
import ./helpers { accuracy, members, pair, share }
import ./worlds { Clan, Plan }

test "pages that hardly overlap each other don't win their directory's mistakes" {
  var claims = good_sources(1000)
  for subject in 0..1000 {
    value = if subject % 10 >= 7 { "wrong{subject}" } else { "true{subject}" }
    claims.add("CityList", "{subject}", value)
    for step in [29, 31, 37, 41] {
      claims.add("Page{step}-{subject % step}", "{subject}", value)
    }
  }

  for subject in 0..each(0, 20) { claims.confirm("{subject}", "true{subject}") }
  report = analyze(claims)
  family = report.sources().filter(source => not source.starts_with("Good"))
  expect wrong_answers(report) == 0 and members(report) == [family] and family.size == 139
}

test "nor do 180 drawn pages of fifty subjects" {
  set_time_limit(120s)
  clans: List<Clan> = [Clan { copiers: 0, pages: 180 }]
  plan = Plan { loners: [0.9, 0.9, 0.9], clans, subjects: 1000 }
  expect plan.score(worlds: 20, confirmed: each(0, 20)).percent_right >= 97.0
}

// A plan's independent sources and its original are drawn first, so the pages are all that's added.
test "pages of any size that can be judged cost under 1% more than their directory alone" {
  set_time_limit(120s)
  (pages, page_size) = each((600, 5), (150, 10), (100, 30), (8, 250))
  (accuracy, values, confirmed) = (each(0.7, 0.9), each(2, 20), each(0, 20))
  plan = Plan { loners: [0.9, 0.9, 0.9], subjects: 300, values }
  options = Options { wrong_values: values - 1 }
  clan = Clan { accuracy, copiers: 0, page_size }
  alone = Plan { ..plan, clans: [clan] }.score(worlds: 2, confirmed, options)
  paged = Plan { ..plan, clans: [Clan { ..clan, pages }] }.score(worlds: 2, confirmed, options)
  expect paged.percent_right > alone.percent_right - 1.0
}

// Many of them agree with the large one throughout, but that's because both are right.
test "small independent sources aren't taken for a large one's extracts" {
  set_time_limit(120s)
  (large, small, values) = (each(0.7, 0.95), each(0.75, 0.95), each(2, 20))
  plan = Plan { loners: List.filled(400, small), subjects: 200, values, coverage: 0.03 }
  var world = plan.world(0)
  for _, listing in Plan { ..plan, loners: [large], coverage: 1.0 }.world(0).claims.by_source {
    for subject, value in listing { world.claims.add("large", subject, value) }
  }

  report = analyze(world.claims, Options { wrong_values: values - 1 })
  accused = report.sources().count(source => {
    report.pair("large", source)?.verdict is some(:suspected | :dependent)
  })

  expect accused <= 4 and world.right_answers(report) >= world.right_by_counting(report) - 10
}

// Each page has five subjects, of which the directory gets the last wrong. One more has no mistake.
fn small_pages(count: Size) -> Report {
  var claims = good_sources(200)
  for subject in 0..200 {
    value = if subject % 5 == 4 { "wrong{subject}" } else { "true{subject}" }
    claims.add("CityList", "{subject}", value)
    if subject / 5 < count { claims.add("Page{subject / 5}", "{subject}", value) }
    if subject % 40 == 0 { claims.add("Lucky", "{subject}", value) }
  }

  analyze(claims)
}

test "extracts are weighed together once they repeat twenty mistakes" {
  expect pair(small_pages(19), "CityList", "Page0").chance is some(chance) and chance < 0.99

  report = small_pages(20)
  page = pair(report, "CityList", "Page0")
  expect page.chance == 1.0 and page.verdict == :dependent
  expect pair(report, "CityList", "Lucky").verdict == :suspected
  expect pair(report, "Good1", "Lucky").verdict == :independent
}

test "it's the extract that's discounted, even if it's more accurate" {
  report = small_pages(20)
  expect accuracy(report, "Lucky") > accuracy(report, "CityList")
  expect share(report, "Lucky", "0") < 0.01 and share(report, "CityList", "0") > 0.99
}
