// Small pages that each repeat part of one directory don't win its mistakes for it.
import copycat { Claims, Options, Report, Verdict, analyze }
import ../support/directories { good_sources, numbered, true_value }
import ../support/helpers { accuracy, members, pair, share, wrong_answers }
import ../support/worlds { Clan, Plan }

test "pages that hardly overlap each other don't win their directory's mistakes" {
  var claims = good_sources(1000)
  for subject in 0..1000 {
    value = if subject % 10 >= 7 { "wrong{subject}" } else { "true{subject}" }
    claims.add("CityList", "{subject}", value)
    for step in [29, 31, 37, 41] {
      claims.add("Page{step}-{subject % step}", "{subject}", value)
    }
  }

  for subject in 0..each(0, 20) { claims.confirm("{subject}", "true{subject}") }
  report = analyze(claims)
  family = report.sources().filter(source => not source.starts_with("Good"))
  expect wrong_answers(report, 1000, true_value) == 0
    and members(report) == [family]
    and family.size == 139
}

test "180 drawn pages of fifty subjects don't win their directory's mistakes" {
  set_time_limit(120s)
  clans: List<Clan> = [Clan { copiers: 0, pages: 180 }]
  plan = Plan { loners: [0.9, 0.9, 0.9], clans, subjects: 1000 }
  expect plan.score(worlds: 20, confirmed: each(0, 20)).percent_right >= 97.0
}

// A plan's independent sources and its original are drawn first, so the pages are all that's added.
test "pages of any size that can be judged cost under 1% more than their directory alone" {
  set_time_limit(120s)
  (pages, page_size) = each((600, 5), (150, 10), (100, 30), (8, 250))
  (accuracy, values, confirmed) = (each(0.7, 0.9), each(2, 20), each(0, 20))
  plan = Plan { loners: [0.9, 0.9, 0.9], subjects: 300, values }
  options = Options { wrong_values: values - 1 }
  clan = Clan { accuracy, copiers: 0, page_size }
  alone = Plan { ..plan, clans: [clan] }.score(worlds: 2, confirmed, options)
  paged = Plan { ..plan, clans: [Clan { ..clan, pages }] }.score(worlds: 2, confirmed, options)
  expect paged.percent_right > alone.percent_right - 1.0
}

// Many of them agree with the large one throughout, but that's because both are right.
test "small independent sources aren't taken for a large one's extracts" {
  set_time_limit(120s)
  (large, small, values) = (each(0.7, 0.95), each(0.75, 0.95), each(2, 20))
  plan = Plan { loners: List.filled(400, small), subjects: 200, values, coverage: 0.03 }
  var world = plan.world(0)
  for _, listing in Plan { ..plan, loners: [large], coverage: 1.0 }.world(0).claims.by_source {
    for subject, value in listing { world.claims.add("large", subject, value) }
  }

  report = analyze(world.claims, Options { wrong_values: values - 1 })
  accused = report.sources().count(source => {
    report.pair("large", source)?.verdict is some(:suspected | :dependent)
  })

  by_counting = world.right_by_counting(report.sources(), ties: :won)
  expect accused <= 4 and F64(world.right_answers(report)) >= by_counting - 10.0
}

// Each extract repeats CityList on five subjects. A Page has one of its mistakes, and a Clean none.
fn small_pages(pages: Size, clean: Size) -> Claims {
  var claims = good_sources(200)
  for subject in 0..200 {
    value = if subject % 5 == 4 { "wrong{subject}" } else { "true{subject}" }
    claims.add("CityList", "{subject}", value)
    if subject / 5 < pages { claims.add("Page{subject / 5}", "{subject}", value) }
    for number in 0..clean {
      if subject % 40 == 5 * number { claims.add("Clean{number}", "{subject}", value) }
    }
  }

  claims
}

test "extracts are weighed together once they repeat twenty mistakes" {
  expect pair(analyze(small_pages(19, clean: 1)), "CityList", "Page0").chance is some(chance)
    and chance < 0.99

  report = analyze(small_pages(20, clean: 1))
  page = pair(report, "CityList", "Page0")
  expect page.chance == 1.0 and page.verdict == :dependent
  expect pair(report, "CityList", "Clean0").verdict == :suspected
  expect pair(report, "Good1", "Clean0").verdict == :independent
}

test "an extract is discounted to its directory, even if it's more accurate" {
  report = analyze(small_pages(20, clean: 1))
  expect accuracy(report, "Clean0") > accuracy(report, "CityList")
  expect share(report, "Clean0", "0") < 0.01 and share(report, "CityList", "0") > 0.99
}

fn expect_weak_cases_against(extracts: [Text], report: Report) {
  for extract in extracts {
    expect pair(report, "CityList", extract).chance is some(chance) and chance < 0.9
  }
}

fn expect_certain(verdict: Verdict, extracts: [Text], report: Report) {
  for extract in extracts {
    found = pair(report, "CityList", extract)
    expect found.chance == 1.0 and found.verdict == verdict
  }
}

test "extracts are only taken for copies if they err three quarters as often as their directory" {
  pages = numbered("Page", 20)

  // CityList is wrong on a fifth of its claims, and these on 20 of 130.
  above = analyze(small_pages(20, clean: 6))
  expect_certain(:dependent, pages, above)
  expect_certain(:suspected, numbered("Clean", 6), above)
  expect members(above) == [["CityList"] + pages] and wrong_answers(above, 200, true_value) == 0

  // Now it's 20 of 135.
  below = analyze(small_pages(20, clean: 7))
  expect_weak_cases_against(pages + numbered("Clean", 7), below)
  expect members(below).is_empty() and wrong_answers(below, 200, true_value) == 0
}

// The other pages repeat only nineteen mistakes.
test "a page that has a declaration is no extract" {
  var claims = small_pages(20, clean: 0)
  if each(false, true) {
    claims.declare_first_hand("Page0")
  } else {
    claims.declare_copier("Page0", "CityList")
  }

  expect_weak_cases_against(numbered("Page", 20), analyze(claims))
}

test "a first-hand directory's extracts are still taken for copies" {
  var claims = small_pages(20, clean: 0)
  claims.declare_first_hand("CityList")
  expect_certain(:dependent, numbered("Page", 20), analyze(claims))
}

test "pages that are too small to be judged stay undecided, and keep their votes" {
  report = analyze(small_pages(20, clean: 0), Options { min_overlap: 6 })
  expect members(report).is_empty()
  for page in numbered("Page", 20) {
    for other in report.sources() {
      if other != page { expect pair(report, page, other).verdict == :undecided }
    }

    for subject, _ in report.claims.by_source[page] { expect share(report, page, subject) == 1.0 }
  }
}
