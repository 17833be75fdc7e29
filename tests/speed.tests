// Large inputs of awkward shapes. These tests run out of time if the work grows faster than the
// input does.
import copycat { Claims, Refusal, analyze }

test "a directory with twenty thousand small copiers has its family listed in good time" {
  var claims = Claims.new()
  for subject in 0..100_000 {
    claims.add("directory", "{subject}", "x")
    claims.add("page {subject / 5}", "{subject}", "x")
    claims.confirm("{subject}", "a")
  }

  expect analyze(claims).families().map(family => family.sources.size) == [20_001]
}

test "comparing two sources takes time for the smaller one's claims only" {
  // The source with a mistake of its own is taken for the copier.
  worse = each("large", "small")
  var claims = Claims.new()
  for subject in 0..50_000 {
    claims.add("large", "{subject}", "a")
    if subject % 10_000 == 0 { claims.add("small", "{subject}", "a") }
  }

  claims.add(worse, "known", "x")
  claims.confirm("known", "a")
  report = analyze(claims)
  for _ in 0..50_000 {
    expect report.pair("large", "small")?.overlap == 5
    expect report.pair("small", "large")?.overlap == 5
  }
}

test "ten thousand declarations are analyzed in good time, whatever their shape" {
  shape = each(0..3)
  var claims = Claims.new()
  for source in 0..10_000 {
    for step in 0..3 { claims.add("{source}", "{source / 5 + step}", "a") }
    match shape {
      0 => claims.declare_copier("{source}", "unseen")
      1 => claims.declare_copier("{source}", "{source + 1}")
      _ if source % 2 == 0 => claims.declare_copier("{source}", "digest")
      else => claims.declare_copier("digest", "{source}")
    }
  }

  expect analyze(claims).families().map(family => family.sources.size) == [10_000]
}

test "twenty thousand sources are renamed in good time, in a chain or with one original" {
  is_chain = each(false, true)
  var claims = Claims.new(), wanted = Claims.new()
  for source in 1..=20_000 {
    original = if is_chain { source - 1 } else { 0 }
    claims.declare_copier("old {source}", "old {original}")
    wanted.declare_copier("new {source}", "new {original}")
  }

  for source in 0..=20_000 { claims.rename_source("old {source}", "new {source}") }
  expect claims == wanted
}

test "ten thousand groups are analyzed in good time, each with a declaration and a confirmation" {
  var claims = Claims.new()
  for group in 0..10_000 {
    for source in ["hall {group}", "copy {group}"] { claims.add(source, "{group}", "x") }
    claims.declare_copier("copy {group}", "hall {group}")
    claims.confirm("{group}", "a")
  }

  expect analyze(claims).families().size == 10_000
}

test "a chain of twenty thousand is declared in good time, from either end" {
  var claims = Claims.new()
  is_backward = each(false, true)
  for step in 0..20_000 {
    at = if is_backward { 19_999 - step } else { step }
    claims.declare_copier("{at + 1}", "{at}")
  }

  expect claims.declare_copier("0", "20000") fails Refusal { source: "0", reason: :copies_itself }
}
