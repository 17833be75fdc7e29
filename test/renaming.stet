// Renaming every one of ten thousand sources takes less time than one analysis. It's a script
// because tests have a simulated clock.
import copycat { Claims }
import random

const sources = 10_000

// Each source makes a hundred claims, and every second one copies the one before it.
fn make_claims() -> Claims {
  var rng = random.new(1), claims = Claims.new()
  for source in 0..sources {
    start = rng.below(100_000)
    for subject in start..start + 100 {
      value = if rng.chance(0.8) { 0 } else { 1 + rng.below(20) }
      claims.add("old {source}", "{subject}", "{value}")
    }

    if source % 2 == 1 { claims.declare_copier("old {source}", "old {source - 1}") }
  }

  claims
}

fn main() -> u8 {
  var claims = make_claims()
  start = Clock.monotonic()
  for source in 0..sources { claims.rename_source("old {source}", "new {source}") }
  renamed = Clock.monotonic()
  report = copycat.analyze(claims)
  (renaming, analysis) = (renamed - start, Clock.monotonic() - renamed)
  Console.print("renaming: {renaming}, analysis: {analysis}")

  if report.sources().count(name => name.starts_with("new ")) != sources {
    Log.line("not every source has its new name")
    return 1
  }

  if renaming < analysis { 0 } else { 1 }
}
