// Times the package on made-up claims. A quarter of the sources copy one that's 70% accurate, and
// the rest are independent. Its arguments are the numbers of sources, of subjects, and of claims by
// each source, and then what to declare, if anything.
import copycat { Claims }
import random

fn observe(accuracy: F64, edit rng: random.Rng) -> Int {
  if rng.chance(accuracy) { 0 } else { 1 + rng.below(20) }
}

// The true value is always 0.
fn make_claims(sources: Size, subjects: Size, mentions: Size) -> Claims {
  var rng = random.new(1), claims = Claims.new()
  original = List.filled_by(subjects, _ => observe(0.7, edit rng))
  for source in 0..sources {
    accuracy = 0.6 + 0.35 * rng.float()
    start = rng.below(subjects)
    for step in 0..mentions {
      subject = (start + step) % subjects
      is_copied = source % 4 == 0 and rng.chance(0.9)
      value = if is_copied { original[subject] } else { observe(accuracy, edit rng) }
      claims.correct("source {source}", "subject {subject}", "{subject}/{value}")
    }
  }

  claims
}

// Only `truth` fits the claims. The rest are shapes that could be slow.
type Shape = nothing | truth | first_hand | star | chain | pairs | digests

fn declare(edit claims: Claims, sources: Size, shape: Shape) {
  for source in 0..sources {
    name = "source {source}"
    match shape {
      :nothing => {}
      :truth if source % 4 == 0 => claims.declare_copier(name, "original")
      :truth | :first_hand => claims.declare_first_hand(name)
      :star => claims.declare_copier(name, "original")
      :chain => claims.declare_copier(name, "source {source - 1}")
      :pairs => claims.declare_copier(name, "original {source / 2}")
      :digests if source % 2 == 0 => claims.declare_copier(name, "digest")
      :digests => claims.declare_copier("digest", name)
    }
  }
}

fn main() -> u8 {
  args = Env.args()
  numbers = args.first_items(3).map(arg => Size.of(try arg.to_int()))
  [some(sources), some(subjects), some(mentions)] = numbers else return usage()
  if not 1 <= mentions <= subjects { return usage() }
  shape = Shape.from_name(args.get(3)?.utf8_lossy() else "nothing") else return usage()
  var claims = make_claims(sources, subjects, mentions)
  declare(edit claims, sources, shape)

  start = Clock.monotonic()
  report = copycat.analyze(claims)
  analyzed = Clock.monotonic()
  Console.print("analyze:  {analyzed - start}, settled: {report.has_settled()}")

  answers = report.answers()
  answered = Clock.monotonic()
  right = answers.count(answer => answer.value.ends_with("/0"))
  Console.print("answers:  {answered - analyzed}, {right} of {answers.size} right")

  sizes = report.families().map(family => family.sources.size)
  Console.print("families: {Clock.monotonic() - answered}, {sizes.size} with {sizes.sum()} sources")

  listed = Clock.monotonic()
  doubts = report.doubts()
  Console.print("doubts:   {Clock.monotonic() - listed}, {doubts.size} of them")
  0
}

fn usage() -> u8 {
  Log.line(
    "usage: bench SOURCES SUBJECTS CLAIMS_PER_SOURCE [{Shape.all.map(each => each.name).join("|")}]"
  )
  2
}
