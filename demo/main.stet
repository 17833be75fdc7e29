// Ten directories agree on some wrong opening times, because nine of them copied the first.
import copycat { Claims, Report }

const places = [
  "bakery", "bank", "barber", "chemist", "florist", "garage", "grocer", "library", "museum", "pool",
]

// A dash means that the source doesn't list the place.
const listings = """
  CityList    6:15 9:00 10:00 8:30 9:30  7:00 8:00 11:45 10:00 5:50
  TownHall    7:00 9:00 10:00 8:30 9:30  7:30 8:00 10:00 10:00 6:30
  Gazette     7:00 9:30 10:00 8:30 9:00  7:00 8:00 10:00 -     6:30
  StreetWalk  7:00 9:00 -     8:00 9:30  7:00 8:00 10:00 11:00 6:30
  """

fn gather() -> Claims {
  var claims = Claims.new()
  for line in listings.lines() {
    words = line.words().list()
    for at, time in words[1..] {
      if time != "-" { claims.add(words[0], places[at], time) }
    }
  }

  original = copy claims.by_source["CityList"]
  for number in 1..=9 {
    for place, time in original { claims.add("Mirror{number}", place, time) }
  }

  // Somebody phoned the museum.
  claims.confirm("museum", "10:00")
  claims
}

fn print_answers(report: Report) {
  for answer in report.answers() {
    tally = answer.candidates.map(each => {
      counted = each.votes.sum(vote => vote.share)
      "{each.value} has {each.votes.size}, worth {counted.to_fixed(1)}"
    })

    time = answer.value.pad_start(5)
    Console.print(
      "{answer.subject.pad_end(8)} {time} {answer.basis.name.pad_end(9)} {tally.join("; ")}"
    )
  }
}

fn print_families(report: Report) {
  for family in report.families() {
    Console.print("\nA family: {family.sources.join(", ")}")
    for link in family.links {
      mistakes =
        link.shared.filter(each => each.is_mistake).map(each => "{each.subject} {each.value}")
      Console.print("  {link.first} and {link.second} are both wrong about {mistakes.join(", ")}")
    }
  }
}

fn main() {
  report = copycat.analyze(gather())
  print_answers(report)
  print_families(report)
}
