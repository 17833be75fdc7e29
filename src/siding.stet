// Measures how often sources side with those that lose a vote.
//
// A family's rivals lose together, and give the same value when they do. Sources that are just
// wrong only match by luck. So `count_all_matches` asks whether there may be a family at all, and
// `measure` asks of each source whether it's a rival.
import ./hearing { Hearing }
import ./inputs { Inputs }
import ./poll { Poll }
import ./table { CandidateId, SourceId, SubjectId, Table }
import ./voting { Accuracies, Beliefs, Lost, Shares }

// Losing values match by luck if they do so less than this many times as often as expected. In
// simulations, 1.4 let very loose families keep their majority on yes-or-no questions.
const luck_ratio = 1.25

// How often sources gave the same losing value, and how often they would by luck. Matches are
// weighted by rates of error, since a family's rivals are the ones that lose most often.
pub data Matches { found: F64 = 0.0, by_luck: F64 = 0.0 }

// Neither of these holds right at the limit, as when nothing was found and nothing was expected.
pub fn Matches.are_within_luck(self) -> Bool { @found < @limit() }
pub fn Matches.are_beyond_luck(self) -> Bool { @found > @limit() }

fn Matches.limit(self) -> F64 { luck_ratio * @by_luck }

// Counts the matches of all the sources together, in the first vote. This isn't the sum of what
// `measure` finds, in three ways:
// - It takes in confirmed subjects, since a shared mistake there is as much a sign of a family.
// - It's about pairs, so a match is weighted by both sources' rates of error, and not by one's.
// - It keeps the subjects that have only two voters, since it compares no source with the rest.
pub fn count_all_matches(inputs: Inputs, hearing: Hearing, first: Poll) -> Matches {
  Inputs { table, mixups, .. } = inputs
  accuracies = voting.estimate_accuracies(table, first.beliefs, first.witnessed)
  lost = voting.find_lost(table, first.beliefs)
  var matches = Matches {}
  for subject in table.subjects {
    all_slips = subject.candidates.sum(id => {
      hearing.voters(table, id).sum(voter => (1.0 - accuracies[voter]).powi(2))
    })

    for id in subject.candidates {
      if not lost[id] { continue }
      errors = hearing.voters(table, id).map(voter => 1.0 - accuracies[voter])
      total = errors.sum()
      for error in errors {
        matches.found += error * (total - error)
        matches.by_luck += error * (all_slips - error.powi(2)) * mixups[id]
      }
    }
  }

  matches
}

// What one source makes of the others' losing claims on its subjects.
pub data Siding {
  // The number of its own claims that lost.
  losses: Int = 0,
  // The others' on those subjects, and how many that would be if no subject were hard.
  company: F64 = 0.0,
  company_by_luck: F64 = 0.0,
  // Those that it gave too, each weighted by the other source's rate of error.
  matches: Matches = Matches {},
  // How many those would be by luck on just the subjects where it lost, and if it sided with the
  // losers as often as the rest of the sources do.
  by_luck_if_lost: F64 = 0.0,
  as_others: F64 = 0.0,
}

// Whether it sides with the losers `ratio` times as often as the rest, with two deviations to
// spare.
pub fn Siding.is_rival(self, ratio: F64) -> Bool {
  @matches.are_beyond_luck() and @matches.found > (ratio + 2.0 / F64(@losses).sqrt()) * @as_others
}

pub type Sidings = SideTable<SourceId, Siding>

// One candidate's votes that count. `errors` is the sum of their sources' rates of error.
data Side { voters: Int = 0, errors: F64 = 0.0 }

// One subject's votes. The last two are weighted sums over its losing claims: of their mix-ups, and
// of the number of other sources that gave the same value.
data Contest { voters: Int = 0, losers: Int = 0, mixups: F64 = 0.0, allies: F64 = 0.0 }

pub fn measure(inputs: Inputs, poll: Poll) -> Sidings {
  Inputs { table, mixups, .. } = inputs
  Poll { shares, beliefs, accuracies, .. } = poll
  sides = find_sides(table, shares, accuracies)
  lost = find_lost_by_vote(table, beliefs)
  contests = SideTable<SubjectId, Contest>.filled_by(table.subjects, subject => {
    var contest = Contest {}
    for id in subject.candidates {
      side = sides[id]
      contest.voters += side.voters
      if not lost[id] { continue }
      contest.losers += side.voters
      contest.mixups += side.errors * mixups[id]
      contest.allies += side.errors * F64(side.voters - 1)
    }

    contest
  })

  var sidings = Sidings.filled(table.sources, Siding {})
  for id: SourceId, source in table.sources {
    edit siding = sidings[id]
    error = 1.0 - accuracies[id]
    for at, pick in source.picks {
      (side, contest) = (sides[pick], contests[table.candidates[pick].subject])

      // It takes a winner, a loser and a source that could side with either.
      if shares[id][at] == 0.0 or contest.voters < 3 { continue }
      var others = copy contest
      if lost[pick] {
        matches = side.errors - error
        others.losers -= 1
        others.mixups -= error * mixups[pick]
        others.allies -= error * F64(side.voters - 1) + matches
        siding.losses += 1
        siding.matches.found += matches
        siding.by_luck_if_lost += others.mixups
        siding.company += F64(others.losers)
      }

      siding.matches.by_luck += error * others.mixups
      siding.as_others += others.allies / F64(contest.voters - 2)
      siding.company_by_luck += error * F64(others.losers)
    }
  }

  sidings
}

// Whether one source sides with another in most of its losses, as the links of a chain do. On a
// hard subject it sides with the winners more often than not. Kin are known, and don't count.
pub fn has_allies(table: Table, beliefs: Beliefs) -> Bool {
  lost = find_lost_by_vote(table, beliefs)

  // Among this many sources, luck can take the closest two this many deviations above a half.
  deviations = 2.0 * F64(table.sources.size).ln().sqrt()
  var together = SideTable<SourceId, Int>.filled(table.sources, 0)
  for id: SourceId, source in table.sources {
    losses = source.picks.filter(pick => lost[pick])
    enough = (F64(losses.size) + deviations * F64(losses.size).sqrt()) / 2.0
    others = losses.flat_map(pick => table.candidates[pick].voters)
    for other in others {
      together[other] += 1
      if F64(together[other]) > enough and other != id and not table.kinship.are_kin(id, other) {
        return true
      }
    }

    for other in others { together[other] = 0 }
  }

  false
}

// The values that lost a vote. A confirmed subject has none, since no vote decided it.
fn find_lost_by_vote(table: Table, beliefs: Beliefs) -> Lost {
  var lost = voting.find_lost(table, beliefs)
  for subject in table.subjects {
    if subject.confirmed is none { continue }
    for id in subject.candidates { lost[id] = false }
  }

  lost
}

fn find_sides(
  table: Table,
  shares: Shares,
  accuracies: Accuracies,
) -> SideTable<CandidateId, Side> {
  var sides = SideTable<CandidateId, Side>.filled(table.candidates, Side {})
  for id: SourceId, source in table.sources {
    for at, pick in source.picks {
      if shares[id][at] == 0.0 { continue }
      sides[pick].voters += 1
      sides[pick].errors += 1.0 - accuracies[id]
    }
  }

  sides
}
