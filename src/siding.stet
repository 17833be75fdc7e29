// Measures how often each source sides with those that lose a vote.
//
// A family's rivals lose together, and give the same value when they do. Sources that are just
// wrong only match by luck. Confirmed subjects are left out, since no vote decided them.
import ./mixups { Mixups }
import ./table { CandidateId, SourceId, SubjectId, Table }
import ./voting { Accuracies, Beliefs, Shares }

// Losing values match by luck if they do so less than this many times as often as expected. In
// simulations, 1.4 let very loose families keep their majority on yes-or-no questions.
pub const luck_ratio = 1.25

// These count the other sources' losing claims on one source's subjects. Each is weighted by its
// own source's rate of error, since a family's rivals are the ones that lose most often.
pub data Siding {
  // Those that this source gave too, and how many its own rate of error would make it.
  matches: F64 = 0.0,
  by_luck: F64 = 0.0,
}

pub fn Siding.is_beyond_luck(self) -> Bool { @matches > luck_ratio * @by_luck }

pub type Sidings = SideTable<SourceId, Siding>

// One candidate's votes that count. `errors` is the sum of their sources' rates of error.
data Side { voters: Int = 0, errors: F64 = 0.0, has_lost: Bool = false }

// One subject's votes. `mixups` is the sum over its losing claims of their weights and mix-ups.
data Contest { voters: Int, mixups: F64 }

pub fn measure(
  table: Table,
  mixups: Mixups,
  shares: Shares,
  beliefs: Beliefs,
  accuracies: Accuracies,
) -> Sidings {
  sides = find_sides(table, shares, beliefs, accuracies)
  contests = SideTable<SubjectId, Contest>.filled_by(table.subjects, subject => {
    var contest = Contest { voters: subject.candidates.sum(id => sides[id].voters), mixups: 0.0 }
    for id in subject.candidates {
      if sides[id].has_lost { contest.mixups += sides[id].errors * mixups[id] }
    }

    contest
  })

  var sidings = Sidings.filled(table.sources, Siding {})
  for id: SourceId, source in table.sources {
    edit siding = sidings[id]
    error = 1.0 - accuracies[id]
    for at, pick in source.picks {
      (side, contest) = (sides[pick], contests[table.candidates[pick].subject])

      // It takes a winner, a loser and a source that could side with either.
      if shares[id][at] == 0.0 or contest.voters < 3 { continue }
      own = if side.has_lost { error } else { 0.0 }
      siding.by_luck += error * (contest.mixups - own * mixups[pick])
      if side.has_lost { siding.matches += side.errors - own }
    }
  }

  sidings
}

fn find_sides(
  table: Table,
  shares: Shares,
  beliefs: Beliefs,
  accuracies: Accuracies,
) -> SideTable<CandidateId, Side> {
  var sides = SideTable<CandidateId, Side>.filled(table.candidates, Side {})
  for id: SourceId, source in table.sources {
    for at, pick in source.picks {
      if shares[id][at] == 0.0 { continue }
      sides[pick].voters += 1
      sides[pick].errors += 1.0 - accuracies[id]
    }
  }

  for subject in table.subjects {
    if subject.confirmed is not none { continue }
    highest = voting.highest_belief(subject, beliefs)
    for id in subject.candidates { sides[id].has_lost = highest > 2.0 * beliefs[id] }
  }

  sides
}
