// Works out each claim's coincidence: the chance that its source would have made it without
// copying. That's high for a true value, and low for an unusual mistake.
import ./inputs { Inputs }
import ./opening { Trust }
import ./poll { Poll }
import ./table { CandidateId, SourceId, SubjectId, Table }
import ./voting { Accuracies, Beliefs, PerClaim, Shares, Witnessed }

// While confidence is capped, no source and no unconfirmed value has a better chance than this.
const highest_chance = 0.7

// Once the vote is trusted, the odds between a subject's values are raised to this power.
const sharpness = 4

// How many sources' worth of weight a source's own record gets, against what the others said, in
// deciding how tempting a mistake is.
const record_weight = 4.0

// It takes this many witnessed claims to judge a source by those alone.
const enough_witnessed = 10

// A value that's trusted this much is a right answer, if its subject is confirmed or witnessed.
const right_at = 0.99

pub data Rarity {
  coincidences: PerClaim,
  // For each candidate, whether it's taken to be a right answer.
  are_right: SideTable<CandidateId, Bool>,
  // The accuracy that each source is taken to have by itself.
  accuracies: Accuracies,
}

pub fn Rarity.new(inputs: Inputs, before: Poll, trust: Trust) -> Rarity {
  table = inputs.table
  Poll { shares, witnessed, beliefs, .. } = before
  trusted = match trust.in_values {
    :capped => capped(table, beliefs)
    :as_voted => beliefs
    :sharpened => sharpened(table, beliefs)
  }

  accuracies = match trust.in_values {
    :capped => Accuracies.filled(table.sources, highest_chance)
    :as_voted | :sharpened => records(table, trusted, witnessed)
  }

  crowd = Crowd.new(table, shares)
  var coincidences = PerClaim.new()
  for id: SourceId, source in table.sources {
    accuracy = accuracies[id]
    var own = List<F64>()
    for at, pick in source.picks {
      var if_false = (1.0 - accuracy) * inputs.mixups[pick]
      if trust.in_shares {
        if_false = crowd.temptation(table, pick, shares[id][at], if_false)
      }

      own.push(coincidence(trusted[pick], accuracy, if_false))
    }

    coincidences.push(own)
  }

  var are_right = SideTable<CandidateId, Bool>.new()
  for id: CandidateId, _ in table.candidates {
    are_right.push(trusted[id] >= right_at and voting.can_be_checked(table, witnessed, id))
  }

  Rarity { coincidences, are_right, accuracies }
}

// Careful sources can be discounted in the opening rounds, and if nobody else checks them, only
// their own long agreement can clear them. So a source with few witnessed claims is judged as if
// nobody copied.
pub fn records(table: Table, trusted: Beliefs, witnessed: Witnessed) -> Accuracies {
  if_independent = voting.mentioned_twice(table)
  Accuracies.filled_by(table.sources, source => {
    count = source.picks.count(pick => witnessed[table.candidates[pick].subject])
    checks = if count >= enough_witnessed { witnessed } else { if_independent }
    voting.accuracy(table, trusted, checks, source.picks)
  })
}

// How many independent sources gave each value and mentioned each subject.
type Crowd { voters: SideTable<CandidateId, F64>, mentions: SideTable<SubjectId, F64> }

fn Crowd.new(table: Table, shares: Shares) -> Crowd {
  var voters = SideTable<CandidateId, F64>.filled(table.candidates, 0.0)
  for id: SourceId, source in table.sources {
    for at, pick in source.picks { voters[pick] += shares[id][at] }
  }

  mentions = SideTable<SubjectId, F64>.filled_by(table.subjects, subject => {
    subject.candidates.sum(id => voters[id])
  })

  Crowd { voters, mentions }
}

// Raises the chance of a mistake that other independent sources made too, such as last year's
// opening time. `share` is the source's own part of the crowd, and `by_record` is the chance that
// its accuracy alone gives.
fn Crowd.temptation(self, table: Table, pick: CandidateId, share: F64, by_record: F64) -> F64 {
  // Neither the source nor the one that it may have copied counts as another.
  pair = share + 1.0
  alike = max(@voters[pick] - pair, 0.0)
  others = max(@mentions[table.candidates[pick].subject] - pair, 0.0)
  max((alike + record_weight * by_record) / (others + record_weight), by_record)
}

// `if_false` is the chance that the source would give the value by mistake. It's held to the chance
// of its giving the truth, so that a shared mistake never counts for less than a right answer.
fn coincidence(belief: F64, accuracy: F64, if_false: F64) -> F64 {
  belief * accuracy + (1.0 - belief) * min(if_false, accuracy)
}

fn capped(table: Table, take beliefs: Beliefs) -> Beliefs {
  for subject in table.subjects {
    if subject.confirmed is not none { continue }
    for id in subject.candidates { beliefs[id] = min(beliefs[id], highest_chance) }
  }

  beliefs
}

// Takes a clear favorite to be true, and leaves a close contest open.
fn sharpened(table: Table, take beliefs: Beliefs) -> Beliefs {
  for subject in table.subjects {
    total = subject.candidates.sum(id => beliefs[id].powi(sharpness))
    for id in subject.candidates { beliefs[id] = beliefs[id].powi(sharpness) / total }
  }

  beliefs
}
