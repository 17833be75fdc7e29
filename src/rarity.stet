// Works out each claim's coincidence: the chance that its source would have made it without
// copying. That's high for a true value, and low for an unusual mistake.
//
// Which values are true isn't known yet, and either error feeds on itself. With too much trust in
// the vote, a family that has the majority looks as if it never makes a mistake. With too little,
// honest sources look like copiers for agreeing on the truth. So trust is raised over three rounds.
import ./options { Options }
import ./table { SourceId, Table }
import ./voting { Accuracies, Beliefs, PerClaim }

// In the first round, no source and no unconfirmed value is given a better chance than this.
const opening_trust = 0.7

// From the third round, the odds between a subject's values are raised to this power.
const sharpness = 4

pub fn coincidences(table: Table, beliefs: Beliefs, round: Int, options: Options) -> PerClaim {
  trusted = match round {
    0 => doubted(table, beliefs)
    1 => beliefs
    else => sharpened(table, beliefs)
  }

  accuracies = if round == 0 {
    Accuracies.filled(table.sources, opening_trust)
  } else {
    voting.estimate_accuracies(table, trusted)
  }

  var all = PerClaim.new()
  for id: SourceId, source in table.sources {
    accuracy = accuracies[id]
    if_false = (1.0 - accuracy) / F64(options.wrong_values)
    all.push(source.picks.map(pick => coincidence(trusted[pick], accuracy, if_false)))
  }

  all
}

// `if_false` is the chance that the source would give the value by mistake. It's held to the chance
// of its giving the truth, so that a shared mistake never counts for less than a right answer.
fn coincidence(belief: F64, accuracy: F64, if_false: F64) -> F64 {
  belief * accuracy + (1.0 - belief) * min(if_false, accuracy)
}

fn doubted(table: Table, take beliefs: Beliefs) -> Beliefs {
  for subject in table.subjects {
    if subject.confirmed is not none { continue }
    for id in subject.candidates { beliefs[id] = min(beliefs[id], opening_trust) }
  }

  beliefs
}

// Takes a clear favorite to be true, and leaves a close contest open.
fn sharpened(table: Table, take beliefs: Beliefs) -> Beliefs {
  for subject in table.subjects {
    total = subject.candidates.sum(id => beliefs[id].powi(sharpness))
    for id in subject.candidates { beliefs[id] = beliefs[id].powi(sharpness) / total }
  }

  beliefs
}
