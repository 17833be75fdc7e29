// Estimates the true values from the sources' accuracy, and their accuracy from the true values.
import ./options { Options }
import ./table { CandidateId, SourceId, Subject, SubjectId, Table }

// What a source is taken to be before its claims are looked at. That guess is worth a few claims,
// which keeps every accuracy above 0 and below 1.
pub const usual_accuracy = 0.8
const usual_accuracy_weight = 4.0

// A value has lost if another is more than this many times as likely. One that's only just behind
// hasn't, since nobody should be accused over a toss-up.
const losing_ratio = 2.0

// For each source, the chance that one of its claims is true.
pub type Accuracies = SideTable<SourceId, F64>

// For each candidate, the chance that it's the true value.
pub type Beliefs = SideTable<CandidateId, F64>

// For each candidate, the log of the factor by which its votes raise its odds.
pub type Scores = SideTable<CandidateId, F64>

// For each source, a number for each of its `picks`.
pub type PerClaim = SideTable<SourceId, List<F64>>

// For each claim, the share of it that looks like its source's own work: 1 if it's independent, and
// near 0 if copied.
pub type Shares = PerClaim

// Returns how much of a vote counts, given the claim's share.
//
// A first-hand source's shares are still worked out from the claims. Otherwise a family that's
// wrongly declared first-hand would pass for a crowd, which makes its shared mistakes look like
// common ones, and so would never be doubted.
pub fn counted(is_first_hand: Bool, share: F64) -> F64 {
  if is_first_hand { 1.0 } else { share }
}

// For each subject, whether two sources mention it that don't copy each other. If none do, their
// agreement says nothing about how accurate they are.
pub type Witnessed = SideTable<SubjectId, Bool>

// What's witnessed if nobody copies.
pub fn mentioned_twice(table: Table) -> Witnessed {
  Witnessed.filled_by(table.subjects, subject => {
    subject.candidates.sum(id => table.candidates[id].voters.size) > 1
  })
}

// Returns the log of the factor by which one independent vote raises its value's odds. A source
// that's worse than guessing is ignored, so that a vote never counts against its own value.
pub fn vote_strength(accuracy: F64, options: Options) -> F64 {
  max((F64(options.wrong_values) * accuracy / (1.0 - accuracy)).ln(), 0.0)
}

pub fn count_votes(
  table: Table,
  accuracies: Accuracies,
  shares: Shares,
  options: Options,
) -> Scores {
  var scores = Scores.filled(table.candidates, 0.0)
  for id: SourceId, source in table.sources {
    strength = vote_strength(accuracies[id], options)
    is_first_hand = table.kinship.is_first_hand(id)
    for at, pick in source.picks {
      scores[pick] += counted(is_first_hand, shares[id][at]) * strength
    }
  }

  scores
}

pub fn estimate_beliefs(
  table: Table,
  accuracies: Accuracies,
  shares: Shares,
  options: Options,
) -> Beliefs {
  proved require table.is_whole()
  claim honors_confirmations(result, table)

  scores = count_votes(table, accuracies, shares, options)
  var beliefs = Beliefs.filled(table.candidates, 0.0)
  for at, subject in table.subjects {
    invariant every id: CandidateId, candidate in table.candidates {
      if table.subjects[candidate.subject].confirmed is some(truth) {
        beliefs[id] == if id == truth and Int(candidate.subject) < at { 1.0 } else { 0.0 }
      }
    }

    if subject.confirmed is some(truth) {
      beliefs[truth] = 1.0
      continue
    }

    // The truth may be a value that nobody gave. Each of those has a score of 0.
    unclaimed = max(F64(options.wrong_values) + 1.0 - F64(subject.candidates.size), 0.0)

    // Scores are taken relative to the highest, so that `exp` can't overflow.
    var highest = 0.0
    for id in subject.candidates { highest = max(highest, scores[id]) }
    for id in subject.candidates { beliefs[id] = (scores[id] - highest).exp() }
    total = subject.candidates.sum(id => beliefs[id]) + unclaimed * (-highest).exp()
    for id in subject.candidates { beliefs[id] /= total }
  }

  beliefs
}

pub fn highest_belief(subject: Subject, beliefs: Beliefs) -> F64 {
  likeliest = subject.candidates.max_by(id => beliefs[id]) else panic("a subject has a candidate")
  beliefs[likeliest]
}

fn loses_to(belief: F64, rival: F64) -> Bool { rival > losing_ratio * belief }

// Whether a value has lost, which every rival of a confirmed one has.
pub fn has_lost(table: Table, beliefs: Beliefs, id: CandidateId) -> Bool {
  table.alternatives(id).any(rival => rival != id and loses_to(beliefs[id], beliefs[rival]))
}

pub type Lost = SideTable<CandidateId, Bool>

// Gives `has_lost` for every candidate, without going through a subject's values once for each.
pub fn find_lost(table: Table, beliefs: Beliefs) -> Lost {
  var lost = Lost.filled(table.candidates, false)
  for subject in table.subjects {
    highest = highest_belief(subject, beliefs)
    for id in subject.candidates { lost[id] = loses_to(beliefs[id], highest) }
  }

  lost
}

// A confirmed value is certain, and its rivals have no chance.
pub spec fn honors_confirmations(beliefs: Beliefs, table: Table) -> Bool {
  beliefs.items.size == table.candidates.size
    and every id: CandidateId, candidate in table.candidates {
      if table.subjects.get(Int(candidate.subject))?.confirmed is some(truth) {
        beliefs[id] == if id == truth { 1.0 } else { 0.0 }
      }
    }
}

// Judges each source by the disputes that the user has settled. Later rounds count those like any
// other subject, and by then a few of them are lost among the many that the first vote decided. So
// this is how a few confirmations choose between two camps.
pub fn starting_accuracies(table: Table) -> Accuracies {
  var accuracies = Accuracies.new()
  for id: SourceId, source in table.sources {
    var right = usual_accuracy * usual_accuracy_weight, judged = usual_accuracy_weight
    for pick in source.picks {
      subject = table.subjects[table.candidates[pick].subject]
      truth = subject.confirmed else continue
      if subject.candidates.size == 1 { continue }

      // A few of these would start it so low that its vote is ignored, and it might never recover.
      if table.kinship.is_first_hand(id) and table.is_common_mistake(pick) { continue }
      if pick == truth { right += 1.0 }
      judged += 1.0
    }

    accuracies.push(right / judged)
  }

  accuracies
}

// A source is judged only by its own claims, and only by those that can be checked.
pub fn estimate_accuracies(table: Table, beliefs: Beliefs, witnessed: Witnessed) -> Accuracies {
  claim are_accuracies(result, table, beliefs, witnessed)

  var accuracies = Accuracies.new()
  for id: SourceId, source in table.sources {
    accuracies.push(
      if table.kinship.is_first_hand(id) {
        first_hand_accuracy(table, beliefs, witnessed, source.picks)
      } else {
        accuracy(table, beliefs, witnessed, source.picks)
      }
    )
  }

  accuracies
}

// Common mistakes are taken for corrections, which are no fair sample. So they only cost their part
// of all the source's claims. If all can be checked, or none is common, that's the usual mean.
fn first_hand_accuracy(
  table: Table,
  beliefs: Beliefs,
  witnessed: Witnessed,
  picks: [CandidateId],
) -> F64 {
  claim identical(result, first_hand_accuracy_over(picks, table, beliefs, witnessed))

  rest = picks.filter(pick => not table.is_common_mistake(pick))
  part = (usual_accuracy_weight + F64(rest.size)) / (usual_accuracy_weight + F64(picks.size))
  accuracy(table, beliefs, witnessed, rest) * part
}

pub fn accuracy(table: Table, beliefs: Beliefs, witnessed: Witnessed, picks: [CandidateId]) -> F64 {
  claim identical(result, accuracy_over(checked(table, witnessed, picks), beliefs))

  var right = usual_accuracy * usual_accuracy_weight, judged = 0
  for at, pick in picks {
    invariant judged == checked(table, witnessed, picks[..at]).size
    invariant identical(right, total_right(checked(table, witnessed, picks[..at]), beliefs))

    if not can_be_checked(table, witnessed, pick) { continue }
    right += beliefs[pick]
    judged += 1
  }

  right / (usual_accuracy_weight + F64(judged))
}

// Whether a candidate's subject is confirmed or witnessed.
pub fn can_be_checked(table: Table, witnessed: Witnessed, id: CandidateId) -> Bool {
  claim result == is_checked(table, witnessed, id)

  subject = table.candidates[id].subject
  witnessed[subject] or table.subjects[subject].confirmed is not none
}

pub spec fn are_accuracies(
  accuracies: Accuracies,
  table: Table,
  beliefs: Beliefs,
  witnessed: Witnessed,
) -> Bool {
  accuracies.items.size == table.sources.size and every id: SourceId, _ in table.sources {
    identical(accuracies[id], accuracy_of(id, table, beliefs, witnessed))
  }
}

pub spec fn accuracy_of(id: SourceId, table: Table, beliefs: Beliefs, witnessed: Witnessed) -> F64 {
  picks = table.picks_of(id)
  if table.kinship.is_first_hand(id) {
    return first_hand_accuracy_over(picks, table, beliefs, witnessed)
  }

  accuracy_over(checked(table, witnessed, picks), beliefs)
}

spec fn first_hand_accuracy_over(
  picks: [CandidateId],
  table: Table,
  beliefs: Beliefs,
  witnessed: Witnessed,
) -> F64 {
  rest = picks.filter(pick => not table.is_marked_common(pick))
  accuracy_by_part(rest, picks, table, beliefs, witnessed)
}

// The mean chance of those of `rest` that can be checked, times the part of `picks` that it makes.
pub spec fn accuracy_by_part(
  rest: [CandidateId],
  picks: [CandidateId],
  table: Table,
  beliefs: Beliefs,
  witnessed: Witnessed,
) -> F64 {
  part = with_start(rest) / with_start(picks)
  accuracy_over(checked(table, witnessed, rest), beliefs) * part
}

// The number of some claims, and of those that every source starts with.
spec fn with_start(picks: [CandidateId]) -> F64 {
  usual_accuracy_weight + F64(min(picks.size, 1 << 48))
}

// The mean chance of some claims, after those that every source starts with.
pub spec fn accuracy_over(picks: [CandidateId], beliefs: Beliefs) -> F64 {
  total_right(picks, beliefs) / with_start(picks)
}

spec fn total_right(picks: [CandidateId], beliefs: Beliefs) -> F64 {
  last = picks.last() else return usual_accuracy * usual_accuracy_weight
  total_right(picks[..picks.size - 1], beliefs) + (beliefs.items.get(Int(last)) else 0.0)
}

pub spec fn checked(table: Table, witnessed: Witnessed, picks: [CandidateId]) -> [CandidateId] {
  picks.filter(pick => is_checked(table, witnessed, pick))
}

pub spec fn is_checked(table: Table, witnessed: Witnessed, id: CandidateId) -> Bool {
  candidate = table.candidates.get(Int(id)) else return false
  witnessed.items.get(Int(candidate.subject)) == true
    or table.subjects.get(Int(candidate.subject))?.confirmed is not none
}
