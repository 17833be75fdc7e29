// Chooses whether the first rounds doubt the plain vote.
//
// Doubt is how a family that has the majority gets found. But it also merges a crowd of good
// sources into one vote, which any dissenter can then match. So it needs a reason. A family's
// mistakes are opposed by sources that agree with each other, and a crowd's slips only match by
// luck.
import ./hearing { Hearing }
import ./mixups { Mixups }
import ./siding { luck_ratio }
import ./table { Table }
import ./voting { Beliefs }

// - wary: the first rounds doubt the vote.
// - trusting: they believe its answers, though copies may still have whole votes in it.
// - sure: they believe its shares too, so a mistake that many sources made is no surprise.
pub type Opening = wary | trusting | sure

// `beliefs` are from a vote in which only kin are discounted. Their matches are no reason for
// doubt, since a declared family doesn't have to be found.
pub fn Opening.choose(table: Table, hearing: Hearing, mixups: Mixups, beliefs: Beliefs) -> Opening {
  accuracies = voting.estimate_accuracies(table, beliefs, voting.mentioned_twice(table))

  // These count the pairs of sources that give the same losing value. Each is weighted by both
  // sources' rates of error, since a family's rivals are the ones that lose most often.
  var matches = 0.0, by_luck = 0.0
  for subject in table.subjects {
    highest = voting.highest_belief(subject, beliefs)
    all_slips = subject.candidates.sum(id => {
      hearing.voters(table, id).sum(voter => (1.0 - accuracies[voter]).powi(2))
    })

    for id in subject.candidates {
      if highest <= 2.0 * beliefs[id] { continue }
      errors = hearing.voters(table, id).map(voter => 1.0 - accuracies[voter])
      total = errors.sum()
      for error in errors {
        matches += error * (total - error)
        by_luck += error * (all_slips - error.powi(2)) * mixups[id]
      }
    }
  }

  // With no match at all, the rule on opposed values already protects the sources that differ.
  if 0.0 < matches < luck_ratio * by_luck { :trusting } else { :wary }
}
