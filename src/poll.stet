// One count of the votes, and what it makes of the values and the sources.
import ./hearing { Hearing }
import ./inputs { Inputs }
import ./options { Options }
import ./table { Table }
import ./voting { Accuracies, Beliefs, Scores, Shares, Witnessed }

// Numbers that differ by no more than this are as good as the same.
const tolerance = 0.0001

pub data Poll { shares: Shares, witnessed: Witnessed, beliefs: Beliefs, accuracies: Accuracies }

// Counts the votes with each source's accuracy taken from `weights`, and rates the sources by the
// result.
pub fn Poll.new(
  table: Table,
  weights: Accuracies,
  take shares: Shares,
  take witnessed: Witnessed,
  options: Options,
) -> Poll {
  proved require table.is_whole()
  claim identical(result.shares, old shares) and identical(result.witnessed, old witnessed)
  claim voting.honors_confirmations(result.beliefs, table)
  claim voting.are_accuracies(result.accuracies, table, result.beliefs, result.witnessed)

  beliefs = voting.estimate_beliefs(table, weights, shares, options)
  accuracies = voting.estimate_accuracies(table, beliefs, witnessed)
  Poll { shares, witnessed, beliefs, accuracies }
}

// A plain vote is held before any pair is weighed, so any two sources can check each other.
pub fn Poll.plain(inputs: Inputs, weights: Accuracies, take shares: Shares) -> Poll {
  Poll.new(inputs.table, weights, shares, voting.mentioned_twice(inputs.table), inputs.options)
}

// The first vote is a plain one in which kin give way to each other. It doesn't rate the sources,
// since copies may have won it, so they keep the accuracies that they start with.
pub fn Poll.first(
  inputs: Inputs,
  take starting: Accuracies,
  hearing: Hearing,
  take given: Shares,
) -> Poll {
  shares = hearing.applied_to(inputs.table, given)
  beliefs = voting.estimate_beliefs(inputs.table, starting, shares, inputs.options)
  Poll { shares, witnessed: voting.mentioned_twice(inputs.table), beliefs, accuracies: starting }
}

// How the same votes would come out now that the sources have these accuracies, if nothing were
// confirmed.
pub fn Poll.scores(self, inputs: Inputs) -> Scores {
  voting.count_votes(inputs.table, @accuracies, @shares, inputs.options)
}

pub fn Poll.is_close_to(self, other: Poll) -> Bool {
  if not are_close(@accuracies.items, other.accuracies.items) { return false }
  if not are_close(@beliefs.items, other.beliefs.items) { return false }
  for at, own in @shares.items {
    if not are_close(own, other.shares.items[at]) { return false }
  }

  true
}

fn are_close(a: [F64], b: [F64]) -> Bool {
  for at, value in a {
    if (value - b[at]).abs() > tolerance { return false }
  }

  true
}
