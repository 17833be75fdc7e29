// Alternates between the estimates, each of which depends on the others, until they settle.
import ./options { Options }
import ./table { Table }
import ./voting { Accuracies, Beliefs }

// A round that moves no estimate by more than this is the last.
const tolerance = 0.0001

pub data Estimate { accuracies: Accuracies, beliefs: Beliefs, has_settled: Bool = false }

pub fn Estimate.new(table: Table, options: Options) -> Estimate {
  accuracies = Accuracies.filled(table.sources, voting.usual_accuracy)
  beliefs = voting.estimate_beliefs(table, accuracies, options)
  var estimate = Estimate { accuracies, beliefs }
  for _ in 0..options.max_rounds {
    estimate.improve(table, options)
    if estimate.has_settled { break }
  }

  estimate
}

fn Estimate.improve(edit self, table: Table, options: Options) {
  beliefs = voting.estimate_beliefs(table, @accuracies, options)
  accuracies = voting.estimate_accuracies(table, beliefs)
  @has_settled =
    are_close(accuracies.items, @accuracies.items) and are_close(beliefs.items, @beliefs.items)

  @beliefs = beliefs
  @accuracies = accuracies
}

fn are_close(a: [F64], b: [F64]) -> Bool {
  for at, value in a {
    if (value - b[at]).abs() > tolerance { return false }
  }

  true
}
