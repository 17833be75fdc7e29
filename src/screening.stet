// Finds the core of a group: the sources that have something of their own to say.
//
// The first rounds decide whom to believe, and the rest can only mislead them. Exact copies and
// extracts outvote better sources. Useless ones oppose true values, and make every mistake look
// like luck. So the estimate starts from the core's.
import ./copying { Grounds }
import ./mixups { Mixups }
import ./options { Options }
import ./repeats
import ./siding
import ./table { SourceId, Table }
import ./voting { Accuracies, Shares }

// A source is no better than guessing if it's right less than this much more often.
const guessing_margin = 0.05

// Many guesses outvote a few good sources, until the votes have been weighted a couple of times.
const recounts = 2

// `shares` and `starting` are those of the first vote.
pub fn core(
  table: Table,
  mixups: Mixups,
  grounds: Grounds,
  take shares: Shares,
  starting: Accuracies,
  options: Options,
) -> List<SourceId> {
  proved require table.is_whole()

  twins = repeats.find_twins(table, grounds.standings, options)
  for id: SourceId, source in table.sources {
    if twins[id] or grounds.extracts[id] is not none {
      shares[id] = List.filled(source.picks.size, 0.0)
    }
  }

  witnessed = voting.mentioned_twice(table)
  var beliefs = voting.estimate_beliefs(table, starting, shares, options)
  var accuracies = voting.estimate_accuracies(table, beliefs, witnessed)
  for _ in 0..recounts {
    beliefs = voting.estimate_beliefs(table, accuracies, shares, options)
    accuracies = voting.estimate_accuracies(table, beliefs, witnessed)
  }

  // A poor family's rivals seem no better than guessing either, but they agree with each other.
  guessing = 1.0 / (F64(options.wrong_values) + 1.0) + guessing_margin
  sidings = siding.measure(table, mixups, shares, beliefs, accuracies)

  // Without the extracts that aren't copied, a source would face only those that differ from it.
  extracted = repeats.find_extracted(table, grounds.extracts, beliefs)
  table.source_ids().filter(id => {
    is_copied = grounds.extracts[id] is not none
      and repeats.originals(table, id).any(original => extracted[original])
    is_useless = accuracies[id] < guessing and not sidings[id].is_beyond_luck()
    not (twins[id] or is_copied or is_useless)
  })
}
