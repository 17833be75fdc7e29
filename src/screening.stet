// Finds the core of a group: the sources that have something of their own to say.
//
// The first rounds decide whom to believe, and the rest can only mislead them. Exact copies and
// extracts outvote better sources. Useless ones oppose true values, and make every mistake look
// like luck. So the estimate starts from the core's.
import ./background { Background }
import ./inputs { Inputs }
import ./options { Options }
import ./poll { Poll }
import ./repeats
import ./siding
import ./table { SourceId }
import ./voting { Accuracies }

// A source is no better than guessing if it's right less than this much more often.
const guessing_margin = 0.05

// Many guesses outvote a few good sources, until the votes have been weighted a couple of times.
const recounts = 2

// On yes-or-no questions, a source is mostly wrong if it's clearly worse than guessing.
const mostly_wrong_below = 0.5 - guessing_margin

pub fn core(inputs: Inputs, background: Background, first: Poll) -> List<SourceId> {
  Inputs { table, options, .. } = inputs
  twins = repeats.find_twins(table, background.standings, options)
  repeating = table.source_ids().filter(id => twins[id] or background.extract_sizes[id] is not none)
  var shares = copy first.shares
  for id in repeating { shares[id] = List.filled(shares[id].size, 0.0) }

  var poll = recounted(inputs, Poll.plain(inputs, first.accuracies, shares))
  if may_be_upside_down(poll.accuracies, repeating, options) {
    // The repeats get a say in the first count, and none in the recounts.
    tipped = Poll.plain(inputs, first.accuracies, first.shares)
    poll = recounted(inputs, Poll { ..tipped, shares: poll.shares })
  }

  useless = find_useless(inputs, poll)

  // Without the extracts that aren't copied, a source would face only those that differ from it.
  has_copied_extracts = repeats.weigh_extracts(table, background.extract_sizes, poll.beliefs)
  table.source_ids().filter(id => {
    is_copied = background.extract_sizes[id] is not none
      and repeats.supersets(table, id).any(superset => has_copied_extracts[superset])
    not (twins[id] or is_copied or useless[id])
  })
}

fn find_useless(inputs: Inputs, poll: Poll) -> SideTable<SourceId, Bool> {
  guessing = 1.0 / (F64(inputs.options.wrong_values) + 1.0) + guessing_margin
  var useless = SideTable<SourceId, Bool>.filled_by(poll.accuracies.items, each => each < guessing)
  if not useless.items.has(true) { return useless }

  // A poor family's rivals seem no better than guessing either, but they agree with each other.
  sidings = siding.measure(inputs, poll)
  for id: SourceId, _ in inputs.table.sources {
    if sidings[id].matches.are_beyond_luck() { useless[id] = false }
  }

  useless
}

// Counts the same votes again, each time weighted by the accuracies that the last count gave.
fn recounted(inputs: Inputs, take poll: Poll) -> Poll {
  for _ in 0..recounts {
    Poll { shares, witnessed, accuracies, .. } = take poll
    poll = Poll.new(inputs.table, accuracies, shares, witnessed, inputs.options)
  }

  poll
}

// With two values, sources that are mostly wrong look just like ones that are mostly right. If the
// two sides are near in number, and it's the losing one that's repeated, the repeats tip the scale.
fn may_be_upside_down(accuracies: Accuracies, repeating: [SourceId], options: Options) -> Bool {
  if options.wrong_values != 1 { return false }
  losing_repeats = repeating.count(id => accuracies[id] < mostly_wrong_below)
  are_most_repeats_losing = losing_repeats > repeating.size - losing_repeats

  // The sides are counted without the repeats. Losers that are fewer than the winners by a third or
  // more have plainly lost, however often they're copied.
  losers = accuracies.items.count(each => each < mostly_wrong_below) - losing_repeats
  winners = accuracies.items.size - repeating.size - losers
  are_within_a_third = 3 * (winners - losers) < winners
  are_most_repeats_losing and are_within_a_third
}
