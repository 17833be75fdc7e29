// Holds rounds until the estimates settle. Each of them depends on the others, so a round works
// them all out again from the last one's vote. strategy.stet chooses where the rounds start.
import ./background { Background }
import ./copying { Grounds }
import ./inputs { Inputs }
import ./opening { Opening }
import ./opposition
import ./options { Options, Positive }
import ./poll { Poll }
import ./ranking { Ranking }
import ./rarity
import ./table { Table }
import ./voting { Accuracies, Beliefs }

// After this many rounds the ranks stay as they are, or two sources of nearly the same accuracy
// could trade places forever.
const ranking_rounds = 10

// A vote has collapsed if, for most sources, the answers that they're judged by have less chance
// than this on average.
const least_lead = 0.7

// What the latest round found.
pub data Estimate {
  // What the poll's shares and witnesses were worked out from.
  grounds: Grounds,
  // The accuracies that the votes were counted with, which are those of the round before.
  weights: Accuracies,
  poll: Poll,
  has_settled: Bool = false,
  // How many rounds it took.
  rounds: Positive = 1,
}

// What's true of the estimate after any round.
pub spec fn Estimate.follows_from(self, table: Table, options: Options) -> Bool {
  opposition.are_standings(@grounds.background.standings, table)
    and @grounds.ranks_all(table)
    and @grounds.ranking.hearing.is_fair(table)
    and voting.are_accuracies(@poll.accuracies, table, @poll.beliefs, @poll.witnessed)
    and voting.honors_confirmations(@poll.beliefs, table)
    and copying.are_shares(@poll.shares, table, table.sources.size, @grounds, options)
    and copying.are_witnessed(@poll.witnessed, table, table.sources.size, @grounds, options)
}

// Holds rounds, going on from the vote in `start`, until one of them moves nothing or they run out.
pub fn Estimate.settle(
  inputs: Inputs,
  take background: Background,
  take start: Poll,
  opening: Opening,
  max_rounds: Positive,
) -> Estimate {
  proved require opposition.are_standings(background.standings, inputs.table)
  claim result.follows_from(inputs.table, inputs.options) and result.rounds <= max_rounds

  first_ranking = Ranking.new(inputs.table, background.extract_sizes, start.accuracies)
  var estimate = hold_round(inputs, background, first_ranking, start, opening, 0)
  for round in 1..max_rounds {
    if estimate.has_settled { break }
    Estimate { grounds, poll, .. } = take estimate
    ranking = if round < ranking_rounds {
      Ranking.new(inputs.table, grounds.background.extract_sizes, poll.accuracies)
    } else {
      take grounds.ranking
    }

    estimate = hold_round(inputs, take grounds.background, ranking, poll, opening, round)
  }

  estimate
}

fn hold_round(
  inputs: Inputs,
  take background: Background,
  take ranking: Ranking,
  take before: Poll,
  opening: Opening,
  round: Int,
) -> Estimate {
  proved require opposition.are_standings(background.standings, inputs.table)
  proved require ranking.covers(inputs.table) and round >= 0
  claim result.follows_from(inputs.table, inputs.options) and result.rounds == round + 1

  trust = opening.trust(round)
  grounds = Grounds.new(inputs, background, ranking, before, trust)
  next = Estimate.from_grounds(inputs.table, grounds, before.accuracies, inputs.options)
  has_settled = not trust.doubts_the_vote() and next.poll.is_close_to(before)
  Estimate { ..next, has_settled, rounds: round + 1 }
}

// Discounts the votes, counts them, and rates the sources by the result.
pub fn Estimate.from_grounds(
  table: Table,
  take grounds: Grounds,
  take weights: Accuracies,
  options: Options,
) -> Estimate {
  proved require table.is_whole() and opposition.are_standings(grounds.background.standings, table)
  proved require grounds.ranks_all(table) and grounds.ranking.hearing.is_fair(table)
  claim result.follows_from(table, options)

  (shares, witnessed) = copying.estimate_shares(table, grounds, options)
  poll = Poll.new(table, weights, shares, witnessed, options)
  Estimate { grounds, weights, poll }
}

// Whether nearly everyone is taken for a copy of everyone else, so that what most sources say
// counts for no more than any one's slip. That makes them all look inaccurate, and so all the more
// like copies, and no later round recovers.
pub fn Estimate.has_collapsed(self, table: Table) -> Bool {
  if not @poll.witnessed.items.has(true) { return true }

  // For each candidate, the chance of its subject's likeliest value.
  var leads = Beliefs.filled(table.candidates, 0.0)
  for subject in table.subjects {
    lead = voting.highest_belief(subject, @poll.beliefs)
    for id in subject.candidates { leads[id] = lead }
  }

  mean_leads = rarity.records(table, leads, @poll.witnessed).items
  2 * mean_leads.count(lead => lead < least_lead) > mean_leads.size
}
