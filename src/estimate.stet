// Alternates between the estimates, each of which depends on the others, until they settle.
part merging

import ./claims { Claims }
import ./copying { Grounds }
import ./groups { Group }
import ./hindsight { Hindsight }
import ./inputs { Inputs }
import ./opening { Opening }
import ./opposition
import ./options { Options, Positive }
import ./poll { Poll }
import ./ranking { Ranking, Ranks }
import ./rarity { Rarity }
import ./repeats
import ./screening
import ./table { SourceId, Table }
import ./voting { Accuracies, Beliefs, Shares }

// After this many rounds the ranks stay as they are, or two sources of nearly the same accuracy
// could trade places forever.
const ranking_rounds = 10

// A vote has collapsed if, for most sources, the answers that they're judged by have less chance
// than this on average.
const least_lead = 0.7

pub data Estimate {
  // What the poll's shares and witnesses were worked out from.
  grounds: Grounds,
  // The accuracies that the votes were counted with, which are those of the round before.
  weights: Accuracies,
  poll: Poll,
  has_settled: Bool = false,
  // How many rounds it took.
  rounds: Positive = 1,
}

// What's true of the estimate after any round.
pub spec fn Estimate.follows_from(self, table: Table, options: Options) -> Bool {
  opposition.are_standings(@grounds.standings, table)
    and @grounds.ranks_all(table)
    and @grounds.ranking.hearing.is_fair(table)
    and voting.are_accuracies(@poll.accuracies, table, @poll.beliefs, @poll.witnessed)
    and voting.honors_confirmations(@poll.beliefs, table)
    and copying.are_shares(@poll.shares, table, table.sources.size, @grounds, options)
    and copying.are_witnessed(@poll.witnessed, table, table.sources.size, @grounds, options)
}

pub fn Estimate.new(claims: Claims, table: Table, options: Options) -> Estimate {
  proved require table.is_whole()
  claim result.follows_from(table, options)

  all = groups.find(table, claims.declared)
  if all.size > 1 { return Estimate.by_group(claims, table, all, options) }
  Estimate.of_group(claims, table, options)
}

// Much of this is decided once for the whole table, so that has to be a single group.
fn Estimate.of_group(claims: Claims, table: Table, options: Options) -> Estimate {
  proved require table.is_whole()
  claim result.follows_from(table, options)

  inputs = Inputs.new(table, options)
  start = Estimate.start(inputs)
  core = screening.core(inputs, start.grounds, start.poll)

  // A single round is just the first vote.
  first = if core.size < table.sources.size and options.max_rounds > 1 {
    core_table = Table.new(claims.only(names(table, core), claims.declared))
    start.settled_from_core(inputs, Inputs.new(core_table, options))
  } else {
    start.opened(inputs)
  }

  first.second_opinion(inputs) else first
}

fn names(table: Table, ids: [SourceId]) -> List<Text> { ids.map(id => table.sources[id].name) }

// Settles an estimate from its first vote.
fn Estimate.opened(take self, inputs: Inputs) -> Estimate {
  proved require opposition.are_standings(@grounds.standings, inputs.table)
  claim result.follows_from(inputs.table, inputs.options)

  opening = Opening.choose(inputs, @grounds.ranking.hearing, @poll)
  if opening != :wary { return @settled(inputs, opening, inputs.options.max_rounds) }

  wary = @settled(inputs, :wary, inputs.options.max_rounds)
  if not wary.has_collapsed(inputs.table) { return wary }
  @settled(inputs, :trusting, inputs.options.max_rounds)
}

// Settles an estimate of the core's claims alone, and goes on from its vote with every source.
fn Estimate.settled_from_core(take self, inputs: Inputs, core: Inputs) -> Estimate {
  proved require opposition.are_standings(@grounds.standings, inputs.table)
  claim result.follows_from(inputs.table, inputs.options)

  alone = Estimate.start(core).opened(core)
  var shares = Shares.new(), weights = take @poll.accuracies
  for id: SourceId, source in inputs.table.sources {
    if core.table.find_source(source.name) is some(there) {
      shares.push(alone.poll.shares[there])
      weights[id] = alone.poll.accuracies[there]
    } else {
      shares.push(List.filled(source.picks.size, 0.0))
    }
  }

  @poll = Poll.plain(inputs, weights, shares)
  @grounds.extracted = repeats.find_extracted(inputs.table, @grounds.extracts, @poll.beliefs)
  whole = @settled(inputs, :sure, inputs.options.max_rounds)
  Estimate { ..whole, rounds: alone.rounds + whole.rounds }
}

// If this estimate's vote gets confirmed subjects wrong, starts again from the sources that got
// them right. Returns the new estimate if its vote does far better.
fn Estimate.second_opinion(self, inputs: Inputs) -> Estimate? {
  proved require opposition.are_standings(@grounds.standings, inputs.table)
  claim if result is some(second) { second.follows_from(inputs.table, inputs.options) }
  claim if inputs.table.subjects.all(subject => subject.confirmed is none) { result is none }

  disputes = hindsight.settled_disputes(inputs.table)
  if disputes.size < hindsight.enough_disputes { return none }
  ours = Hindsight.new(inputs.table, disputes, @poll.scores(inputs))
  if not ours.can_be_overturned() { return none }

  start = @restarted(inputs, ours.better_shares(inputs.table))
  at_first = Hindsight.new(inputs.table, disputes, start.poll.scores(inputs))
  if not ours.is_challenged_by(at_first, inputs.table) { return none }

  // It gets no more rounds than this one took, so that the time is doubled at most.
  second = start.settled(inputs, :trusting, min(@rounds, inputs.options.max_rounds))
  theirs = Hindsight.new(inputs.table, disputes, second.poll.scores(inputs))
  if ours.is_overturned_by(theirs) and not second.has_collapsed(inputs.table) {
    second
  } else {
    none
  }
}

fn Estimate.settled(take self, inputs: Inputs, opening: Opening, max_rounds: Positive) -> Estimate {
  proved require opposition.are_standings(@grounds.standings, inputs.table)
  claim result.follows_from(inputs.table, inputs.options) and result.rounds <= max_rounds

  for round in 0..max_rounds {
    self = @improved(inputs, opening, round)
    if @has_settled { break }
  }

  self
}

// Whether nearly everyone is taken for a copy of everyone else, so that what most sources say
// counts for no more than any one's slip. That makes them all look inaccurate, and so all the more
// like copies, and no later round recovers.
fn Estimate.has_collapsed(self, table: Table) -> Bool {
  if not @poll.witnessed.items.has(true) { return true }

  // For each candidate, the chance of its subject's likeliest value.
  var leads = Beliefs.filled(table.candidates, 0.0)
  for subject in table.subjects {
    lead = voting.highest_belief(subject, @poll.beliefs)
    for id in subject.candidates { leads[id] = lead }
  }

  mean_leads = rarity.records(table, leads, @poll.witnessed).items
  2 * mean_leads.count(lead => lead < least_lead) > mean_leads.size
}

// To begin with, only the user's word tells the sources apart, or makes any of them a copier.
fn Estimate.start(inputs: Inputs) -> Estimate {
  claim opposition.are_standings(result.grounds.standings, inputs.table)

  Inputs { table, options, .. } = inputs
  accuracies = voting.starting_accuracies(table)
  extracts = repeats.find_extracts(table, options)
  ranking = Ranking.new(table, extracts, accuracies)
  whole = Shares.filled_by(table.sources, source => List.filled(source.picks.size, 1.0))
  poll = Poll.first(inputs, accuracies, ranking.hearing, whole)
  peers = copying.count_peers(table, options)
  standings = opposition.standings(table)
  vouched = copying.vouch(accuracies)
  grounds = Grounds {
    peers,
    standings,
    vouched,
    extracts,
    extracted: SideTable.filled(table.sources, false),
    ranking,
    rarity: Rarity {},
    in_opening: SideTable.new(),
  }

  Estimate { grounds, weights: accuracies, poll }
}

// Goes back to the first vote, with these shares in place of whole votes.
fn Estimate.restarted(self, inputs: Inputs, take given: Shares) -> Estimate {
  weights = voting.starting_accuracies(inputs.table)
  Estimate {
    grounds: @grounds,
    weights,
    poll: Poll.first(inputs, weights, @grounds.ranking.hearing, given),
  }
}

fn Estimate.improved(take self, inputs: Inputs, opening: Opening, round: Int) -> Estimate {
  proved require opposition.are_standings(@grounds.standings, inputs.table)
  proved require round == 0
    or (@grounds.ranks_all(inputs.table) and @grounds.ranking.hearing.is_fair(inputs.table))
  claim result.follows_from(inputs.table, inputs.options) and result.rounds == round + 1

  var grounds = take @grounds
  if round < ranking_rounds {
    grounds.ranking = Ranking.new(inputs.table, grounds.extracts, @poll.accuracies)
  }

  trust = opening.trust(round)
  grounds.in_opening = SideTable.filled(inputs.table.sources, trust.doubts_the_vote())
  grounds.rarity = Rarity.new(inputs, @poll, trust)
  next = Estimate.from_grounds(inputs.table, grounds, @poll.accuracies, inputs.options)
  has_settled = not trust.doubts_the_vote() and next.poll.is_close_to(@poll)
  Estimate { ..next, has_settled, rounds: round + 1 }
}

// Discounts the votes, counts them, and rates the sources by the result.
fn Estimate.from_grounds(
  table: Table,
  take grounds: Grounds,
  take weights: Accuracies,
  options: Options,
) -> Estimate {
  proved require table.is_whole() and opposition.are_standings(grounds.standings, table)
  proved require grounds.ranks_all(table) and grounds.ranking.hearing.is_fair(table)
  claim result.follows_from(table, options)

  (shares, witnessed) = copying.estimate_shares(table, grounds, options)
  poll = Poll.new(table, weights, shares, witnessed, options)
  Estimate { grounds, weights, poll }
}
