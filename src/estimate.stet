// Alternates between the estimates, each of which depends on the others, until they settle.
part merging

import ./claims { Claims }
import ./copying { Grounds }
import ./groups { Group }
import ./hearing { Hearing }
import ./hindsight { Hindsight }
import ./inputs { Inputs }
import ./opening { Opening }
import ./opposition
import ./options { Options, Positive }
import ./rarity { Rarity }
import ./repeats
import ./screening
import ./table { SourceId, Table }
import ./voting { Accuracies, Beliefs, Scores, Shares, Witnessed }

// A round that moves no estimate by more than this is the last.
const tolerance = 0.0001

// In a wary opening, these rounds don't trust the vote in full, so they can't be the last word.
const opening_rounds = 2

// After this many rounds the ranks stay as they are, or two sources of nearly the same accuracy
// could trade places forever.
const ranking_rounds = 10

// A vote has collapsed if, for most sources, the answers that they're judged by have less chance
// than this on average.
const least_lead = 0.7

pub data Estimate {
  // What `shares` and `witnessed` were worked out from.
  grounds: Grounds,
  // The accuracies that the votes were counted with, which are those of the round before.
  weights: Accuracies,
  shares: Shares,
  witnessed: Witnessed,
  beliefs: Beliefs,
  accuracies: Accuracies,
  has_settled: Bool = false,
  // How many rounds it took.
  rounds: Positive = 1,
}

// What's true of the estimate after any round.
pub spec fn Estimate.follows_from(self, table: Table, options: Options) -> Bool {
  opposition.are_standings(@grounds.standings, table)
    and @grounds.ranks_all(table)
    and @grounds.hearing.is_fair(table)
    and voting.are_accuracies(@accuracies, table, @beliefs, @witnessed)
    and voting.honors_confirmations(@beliefs, table)
    and copying.are_shares(@shares, table, table.sources.size, @grounds, options)
    and copying.are_witnessed(@witnessed, table, table.sources.size, @grounds, options)
}

pub fn Estimate.new(claims: Claims, table: Table, options: Options) -> Estimate {
  proved require table.is_whole()
  claim result.follows_from(table, options)

  all = groups.find(table, claims.declared)
  if all.size > 1 { return Estimate.by_group(claims, table, all, options) }
  Estimate.of_group(claims, table, options)
}

// Much of this is decided once for the whole table, so that has to be a single group.
fn Estimate.of_group(claims: Claims, table: Table, options: Options) -> Estimate {
  proved require table.is_whole()
  claim result.follows_from(table, options)

  inputs = Inputs.new(table, options)
  start = Estimate.start(table, options)
  core = screening.core(inputs, start.grounds, start.shares, start.accuracies)

  // A single round is just the first vote.
  first = if core.size < table.sources.size and options.max_rounds > 1 {
    core_table = Table.new(claims.only(names(table, core), claims.declared))
    start.settled_from_core(inputs, Inputs.new(core_table, options))
  } else {
    start.opened(inputs)
  }

  first.second_opinion(inputs) else first
}

fn names(table: Table, ids: [SourceId]) -> List<Text> { ids.map(id => table.sources[id].name) }

// Settles an estimate from its first vote.
fn Estimate.opened(take self, inputs: Inputs) -> Estimate {
  proved require opposition.are_standings(@grounds.standings, inputs.table)
  claim result.follows_from(inputs.table, inputs.options)

  opening = Opening.choose(inputs, @grounds.hearing, @shares, @beliefs)
  if opening != :wary { return @settled(inputs, opening, inputs.options.max_rounds) }

  wary = @settled(inputs, :wary, inputs.options.max_rounds)
  if not wary.has_collapsed(inputs.table) { return wary }
  @settled(inputs, :trusting, inputs.options.max_rounds)
}

// Settles an estimate of the core's claims alone, and goes on from its vote with every source.
fn Estimate.settled_from_core(take self, inputs: Inputs, core: Inputs) -> Estimate {
  proved require opposition.are_standings(@grounds.standings, inputs.table)
  claim result.follows_from(inputs.table, inputs.options)

  alone = Estimate.start(core.table, core.options).opened(core)
  for id: SourceId, source in inputs.table.sources {
    if core.table.find_source(source.name) is some(there) {
      @shares[id] = alone.shares[there]
      @accuracies[id] = alone.accuracies[there]
    } else {
      @shares[id] = List.filled(source.picks.size, 0.0)
    }
  }

  @beliefs = voting.estimate_beliefs(inputs.table, @accuracies, @shares, inputs.options)
  @accuracies = voting.estimate_accuracies(inputs.table, @beliefs, @witnessed)
  @grounds.extracted = repeats.find_extracted(inputs.table, @grounds.extracts, @beliefs)
  whole = @settled(inputs, :sure, inputs.options.max_rounds)
  Estimate { ..whole, rounds: alone.rounds + whole.rounds }
}

// If this estimate's vote gets confirmed subjects wrong, starts again from the sources that got
// them right. Returns the new estimate if its vote does far better.
fn Estimate.second_opinion(self, inputs: Inputs) -> Estimate? {
  proved require opposition.are_standings(@grounds.standings, inputs.table)
  claim if result is some(second) { second.follows_from(inputs.table, inputs.options) }
  claim if inputs.table.subjects.all(subject => subject.confirmed is none) { result is none }

  disputes = hindsight.settled_disputes(inputs.table)
  if disputes.size < hindsight.enough_disputes { return none }
  ours = Hindsight.new(inputs.table, disputes, @scores(inputs.table, inputs.options))
  if not ours.can_be_overturned() { return none }

  start = @restarted(inputs.table, ours.better_shares(inputs.table), inputs.options)
  at_first = Hindsight.new(inputs.table, disputes, start.scores(inputs.table, inputs.options))
  if not ours.is_challenged_by(at_first, inputs.table) { return none }

  // It gets no more rounds than this one took, so that the time is doubled at most.
  second = start.settled(inputs, :trusting, min(@rounds, inputs.options.max_rounds))
  theirs = Hindsight.new(inputs.table, disputes, second.scores(inputs.table, inputs.options))
  if ours.is_overturned_by(theirs) and not second.has_collapsed(inputs.table) {
    second
  } else {
    none
  }
}

fn Estimate.scores(self, table: Table, options: Options) -> Scores {
  voting.count_votes(table, @accuracies, @shares, options)
}

fn Estimate.settled(take self, inputs: Inputs, opening: Opening, max_rounds: Positive) -> Estimate {
  proved require opposition.are_standings(@grounds.standings, inputs.table)
  claim result.follows_from(inputs.table, inputs.options) and result.rounds <= max_rounds

  for round in 0..max_rounds {
    self = @improved(inputs, opening, round)
    if @has_settled { break }
  }

  self
}

// Whether nearly everyone is taken for a copy of everyone else, so that what most sources say
// counts for no more than any one's slip. That makes them all look inaccurate, and so all the more
// like copies, and no later round recovers.
fn Estimate.has_collapsed(self, table: Table) -> Bool {
  if not @witnessed.items.has(true) { return true }

  // For each candidate, the chance of its subject's likeliest value.
  var leads = Beliefs.filled(table.candidates, 0.0)
  for subject in table.subjects {
    lead = voting.highest_belief(subject, @beliefs)
    for id in subject.candidates { leads[id] = lead }
  }

  mean_leads = rarity.records(table, leads, @witnessed).items
  2 * mean_leads.count(lead => lead < least_lead) > mean_leads.size
}

// To begin with, only the user's word tells the sources apart, or makes any of them a copier.
fn Estimate.start(table: Table, options: Options) -> Estimate {
  proved require table.is_whole()
  claim opposition.are_standings(result.grounds.standings, table)

  accuracies = voting.starting_accuracies(table)
  extracts = repeats.find_extracts(table, options)
  ranks = copying.rank(table, extracts, accuracies)
  hearing = Hearing.new(table, ranks)
  whole = Shares.filled_by(table.sources, source => List.filled(source.picks.size, 1.0))
  shares = hearing.applied_to(table, whole)
  beliefs = voting.estimate_beliefs(table, accuracies, shares, options)
  peers = copying.count_peers(table, options)
  standings = opposition.standings(table)
  vouched = copying.vouch(accuracies)
  grounds = Grounds {
    peers,
    standings,
    vouched,
    extracts,
    extracted: SideTable.filled(table.sources, false),
    ranks,
    hearing,
    rarity: Rarity {},
    in_opening: SideTable.new(),
  }

  witnessed = voting.mentioned_twice(table)
  Estimate { grounds, weights: accuracies, shares, witnessed, beliefs, accuracies }
}

// Goes back to the first vote, with these shares in place of whole votes.
fn Estimate.restarted(self, table: Table, take given: Shares, options: Options) -> Estimate {
  proved require table.is_whole()

  accuracies = voting.starting_accuracies(table)
  shares = @grounds.hearing.applied_to(table, given)
  beliefs = voting.estimate_beliefs(table, accuracies, shares, options)
  witnessed = voting.mentioned_twice(table)
  Estimate { grounds: @grounds, weights: accuracies, shares, witnessed, beliefs, accuracies }
}

fn Estimate.improved(take self, inputs: Inputs, opening: Opening, round: Int) -> Estimate {
  proved require opposition.are_standings(@grounds.standings, inputs.table)
  proved require round == 0
    or (@grounds.ranks_all(inputs.table) and @grounds.hearing.is_fair(inputs.table))
  claim result.follows_from(inputs.table, inputs.options) and result.rounds == round + 1

  var grounds = take @grounds
  if round < ranking_rounds {
    grounds.ranks = copying.rank(inputs.table, grounds.extracts, @accuracies)
    grounds.hearing = Hearing.new(inputs.table, grounds.ranks)
  }

  is_opening = opening == :wary and round < opening_rounds
  grounds.in_opening = SideTable.filled(inputs.table.sources, is_opening)
  grounds.rarity = Rarity.new(inputs, @beliefs, @shares, @witnessed, opening, round)
  next = Estimate.from_grounds(inputs.table, grounds, @accuracies, inputs.options)
  has_settled = not is_opening
    and are_close(next.accuracies.items, @accuracies.items)
    and are_close(next.beliefs.items, @beliefs.items)
    and are_close(next.shares.items.flat_map(own => own), @shares.items.flat_map(own => own))

  Estimate { ..next, has_settled, rounds: round + 1 }
}

// Discounts the votes, counts them, and rates the sources by the result.
fn Estimate.from_grounds(
  table: Table,
  take grounds: Grounds,
  take weights: Accuracies,
  options: Options,
) -> Estimate {
  proved require table.is_whole() and opposition.are_standings(grounds.standings, table)
  proved require grounds.ranks_all(table) and grounds.hearing.is_fair(table)
  claim result.follows_from(table, options)

  (shares, witnessed) = copying.estimate_shares(table, grounds, options)
  beliefs = voting.estimate_beliefs(table, weights, shares, options)
  accuracies = voting.estimate_accuracies(table, beliefs, witnessed)
  Estimate { grounds, weights, shares, witnessed, beliefs, accuracies }
}

fn are_close(a: [F64], b: [F64]) -> Bool {
  for at, value in a {
    if (value - b[at]).abs() > tolerance { return false }
  }

  true
}
