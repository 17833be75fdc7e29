// Chooses which claims an estimate starts from, and when to start again. Each group of sources is
// estimated by itself, in these steps:
// 1. Hold the first vote, and use it to set aside the sources that could only mislead.
// 2. Settle the rest, which are the core, with the opening that their own first vote calls for.
// 3. If any were set aside, take them in, and settle again.
// 4. If the result does badly on the confirmed subjects, get a second opinion.
import ./background { Background }
import ./claims { Claims }
import ./copying { Gathering }
import ./estimate { Estimate }
import ./groups { Group }
import ./hearing { Hearing }
import ./hindsight { Hindsight }
import ./inputs { Inputs }
import ./opening { Opening }
import ./opposition
import ./options { Options, Positive }
import ./poll { Poll }
import ./ranking { Ranking }
import ./repeats
import ./screening
import ./table { SourceId, Table }
import ./voting { Accuracies, Shares }

pub fn estimate_all(claims: Claims, table: Table, options: Options) -> Estimate {
  proved require table.is_whole()
  claim result.follows_from(table, options)

  all = groups.find(table, claims.declared)
  if all.size > 1 { return estimate_apart(claims, table, all, options) }
  estimate_group(claims, table, options)
}

// A round's results follow from its grounds and weights, and no vote reaches outside its group. So
// those are gathered from each group's last round, which is then held once more for all of them.
fn estimate_apart(claims: Claims, table: Table, all: [Group], options: Options) -> Estimate {
  proved require table.is_whole()
  claim result.follows_from(table, options)

  var gathering = Gathering.new(table), weights = Accuracies.filled(table.sources, 0.0)
  var has_settled = true
  for group in all {
    own_claims = claims.only(names(table, group.sources), group.declared)
    own_table = Table.new(own_claims)
    alone = estimate_group(own_claims, own_table, options)
    gathering.add(table, group, own_table, alone.grounds)
    for at, id in group.sources { weights[id] = alone.weights.items[at] }
    has_settled = has_settled and alone.has_settled
  }

  Estimate {
    ..Estimate.from_grounds(table, gathering.finish(table), weights, options),
    has_settled,
  }
}

// Much of this is decided once for the whole table, so that has to be a single group.
fn estimate_group(claims: Claims, table: Table, options: Options) -> Estimate {
  proved require table.is_whole()
  claim result.follows_from(table, options)

  inputs = Inputs.new(table, options)
  start = Start.new(inputs)
  core = screening.core(inputs, start.background, start.vote)

  // Taking sources in needs a round of its own, so with just one, nobody is set aside.
  first = if core.size < table.sources.size and options.max_rounds > 1 {
    core_table = Table.new(claims.only(names(table, core), claims.declared))
    of_core = settle_core(core_table, options)
    take_in_the_rest(inputs, start, core_table, of_core)
  } else {
    settle_from_start(inputs, start)
  }

  second_opinion(inputs, first) else first
}

fn names(table: Table, ids: [SourceId]) -> List<Text> { ids.map(id => table.sources[id].name) }

// The first vote, and what it was held on. To begin with, only the user's word tells the sources
// apart, or makes any of them a copier.
data Start { background: Background, hearing: Hearing, vote: Poll }

fn Start.new(inputs: Inputs) -> Start {
  claim opposition.are_standings(result.background.standings, inputs.table)

  table = inputs.table
  starting = voting.starting_accuracies(table)
  background = Background.new(table, starting, inputs.options)
  hearing = Ranking.new(table, background.extract_sizes, starting).hearing
  whole = Shares.filled_by(table.sources, source => List.filled(source.picks.size, 1.0))
  vote = Poll.first(inputs, starting, hearing, whole)
  Start { background, hearing, vote }
}

// The core has a start of its own, in which those that were set aside have no part.
fn settle_core(core: Table, options: Options) -> Estimate {
  proved require core.is_whole()

  inputs = Inputs.new(core, options)
  settle_from_start(inputs, Start.new(inputs))
}

// If a wary opening makes the vote collapse, this starts again with a trusting one.
fn settle_from_start(inputs: Inputs, take start: Start) -> Estimate {
  proved require opposition.are_standings(start.background.standings, inputs.table)
  claim result.follows_from(inputs.table, inputs.options)

  Start { background, hearing, vote } = take start
  max_rounds = inputs.options.max_rounds
  opening = Opening.choose(inputs, hearing, vote)
  if opening != :wary {
    return Estimate.settle(inputs, background, vote, opening, max_rounds)
  }

  wary = Estimate.settle(inputs, background, vote, :wary, max_rounds)
  if not wary.has_collapsed(inputs.table) { return wary }
  Estimate.settle(inputs, background, vote, :trusting, max_rounds)
}

// Goes on from the core's vote with every source. Those that were set aside come in with no share
// in it, and with the accuracies that they had at the start.
fn take_in_the_rest(inputs: Inputs, take start: Start, core: Table, of_core: Estimate) -> Estimate {
  proved require opposition.are_standings(start.background.standings, inputs.table)
  claim result.follows_from(inputs.table, inputs.options)

  var shares = Shares.new(), weights = take start.vote.accuracies
  for id: SourceId, source in inputs.table.sources {
    if core.find_source(source.name) is some(there) {
      shares.push(of_core.poll.shares[there])
      weights[id] = of_core.poll.accuracies[there]
    } else {
      shares.push(List.filled(source.picks.size, 0.0))
    }
  }

  vote = Poll.plain(inputs, weights, shares)
  var background = take start.background
  background.has_copied_extracts =
    repeats.weigh_extracts(inputs.table, background.extract_sizes, vote.beliefs)
  whole = Estimate.settle(inputs, background, vote, :sure, inputs.options.max_rounds)
  Estimate { ..whole, rounds: of_core.rounds + whole.rounds }
}

// If the first estimate's vote gets confirmed subjects wrong, starts again from the sources that
// got them right. Returns the new estimate if its vote does far better.
fn second_opinion(inputs: Inputs, first: Estimate) -> Estimate? {
  proved require opposition.are_standings(first.grounds.background.standings, inputs.table)
  claim if result is some(second) { second.follows_from(inputs.table, inputs.options) }
  claim if inputs.table.subjects.all(subject => subject.confirmed is none) { result is none }

  table = inputs.table
  disputes = hindsight.settled_disputes(table)
  if disputes.size < hindsight.enough_disputes { return none }
  ours = Hindsight.new(table, disputes, first.poll.scores(inputs))
  if not ours.can_be_overturned() { return none }

  starting = voting.starting_accuracies(table)
  vote = Poll.first(inputs, starting, first.grounds.ranking.hearing, ours.better_shares(table))
  at_first = Hindsight.new(table, disputes, vote.scores(inputs))
  if not ours.is_challenged_by(at_first, table) { return none }

  // It gets no more rounds than the first took, so that the time is doubled at most.
  max_rounds: Positive = min(first.rounds, inputs.options.max_rounds)
  second = Estimate.settle(inputs, first.grounds.background, vote, :trusting, max_rounds)
  theirs = Hindsight.new(table, disputes, second.poll.scores(inputs))
  if ours.is_overturned_by(theirs) and not second.has_collapsed(table) { second } else { none }
}
