// Checks how a vote would have done on the disputes that the user has settled.
//
// An estimate can end up believing the wrong camp, and a few confirmed subjects are then lost among
// the many that it has decided for itself. But its vote gets those few wrong, and they show whom to
// believe instead.
import ./table { CandidateId, SourceId, Subject, Table }
import ./voting { Scores, Shares }

// On fewer settled disputes than this, the wrong camp is too often right by luck.
pub const enough_disputes = 6

// A source's record on the missed disputes is raised to this power, so that a few sources that got
// them right can outvote a hundred that mostly didn't.
const sharpness = 4

// A vote is overturned by one that misses under a third as much, with half a dispute to spare.
const miss_ratio = 3.0
const least_gain = 0.5

// If a vote got this many disputes right, and at least half, the user didn't just pick its errors.
const enough_right = 10

// Errors are typical if their mean margin is this much of the usual one. In simulations, less let
// corrections hand the vote to a family more often.
const typical_margin = 0.7

// Returns each confirmed value that one source gave, and another contradicted.
pub fn settled_disputes(table: Table) -> List<CandidateId> {
  table.subjects.filter_map(subject => {
    truth = try subject.confirmed
    was_given = table.candidates[truth].voters.size > 0
    if was_given and subject.candidates.size > 1 { truth } else { none }
  })
}

// `miss` is the chance that the vote gives to the truth's rivals. A narrow win is partly a miss,
// because among hundreds of sources some one has every confirmed subject right by luck, and a vote
// that rests on it alone would otherwise pass for perfect.
data Dispute { truth: CandidateId, miss: F64, is_won: Bool }

pub type Hindsight { scores: Scores, disputes: List<Dispute> }

pub fn Hindsight.new(table: Table, truths: [CandidateId], take scores: Scores) -> Hindsight {
  disputes = truths.map(truth => {
    candidates = table.alternatives(truth)
    miss = 1.0 - 1.0 / candidates.sum(id => (scores[id] - scores[truth]).exp())
    Dispute { truth, miss, is_won: candidates.all(id => scores[id] <= scores[truth]) }
  })

  Hindsight { scores, disputes }
}

fn Hindsight.misses(self) -> F64 { @disputes.sum(dispute => dispute.miss) }

pub fn Hindsight.can_be_overturned(self) -> Bool { @misses() > least_gain }

// Returns shares for a new first vote, which favor the sources that got the missed disputes right.
pub fn Hindsight.better_shares(self, table: Table) -> Shares {
  // A source that took part in none of them is as likely to be right as wrong.
  var right = SideTable<SourceId, F64>.filled(table.sources, 0.5)
  var judged = SideTable<SourceId, F64>.filled(table.sources, 1.0)
  for dispute in @disputes {
    for voter in table.candidates[dispute.truth].voters { right[voter] += dispute.miss }
    for id in table.alternatives(dispute.truth) {
      for voter in table.candidates[id].voters { judged[voter] += dispute.miss }
    }
  }

  var best = 0.0, shares = Shares.new()
  for id: SourceId, _ in table.sources { best = max(best, right[id] / judged[id]) }
  for id: SourceId, source in table.sources {
    shares.push(List.filled(source.picks.size, (right[id] / judged[id] / best).powi(sharpness)))
  }

  shares
}

// Whether another first vote does well enough to be worth an estimate of its own.
pub fn Hindsight.is_challenged_by(self, rival: Hindsight, table: Table) -> Bool {
  if rival.misses() + least_gain >= @misses() { return false }
  won = @disputes.count(dispute => dispute.is_won)
  won >= max(enough_right, @disputes.size - won) or @has_typical_errors(rival, table)
}

pub fn Hindsight.is_overturned_by(self, rival: Hindsight) -> Bool {
  miss_ratio * rival.misses() + least_gain < @misses()
}

// A user may correct a good vote's few errors and nothing else, and a family will have many of
// those right. But they were close calls, unlike most of the answers that the family would change.
// A vote that believes the wrong camp is as sure of its errors as of the rest.
fn Hindsight.has_typical_errors(self, rival: Hindsight, table: Table) -> Bool {
  var changed = List<F64>(), corrected = List<F64>()
  for subject in table.subjects {
    (ours, theirs) = (@winner(subject), rival.winner(subject))
    if ours == theirs { continue }
    margin = @scores[ours] - @scores[theirs]
    changed.push(margin)
    if subject.confirmed == theirs { corrected.push(margin) }
  }

  not corrected.is_empty() and mean(corrected) >= typical_margin * mean(changed)
}

fn Hindsight.winner(self, subject: Subject) -> CandidateId {
  subject.candidates.max_by(id => @scores[id]) else panic("a subject has a candidate")
}

fn mean(values: [F64]) -> F64 { values.sum() / F64(values.size) }
