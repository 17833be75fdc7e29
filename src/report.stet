// What the estimate found, in terms of the caller's own names.
part doubts, families, pairs, proofs/families, proofs/report

import graph { UnionFind }
import ./claims { Claims }
import ./copying { Comparer }
import ./declarations { Declarations }
import ./estimate { Estimate }
import ./hearing
import ./kinship
import ./options { Options }
import ./strategy
import ./voting
import ./table { CandidateId, SourceId, SubjectId, Table }

// The estimate stops just short of its limit, so values that are equally likely end up a little
// apart. A runner-up with this much of the leader's chance is tied with it.
const tie_ratio = 0.99

pub type Report {
  pub readonly claims: Claims,
  pub readonly options: Options,
  table: Table,
  estimate: Estimate,
}
  claim @table.lists(@claims)
  claim @estimate.follows_from(@table, @options)

// Why a value is the answer. With `tied`, another value is as likely, to within 1%.
pub type Basis = confirmed | favored | tied

pub data Answer {
  subject: Text,
  value: Text,
  basis: Basis,
  // The chance that `value` is true.
  chance: F64,
  // Every value that was given, likeliest first. Of two with exactly the same chance, the one that
  // more sources gave is first. The chances can add up to less than 1, since all may be wrong.
  candidates: List<Candidate>,
}

pub data Candidate { value: Text, chance: F64, votes: List<Vote> }

// `share` is how much of the vote counted: 1 if it's independent or first-hand, near 0 if it looks
// copied, and 0 if it gave way to its kin.
pub data Vote { source: Text, share: F64 }

pub fn Report.new(take claims: Claims, options: Options) -> Report {
  claim identical(result.claims, old claims) and identical(result.options, options)

  table = Table.new(claims)
  estimate = strategy.estimate_all(claims, table, options)
  Report { claims, options, table, estimate }
}

// False if any group's estimates were still moving when their rounds ran out. That's after
// `max_rounds`, or sooner for a second opinion, which gets only as many as the estimate that it
// replaced.
pub fn Report.has_settled(self) -> Bool { @estimate.has_settled }

// Returns the sources' names, in order.
pub fn Report.sources(self) -> List<Text> {
  claim every name: Text { result.has(name) == @claims.by_source.has(name) }
  claim result.strictly_sorted((a, b) => a < b)

  @table.sources.map(source => source.name)
}

// Returns the chance that one of a source's claims is true, or none if it made no claim.
pub fn Report.accuracy(self, source: Str) -> F64? {
  claim (result is not none) == @claims.by_source.has(source)

  // It's the mean chance of the source's own claims, so no other subject has a term in it. For a
  // first-hand source, the common mistakes are weighed apart, and no others.
  claim if result is some(found) and @table.find_source(source) is some(id) {
    identical(found, @accuracy_of(source, @table.picks_of(id)))
  }

  // A claim is only checked if the user has spoken about its subject, or two sources that aren't
  // kin. It always is if the user has, or a source that's undecided or cleared with this one and
  // isn't its kin, or one that's first-hand like this one.
  claim if @table.find_source(source) is some(id) {
    every pick in @table.picks_of(id) { @is_fairly_counted(source, pick) }
  }

  id = try @table.find_source(source)
  proof @accuracy_matches_claims(id)
  proof @checks_match_claims(id)
  @estimate.poll.accuracies[id]
}

// Returns the value to believe, or none if nobody has mentioned or confirmed the subject.
pub fn Report.answer(self, subject: Str) -> Answer? {
  claim if @claims.confirmed.get(subject) is some(value) {
    result is some(answer) and answer.value == value and answer.basis == :confirmed
  }

  claim (result is not none) == @claims.is_known(subject)
  claim if result is some(answer) { answer.subject == subject and is_backed(answer, @claims) }
  claim if result is some(answer) { breaks_ties_by_sources(answer.candidates) }
  claim if result is some(answer) {
    every candidate in answer.candidates { spares_votes(candidate, @claims, @options) }
  }

  claim if result is some(answer) {
    every candidate in answer.candidates { honors_declarations(candidate, @claims.declared) }
  }

  claim if result is some(answer) {
    every candidate in answer.candidates { @is_estimated(candidate, subject) }
  }

  candidates = if @table.find_subject(subject) is some(id) { @candidates(id) } else { [] }
  if @claims.confirmed.get(subject) is some(value) {
    return Answer { subject, value, basis: :confirmed, chance: 1.0, candidates }
  }

  best = try candidates.first()
  prove best.votes.size > 0 and @claims.value(best.votes[0].source, subject) == best.value
  is_tied = candidates.get(1) is some(second) and second.chance >= tie_ratio * best.chance
  basis: Basis = if is_tied { :tied } else { :favored }
  Answer { subject, value: best.value, basis, chance: best.chance, candidates }
}

// Returns the answer for every subject, in order of subject.
pub fn Report.answers(self) -> List<Answer> {
  claim every subject, value in @claims.confirmed {
    any answer in result { answer.subject == subject and answer.value == value }
  }

  claim every subject: Text {
    @claims.is_known(subject) == any answer in result { answer.subject == subject }
  }

  claim result.strictly_sorted((a, b) => a.subject < b.subject)
  claim every answer in result { is_backed(answer, @claims) }
  claim every answer in result {
    @answer(answer.subject) is some(single) and identical(single, answer)
  }

  @table.subjects.map(subject => @answer(subject.name) else panic("a subject has a candidate"))
}

fn Report.source_id(self, name: Str) -> SourceId {
  @table.find_source(name) else panic("the table has every source")
}

fn Report.candidates(self, subject: SubjectId) -> List<Candidate> {
  proved require Int(subject) < @table.subjects.size
  claim result.size > 0 and lists_the_votes(result, @claims, @table.subjects[subject].name)
  claim every candidate in result { spares_votes(candidate, @claims, @options) }
  claim every candidate in result { honors_declarations(candidate, @claims.declared) }
  claim every candidate in result { @is_estimated(candidate, @table.subjects[subject].name) }
  claim breaks_ties_by_sources(result)

  var candidates = @table.subjects[subject].candidates.map(id => @candidate(id))
  prove every source, _ in @claims.by_source {
    if @claims.value(source, @table.subjects[subject].name) is not none {
      any candidate in candidates {
        any vote in candidate.votes { vote.source == source }
      }
    }
  } by {
    if @table.sources.find_where(each => each.name == source) is some(voter) {
      table.claims_are_votes(@table, @claims, SourceId(voter), subject)
    }
  }

  candidates.sort_by(candidate => (-candidate.chance, -candidate.votes.size))
  candidates
}

fn Report.candidate(self, id: CandidateId) -> Candidate {
  claim result.value == @table.candidates[id].value
  claim result.votes.size == @table.candidates[id].voters.size
  claim every at, voter in @table.candidates[id].voters {
    result.votes[at].source == @table.sources[voter].name
  }

  claim spares_votes(result, @claims, @options) and @describes(result, id)
  claim honors_declarations(result, @claims.declared)

  candidate = @table.candidates[id]
  votes = candidate.voters.map(voter => @vote(voter, id))
  prove every at, voter in candidate.voters { votes[at].source == @table.sources[voter].name }
  prove every at, voter in candidate.voters { @is_share(votes[at].share, voter, id) }
  prove every i, vote in votes {
    every j, other in votes { honors_declarations_of(vote, other, @claims.declared) }
  } by {
    @shares_honor_declarations(id, candidate.voters[i], candidate.voters[j], vote, other)
  }

  Candidate { value: candidate.value, chance: @estimate.poll.beliefs[id], votes }
}

fn Report.vote(self, voter: SourceId, id: CandidateId) -> Vote {
  proved require @table.votes_for(voter, id)
  claim result.source == @table.sources[voter].name and @is_share(result.share, voter, id)
  claim if every other in @table.voters_of(id) {
    copying.are_spared(result.source, @table.sources[other].name, @claims, @options)
  } {
    result.share == 1.0
  }

  at = @table.find_pick(voter, @table.candidates[id].subject)
    else panic("a voter has picked its candidate")
  prove @table.sources[voter].picks[at] == id
  proof @spared_vote_is_whole(voter, at)
  share = voting.counted(@table.kinship.is_first_hand(voter), @estimate.poll.shares[voter][at])
  Vote { source: @table.sources[voter].name, share }
}

spec fn Report.accuracy_of(self, source: Str, picks: [CandidateId]) -> F64 {
  if not @claims.declared.first_hand.has(source) {
    checked = voting.checked(@table, @estimate.poll.witnessed, picks)
    return voting.accuracy_over(checked, @estimate.poll.beliefs)
  }

  rest = picks.filter(pick => not @claims.is_common_mistake(@table.subject_name(pick)))
  voting.accuracy_by_part(rest, picks, @table, @estimate.poll.beliefs, @estimate.poll.witnessed)
}

spec fn Report.is_fairly_counted(self, source: Str, pick: CandidateId) -> Bool {
  subject = @table.subject_name(pick)
  if voting.is_checked(@table, @estimate.poll.witnessed, pick) { return @claims.can_check(subject) }

  not @claims.confirmed.has(subject) and every other: Text {
    if other != source and @claims.value(other, subject) is not none {
      not copying.are_spared(source, other, @claims, @options)
        and not @claims.declared.are_both_first_hand(source, other)
    }
  }
}

// Whether a candidate shows the estimate's own chance and shares, which the other claims are about.
spec fn Report.is_estimated(self, candidate: Candidate, subject: Str) -> Bool {
  any id: CandidateId, _ in @table.candidates {
    @table.subject_name(id) == subject and @describes(candidate, id)
  }
}

spec fn Report.describes(self, candidate: Candidate, id: CandidateId) -> Bool {
  voters = @table.voters_of(id)
  @table.candidates.get(Int(id))?.value == candidate.value
    and identical(candidate.chance, @estimate.poll.beliefs.items.get(Int(id)) else 0.0)
    and candidate.votes.size == voters.size
    and every at, vote in candidate.votes {
      @table.sources.get(Int(voters[at]))?.name == vote.source
        and @is_share(vote.share, voters[at], id)
    }
}

spec fn Report.is_share(self, share: F64, voter: SourceId, id: CandidateId) -> Bool {
  if @table.kinship.is_first_hand(voter) { return identical(share, 1.0) }
  identical(share, copying.share_of(@table, @estimate.grounds, voter, id, @options))
}

// What every Answer promises, in terms of the claims that the user gave.
pub spec fn is_backed(answer: Answer, claims: Claims) -> Bool {
  lists_the_votes(answer.candidates, claims, answer.subject)
    and if claims.confirmed.get(answer.subject) is some(value) {
      answer.value == value and answer.basis == :confirmed and answer.chance == 1.0
    } else {
      answer.basis != :confirmed
        and answer.candidates.first() is some(best)
        and answer.value == best.value
        and identical(answer.chance, best.chance)
        and any source, _ in claims.by_source {
          claims.value(source, answer.subject) == answer.value
        }
    }
}

// No candidate comes before one that has exactly the same chance, and more sources.
pub spec fn breaks_ties_by_sources(candidates: [Candidate]) -> Bool {
  every at, later in candidates {
    every earlier in candidates[..at] {
      if earlier.chance == later.chance { earlier.votes.size >= later.votes.size }
    }
  }
}

// The votes are exactly the claims about the subject, and only a confirmed value can have none.
spec fn lists_the_votes(candidates: [Candidate], claims: Claims, subject: Str) -> Bool {
  (every candidate in candidates {
    (candidate.votes.size > 0 or claims.confirmed.get(subject) == candidate.value)
      and every vote in candidate.votes { claims.value(vote.source, subject) == candidate.value }
  })
    and (every source, _ in claims.by_source {
      if claims.value(source, subject) is not none {
        any candidate in candidates {
          any vote in candidate.votes { vote.source == source }
        }
      }
    })
}

// A first-hand vote counts in full, a copier's is nothing beside its original's, and two kin never
// both count.
pub spec fn honors_declarations(candidate: Candidate, declared: Declarations) -> Bool {
  every vote in candidate.votes {
    every other in candidate.votes { honors_declarations_of(vote, other, declared) }
  }
}

spec fn honors_declarations_of(vote: Vote, other: Vote, declared: Declarations) -> Bool {
  (if declared.first_hand.has(vote.source) { vote.share == 1.0 })
    and (if declared.copies(vote.source, other.source) { vote.share == 0.0 })
    and (if declared.are_kin(vote.source, other.source) { vote.share == 0.0 or other.share == 0.0 })
}

// A vote counts in full if everyone else who gave the value is undecided or cleared with its
// source, and isn't its kin.
pub spec fn spares_votes(candidate: Candidate, claims: Claims, options: Options) -> Bool {
  every vote in candidate.votes {
    if candidate.votes.all(
      other => copying.are_spared(vote.source, other.source, claims, options)
    ) {
      vote.share == 1.0
    }
  }
}
