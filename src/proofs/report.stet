// The steps from what's true of the estimate to what a report promises.
part of report

proof fn Report.spared_vote_is_whole(self, voter: SourceId, at: Size) {
  require Int(voter) < @table.sources.size, at < @table.sources[voter].picks.size

  spec voters = @table.voters_of(@table.sources[voter].picks[at])
  claim if every other in voters {
    copying.are_spared(@table.sources[voter].name, @table.sources[other].name, @claims, @options)
  } {
    @estimate.shares[voter][at] == 1.0
  }

  copying.spared_voters_take_nothing(
    @table, @claims, @estimate.grounds, voter, voters, true, @options,
  )
  copying.spared_voters_take_nothing(
    @table, @claims, @estimate.grounds, voter, voters, false, @options,
  )
}

proof fn Report.rivals_were_given(self, id: CandidateId) {
  require Int(id) < @table.candidates.size

  spec subject = @table.subject_name(id)
  spec has_rival = @table.alternatives_of(id).any(rival => rival != id)
  claim if has_rival and not @claims.confirmed.has(subject) {
    any source: Text {
      @claims.value(source, subject) is some(other) and other != @table.candidates[id].value
    }
  }

  if @table.alternatives_of(id).first_where(each => each != id) is some(rival)
      and not @claims.confirmed.has(subject) {
    prove @table.candidates[rival].subject == @table.candidates[id].subject
    prove @table.candidates[rival].value != @table.candidates[id].value
    prove @table.candidates[rival].voters.size > 0
    spec source = @table.sources[@table.candidates[rival].voters[0]].name
    prove @claims.value(source, subject) == @table.candidates[rival].value
  }
}

proof fn Report.checks_match_claims(self, id: SourceId) {
  require Int(id) < @table.sources.size

  spec picks = @table.picks_of(id)
  claim voting.checked(@table, picks)
    == picks.filter(pick => @claims.can_check(@table.sources[id].name, @table.subject_name(pick)))

  prove every pick in picks {
    voting.is_checked(@table, pick)
      == @claims.can_check(@table.sources[id].name, @table.subject_name(pick))
  } by {
    @check_matches_claims(id, pick)
  }
}

proof fn Report.check_matches_claims(self, id: SourceId, pick: CandidateId) {
  require @table.votes_for(id, pick)

  spec source = @table.sources[id].name
  spec subject = @table.subject_name(pick)
  claim voting.is_checked(@table, pick) == @claims.can_check(source, subject)

  spec voters = @table.voters_of(pick)
  if voters.size > 1 {
    spec second = if voters[0] == id { voters[1] } else { voters[0] }
    prove @table.sources[second].name != source
      and @claims.value(@table.sources[second].name, subject) is not none
  }

  spec alternatives = @table.alternatives_of(pick)
  if alternatives.size > 1 {
    prove alternatives[0] != pick or alternatives[1] != pick
    @rivals_were_given(pick)
  }

  prove if voting.is_checked(@table, pick) { @claims.can_check(source, subject) }
  prove every other: Text {
    if other != source and @claims.value(other, subject) is not none {
      voting.is_checked(@table, pick)
    }
  } by {
    if @claims.value(other, subject) is not none {
      theirs = table.candidate_for(@table, @claims, other, subject)
      prove alternatives.has(theirs) and alternatives.has(pick)
    }
  }
}

proof fn Report.shared_mistakes_match(
  self,
  copier: SourceId,
  other: SourceId,
  shared: [SharedClaim],
  ours: Map<Text, Text>,
  theirs: Map<Text, Text>,
) {
  require Int(copier) < @table.sources.size, Int(other) < @table.sources.size

  spec a = @table.sources[copier].name
  spec b = @table.sources[other].name

  require @claims.by_source.get(a) is some(x)
    and @claims.by_source.get(b) is some(y)
    and ((identical(ours, x) and identical(theirs, y))
      or (identical(ours, y) and identical(theirs, x)))
  require lists_what_is_shared(shared, ours, theirs)
  require every each in shared { each.is_mistake == @errs_about(copier, each.subject) }

  claim shared.any(each => each.is_mistake) == @share_a_mistake(copier, other)

  prove every pick in @table.picks_of(copier) {
    @table.votes_for(other, pick) == shared.any(each => each.subject == @table.subject_name(pick))
  } by {
    table.claims_are_votes(@table, @claims, copier, @table.candidates[pick].subject)
    table.claims_are_votes(@table, @claims, other, @table.candidates[pick].subject)
    spec subject = @table.subject_name(pick)
    spec value = @table.candidates[pick].value
    prove @claims.value(a, subject) == value
    prove @table.votes_for(other, pick) == (@claims.value(b, subject) == value)
    prove @table.votes_for(other, pick)
      == (ours.get(subject) == value and theirs.get(subject) == value)
  }
}
