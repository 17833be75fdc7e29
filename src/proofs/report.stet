// The steps from what's true of the estimate to what a report promises.
part of report

proof fn Report.spared_vote_is_whole(self, voter: SourceId, at: Size) {
  require Int(voter) < @table.sources.size, at < @table.sources[voter].picks.size

  spec voters = @table.voters_of(@table.sources[voter].picks[at])
  claim if every other in voters {
    copying.are_spared(@table.sources[voter].name, @table.sources[other].name, @claims, @options)
  } {
    @estimate.shares[voter][at] == 1.0
  }

  copying.spared_voters_take_nothing(
    @table, @claims, @estimate.grounds, voter, voters, true, @options,
  )
  copying.spared_voters_take_nothing(
    @table, @claims, @estimate.grounds, voter, voters, false, @options,
  )
}

proof fn Report.rivals_were_given(self, id: CandidateId) {
  require Int(id) < @table.candidates.size

  spec subject = @table.subject_name(id)
  spec has_rival = @table.alternatives_of(id).any(rival => rival != id)
  claim if has_rival and not @claims.confirmed.has(subject) {
    any source: Text {
      @claims.value(source, subject) is some(other) and other != @table.candidates[id].value
    }
  }

  if @table.alternatives_of(id).first_where(each => each != id) is some(rival)
      and not @claims.confirmed.has(subject) {
    prove @table.candidates[rival].subject == @table.candidates[id].subject
    prove @table.candidates[rival].value != @table.candidates[id].value
    prove @table.candidates[rival].voters.size > 0
    spec source = @table.sources[@table.candidates[rival].voters[0]].name
    prove @claims.value(source, subject) == @table.candidates[rival].value
  }
}

proof fn Report.checks_match_claims(self, id: SourceId) {
  require Int(id) < @table.sources.size
  claim every pick in @table.picks_of(id) { @is_fairly_counted(@table.sources[id].name, pick) } by {
    @check_matches_claims(id, pick)
  }
}

proof fn Report.check_matches_claims(self, id: SourceId, pick: CandidateId) {
  require @table.votes_for(id, pick)

  spec source = @table.sources[id].name
  claim @is_fairly_counted(source, pick)

  spec subject = @table.candidates[pick].subject
  spec name = @table.subject_name(pick)
  prove every other: SourceId, each in @table.sources {
    @table.speaks_of(other, subject) == (@claims.value(each.name, name) is not none)
  } by {
    table.claims_are_votes(@table, @claims, other, subject)
  }

  prove if @estimate.witnessed[subject] { @claims.can_check(source, name) }
  prove every other: SourceId, each in @table.sources {
    if other != id
        and @table.speaks_of(other, subject)
        and copying.are_spared(source, each.name, @claims, @options) {
      @estimate.witnessed[subject]
    }
  } by {
    copying.spared_pair_are_witnesses(
      @table, @claims, @estimate.grounds, id, other, subject, @estimate.witnessed, true, @options,
    )
    copying.spared_pair_are_witnesses(
      @table, @claims, @estimate.grounds, id, other, subject, @estimate.witnessed, false, @options,
    )
  }
}

proof fn Report.shared_mistakes_match(
  self,
  copier: SourceId,
  other: SourceId,
  shared: [SharedClaim],
  ours: Map<Text, Text>,
  theirs: Map<Text, Text>,
) {
  require Int(copier) < @table.sources.size, Int(other) < @table.sources.size

  spec a = @table.sources[copier].name
  spec b = @table.sources[other].name

  require @claims.by_source.get(a) is some(x)
    and @claims.by_source.get(b) is some(y)
    and ((identical(ours, x) and identical(theirs, y))
      or (identical(ours, y) and identical(theirs, x)))
  require lists_what_is_shared(shared, ours, theirs)
  require every each in shared { each.is_mistake == @errs_about(copier, each.subject) }

  claim shared.any(each => each.is_mistake) == @share_a_mistake(copier, other)

  prove every pick in @table.picks_of(copier) {
    @table.votes_for(other, pick) == shared.any(each => each.subject == @table.subject_name(pick))
  } by {
    table.claims_are_votes(@table, @claims, copier, @table.candidates[pick].subject)
    table.claims_are_votes(@table, @claims, other, @table.candidates[pick].subject)
    spec subject = @table.subject_name(pick)
    spec value = @table.candidates[pick].value
    prove @claims.value(a, subject) == value
    prove @table.votes_for(other, pick) == (@claims.value(b, subject) == value)
    prove @table.votes_for(other, pick)
      == (ours.get(subject) == value and theirs.get(subject) == value)
  }
}
