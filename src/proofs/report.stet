// The steps from what's true of the estimate to what a report promises.
part of report

proof fn Report.spared_vote_is_whole(self, voter: SourceId, at: Size) {
  require Int(voter) < @table.sources.size, at < @table.sources[voter].picks.size

  spec voters = @table.voters_of(@table.sources[voter].picks[at])
  claim if every other in voters {
    copying.are_spared(@table.sources[voter].name, @table.sources[other].name, @claims, @options)
  } {
    @estimate.poll.shares[voter][at] == 1.0
  }

  spec pick = @table.sources[voter].picks[at]
  spec heard = @estimate.grounds.ranking.hearing.voters_of(@table, pick)
  prove hearing.are_heard(heard, voters, @table.kinship)
  prove every other in voters {
    if @table.kinship.copies(voter, other) or @table.kinship.are_kin(voter, other) {
      @claims.declared.are_kin(@table.sources[voter].name, @table.sources[other].name)
    }
  } by {
    table.kinship_matches_claims(@table, @claims, voter, other)
    @claims.declared.kin_facts(@table.sources[voter].name, @table.sources[other].name)
  }

  spec is_spared = every other in voters {
    copying.are_spared(@table.sources[voter].name, @table.sources[other].name, @claims, @options)
  }

  prove @table.votes_for(voter, pick)
  prove if is_spared { heard.has(voter) }
  copying.spared_vote_is_whole(@table, @claims, @estimate.grounds, voter, pick, @options)
}

proof fn Report.shares_honor_declarations(
  self,
  id: CandidateId,
  a: SourceId,
  b: SourceId,
  ours: Vote,
  theirs: Vote,
) {
  require @table.votes_for(a, id), @table.votes_for(b, id)
  require ours.source == @table.sources[a].name, @is_share(ours.share, a, id)
  require theirs.source == @table.sources[b].name, @is_share(theirs.share, b, id)
  claim honors_declarations_of(ours, theirs, @claims.declared)

  table.kinship_matches_claims(@table, @claims, a, b)
  table.kinship_matches_claims(@table, @claims, b, a)
  @claims.declared.kin_facts(ours.source, theirs.source)
  @claims.declared.kin_facts(theirs.source, ours.source)
  prove hearing.are_heard(
    @estimate.grounds.ranking.hearing.voters_of(@table, id),
    @table.voters_of(id),
    @table.kinship,
  )
}

proof fn Report.rivals_were_given(self, id: CandidateId) {
  require Int(id) < @table.candidates.size

  spec subject = @table.subject_name(id)
  spec has_rival = @table.alternatives_of(id).any(rival => rival != id)
  claim if has_rival and not @claims.confirmed.has(subject) {
    any source: Text {
      @claims.value(source, subject) is some(other) and other != @table.candidates[id].value
    }
  }

  if @table.alternatives_of(id).first_where(each => each != id) is some(rival)
      and not @claims.confirmed.has(subject) {
    prove @table.candidates[rival].subject == @table.candidates[id].subject
    prove @table.candidates[rival].value != @table.candidates[id].value
    prove @table.candidates[rival].voters.size > 0
    spec source = @table.sources[@table.candidates[rival].voters[0]].name
    prove @claims.value(source, subject) == @table.candidates[rival].value
  }
}

proof fn Report.accuracy_matches_claims(self, id: SourceId) {
  require Int(id) < @table.sources.size

  spec picks = @table.picks_of(id)
  claim identical(@estimate.poll.accuracies[id], @accuracy_of(@table.sources[id].name, picks))

  table.kinship_matches_claims(@table, @claims, id, id)
  prove every pick in picks {
    @table.is_marked_common(pick) == @claims.is_common_mistake(@table.subject_name(pick))
  } by {
    table.common_mistakes_match_claims(@table, @claims, pick)
  }
}

proof fn Report.checks_match_claims(self, id: SourceId) {
  require Int(id) < @table.sources.size
  claim every pick in @table.picks_of(id) { @is_fairly_counted(@table.sources[id].name, pick) } by {
    @check_matches_claims(id, pick)
  }
}

proof fn Report.check_matches_claims(self, id: SourceId, pick: CandidateId) {
  require @table.votes_for(id, pick)

  spec source = @table.sources[id].name
  claim @is_fairly_counted(source, pick)

  spec subject = @table.candidates[pick].subject
  spec name = @table.subject_name(pick)
  prove every other: SourceId, each in @table.sources {
    @table.speaks_of(other, subject) == (@claims.value(each.name, name) is not none)
  } by {
    table.claims_are_votes(@table, @claims, other, subject)
  }

  prove every a: SourceId, ours in @table.sources {
    every b: SourceId, theirs in @table.sources {
      @table.kinship.are_kin(a, b) == @claims.declared.are_kin(ours.name, theirs.name)
        and @table.kinship.are_kin(b, a) == @claims.declared.are_kin(ours.name, theirs.name)
    }
  } by {
    table.kinship_matches_claims(@table, @claims, a, b)
  }

  prove if @estimate.poll.witnessed[subject] {
    any a: SourceId, _ in @table.sources {
      any b: SourceId, _ in @table.sources {
        a != b
          and @table.speaks_of(a, subject)
          and @table.speaks_of(b, subject)
          and not @table.kinship.are_kin(a, b)
      }
    }
  }

  prove if @estimate.poll.witnessed[subject] { @claims.can_check(name) }
  prove every other: SourceId, each in @table.sources {
    if other != id
        and @table.speaks_of(other, subject)
        and (copying.are_spared(source, each.name, @claims, @options)
          or @claims.declared.are_both_first_hand(source, each.name)) {
      @estimate.poll.witnessed[subject]
    }
  } by {
    copying.spared_pair_are_witnesses(
      @table, @claims, @estimate.grounds, id, other, subject, @estimate.poll.witnessed, @options,
    )
  }
}

proof fn Report.shared_mistakes_match(
  self,
  copier: SourceId,
  other: SourceId,
  shared: [SharedClaim],
  ours: Map<Text, Text>,
  theirs: Map<Text, Text>,
) {
  require Int(copier) < @table.sources.size, Int(other) < @table.sources.size

  spec a = @table.sources[copier].name
  spec b = @table.sources[other].name

  require @claims.by_source.get(a) is some(x)
    and @claims.by_source.get(b) is some(y)
    and ((identical(ours, x) and identical(theirs, y))
      or (identical(ours, y) and identical(theirs, x)))
  require lists_what_is_shared(shared, ours, theirs)
  require every each in shared { each.is_mistake == @errs_about(copier, each.subject) }

  claim shared.any(each => each.is_mistake) == @share_a_mistake(copier, other)

  prove every pick in @table.picks_of(copier) {
    @table.votes_for(other, pick) == shared.any(each => each.subject == @table.subject_name(pick))
  } by {
    table.claims_are_votes(@table, @claims, copier, @table.candidates[pick].subject)
    table.claims_are_votes(@table, @claims, other, @table.candidates[pick].subject)
    spec subject = @table.subject_name(pick)
    spec value = @table.candidates[pick].value
    prove @claims.value(a, subject) == value
    prove @table.votes_for(other, pick) == (@claims.value(b, subject) == value)
    prove @table.votes_for(other, pick)
      == (ours.get(subject) == value and theirs.get(subject) == value)
  }
}
