// The steps from what's true of the estimate to what a report promises.
part of report

proof fn Report.spared_vote_is_whole(self, voter: SourceId, at: Size) {
  require Int(voter) < @table.sources.size, at < @table.sources[voter].picks.size

  spec voters = @table.voters_of(@table.sources[voter].picks[at])
  claim if every other in voters {
    copying.are_spared(@table.sources[voter].name, @table.sources[other].name, @claims, @options)
  } {
    @estimate.shares[voter][at] == 1.0
  }

  copying.spared_voters_take_nothing(
    @table, @claims, @estimate.grounds, voter, voters, true, @options,
  )
  copying.spared_voters_take_nothing(
    @table, @claims, @estimate.grounds, voter, voters, false, @options,
  )
}

proof fn Report.rivals_were_given(self, id: CandidateId) {
  require Int(id) < @table.candidates.size

  spec subject = @table.subject_name(id)
  spec has_rival = @table.alternatives_of(id).any(rival => rival != id)
  claim if has_rival and not @claims.confirmed.has(subject) {
    any source: Text {
      @claims.value(source, subject) is some(other) and other != @table.candidates[id].value
    }
  }

  if @table.alternatives_of(id).first_where(each => each != id) is some(rival)
      and not @claims.confirmed.has(subject) {
    prove @table.candidates[rival].subject == @table.candidates[id].subject
    prove @table.candidates[rival].value != @table.candidates[id].value
    prove @table.candidates[rival].voters.size > 0
    spec source = @table.sources[@table.candidates[rival].voters[0]].name
    prove @claims.value(source, subject) == @table.candidates[rival].value
  }
}
