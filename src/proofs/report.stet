// The steps from what's true of the estimate to what a report promises.
part of report

proof fn Report.spared_vote_is_whole(self, voter: SourceId, at: Size) {
  require Int(voter) < @table.sources.size, at < @table.sources[voter].picks.size

  spec voters = @table.voters_of(@table.sources[voter].picks[at])
  claim if every other in voters {
    copying.are_spared(@table.sources[voter].name, @table.sources[other].name, @claims, @options)
  } {
    @estimate.shares[voter][at] == 1.0
  }

  copying.spared_voters_take_nothing(
    @table, @claims, @estimate.grounds, voter, voters, true, @options,
  )
  copying.spared_voters_take_nothing(
    @table, @claims, @estimate.grounds, voter, voters, false, @options,
  )
}
