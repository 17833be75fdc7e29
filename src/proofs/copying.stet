// Why the evidence about a pair says what the rules do about their claims.
part of copying

pub proof fn evidence_matches_claims(
  table: Table,
  claims: Claims,
  grounds: Grounds,
  copier: SourceId,
  other: SourceId,
) {
  require table.lists(claims), opposition.are_standings(grounds.background.standings, table)
  require Int(copier) < table.sources.size, Int(other) < table.sources.size

  spec seen = evidence_between(table, grounds, copier, other)
  spec ours = table.sources[copier].name
  spec theirs = table.sources[other].name
  claim seen.overlap == claims.overlap(ours, theirs)
    and seen.overlap == claims.overlap(theirs, ours)
  claim seen.is_cleared() == claims.is_cleared(ours, theirs)
  claim seen.is_cleared() == claims.is_cleared(theirs, ours)

  spec picks = table.picks_of(copier)
  evidence_counts_picks(table, grounds, copier, other, picks.size)
  overlap_counts_picks(table, claims, copier, other, ours, theirs)
  overlap_counts_picks(table, claims, copier, other, theirs, ours)
  opposition.differing_matches_claims(table, claims, copier, other)
  shared_picks_match_claims(table, claims, copier, other)
}

proof fn evidence_counts_picks(
  table: Table,
  grounds: Grounds,
  copier: SourceId,
  other: SourceId,
  count: Int,
) {
  require table.is_whole(), opposition.are_standings(grounds.background.standings, table)
  require 0 <= count <= table.picks_of(copier).size

  spec seen = evidence_after(table, grounds, copier, other, count)
  spec picks = table.picks_of(copier)[..count]
  claim seen.overlap == picks.count(pick => table.mentions(other, pick))
  claim (seen.agreements < seen.overlap) == picks.any(pick => table.votes_against(other, pick))
  claim (seen.disputed > 0 or seen.refuted > 0)
    == picks.any(pick => shares_opposed(table, other, pick))

  if count > 0 {
    evidence_counts_picks(table, grounds, copier, other, count - 1)
    prove not (table.votes_for(other, picks[count - 1])
      and table.votes_against(other, picks[count - 1]))
  }
}

proof fn gaps_add_nothing(
  table: Table,
  grounds: Grounds,
  copier: SourceId,
  other: SourceId,
  start: Int,
  end: Int,
) {
  require 0 <= start <= end <= table.picks_of(copier).size
  require every at in start..end { not table.mentions(other, table.picks_of(copier)[at]) }
  claim identical(
    evidence_after(table, grounds, copier, other, end),
    evidence_after(table, grounds, copier, other, start),
  )

  if start < end {
    gaps_add_nothing(table, grounds, copier, other, start, end - 1)
  }
}

spec fn shares_opposed(table: Table, source: SourceId, pick: CandidateId) -> Bool {
  table.votes_for(source, pick) and opposition.standing_of(table, pick) != :unopposed
}

proof fn shared_picks_match_claims(
  table: Table,
  claims: Claims,
  copier: SourceId,
  other: SourceId,
) {
  require table.lists(claims), Int(copier) < table.sources.size, Int(other) < table.sources.size

  spec ours = table.sources[copier].name
  spec theirs = table.sources[other].name
  spec shares_one = table.picks_of(copier).any(pick => shares_opposed(table, other, pick))
  claim shares_one == any subject: Text {
    claims.value(ours, subject) is some(value)
      and claims.value(theirs, subject) == value
      and claims.is_opposed(subject, value)
  }

  if table.picks_of(copier).first_where(pick => shares_opposed(table, other, pick)) is some(found) {
    opposition.standings_match_claims(table, claims, found)
    spec name = table.subjects[table.candidates[found].subject].name
    prove claims.value(ours, name) == table.candidates[found].value
      and claims.value(theirs, name) == table.candidates[found].value
  }

  prove every subject: Text {
    if claims.value(ours, subject) is some(value)
        and claims.value(theirs, subject) == value
        and claims.is_opposed(subject, value) {
      shares_one
    }
  } by {
    if claims.value(ours, subject) is some(value) and claims.value(theirs, subject) == value {
      pick = tables.candidate_for(table, claims, ours, subject)
      tables.claims_are_votes(table, claims, copier, table.candidates[pick].subject)
      tables.claims_are_votes(table, claims, other, table.candidates[pick].subject)
      opposition.standings_match_claims(table, claims, pick)
      prove table.picks_of(copier).has(pick) and table.votes_for(other, pick)
    }
  }
}

// The copier's picks and the subjects in common are matched one to one, so each side has at least
// as many as the other. `first` and `second` are the two sources' names, in either order.
proof fn overlap_counts_picks(
  table: Table,
  claims: Claims,
  copier: SourceId,
  other: SourceId,
  first: Text,
  second: Text,
) {
  require table.lists(claims), Int(copier) < table.sources.size, Int(other) < table.sources.size

  spec ours = table.sources[copier].name
  spec theirs = table.sources[other].name

  require (first == ours and second == theirs) or (first == theirs and second == ours)

  claim claims.overlap(first, second)
    == table.picks_of(copier).count(pick => table.mentions(other, pick))

  spec picks = table.picks_of(copier).filter(pick => table.mentions(other, pick))
  spec names = claims.by_source[first].keys().filter(name => claims.by_source[second].has(name))
  prove names.size == claims.overlap(first, second)
  prove names.all_distinct(name => name)
  prove table.picks_of(copier).all_distinct(pick => table.subject_name(pick))
  prove picks.all_distinct(pick => table.subject_name(pick))
  prove every pick in picks { names.has(table.subject_name(pick)) } by {
    tables.claims_are_votes(table, claims, copier, table.candidates[pick].subject)
    tables.claims_are_votes(table, claims, other, table.candidates[pick].subject)
    prove claims.by_source[first].has(table.subject_name(pick))
      and claims.by_source[second].has(table.subject_name(pick))
  }

  spec subjects = picks.map(pick => table.subject_name(pick))
  prove every name in names { subjects.has(name) } by {
    prove claims.value(ours, name) is not none and claims.value(theirs, name) is not none
    pick = tables.candidate_for(table, claims, ours, name)
    tables.claims_are_votes(table, claims, copier, table.candidates[pick].subject)
    tables.claims_are_votes(table, claims, other, table.candidates[pick].subject)
    prove table.picks_of(copier).has(pick) and table.mentions(other, pick)
    prove picks.has(pick)
  }

  pigeonhole(picks, pick => table.subject_name(pick), names)
  pigeonhole(names, name => name, subjects)
}

proof fn product_is_share_left(
  table: Table,
  grounds: Grounds,
  copier: SourceId,
  voters: [SourceId],
  options: Options,
  kept: Kept,
) {
  require every voter in voters {
    Int(voter) < kept.items.size
      and identical(kept[voter], kept_against(table, grounds, copier, voter, options))
  }

  claim identical(product(kept, voters), share_left(table, grounds, copier, voters, options))

  if voters.size > 0 {
    product_is_share_left(table, grounds, copier, voters[..voters.size - 1], options, kept)
  }
}

proof fn share_by_is_share_of(
  kept: Kept,
  table: Table,
  grounds: Grounds,
  copier: SourceId,
  pick: CandidateId,
  options: Options,
) {
  require table.is_whole(),
    grounds.ranking.hearing.is_fair(table),
    Int(pick) < table.candidates.size
  require kept.items.size == table.sources.size,
    every other: SourceId, _ in table.sources {
      identical(kept[other], kept_against(table, grounds, copier, other, options))
    }

  claim identical(
    share_by(kept, table, grounds, copier, pick),
    share_of(table, grounds, copier, pick, options),
  )

  spec heard = grounds.ranking.hearing.voters_of(table, pick)
  spec silenced = grounds.silenced_over(table, copier, pick)
  product_is_share_left(table, grounds, copier, heard, options, kept)
  product_is_share_left(table, grounds, copier, silenced, options, kept)
}

// A vote that's heard is whole if it's spared by everyone who gave the same value.
pub proof fn spared_vote_is_whole(
  table: Table,
  claims: Claims,
  grounds: Grounds,
  copier: SourceId,
  pick: CandidateId,
  options: Options,
) {
  require table.lists(claims), opposition.are_standings(grounds.background.standings, table)
  require grounds.ranking.hearing.is_fair(table), table.votes_for(copier, pick)

  spec is_spared = every other in table.voters_of(pick) {
    are_spared(table.sources[copier].name, table.sources[other].name, claims, options)
  }

  claim if is_spared and not grounds.ranking.hearing.leaves_out(table, copier, pick) {
    share_of(table, grounds, copier, pick, options) == 1.0
  }

  spec heard = grounds.ranking.hearing.voters_of(table, pick)
  spec silenced = grounds.silenced_over(table, copier, pick)
  grounds.ranking.hearing.lists_only_voters(
    table,
    copier,
    grounds.ranking.ranks.items.get(Int(copier)) else 0,
    pick,
  )
  prove every other in heard { Int(other) < table.sources.size }
  prove every other in silenced { Int(other) < table.sources.size }
  spared_voters_take_nothing(table, claims, grounds, copier, heard, options)
  spared_voters_take_nothing(table, claims, grounds, copier, silenced, options)
  prove if is_spared { share_left(table, grounds, copier, heard, options) == 1.0 }

  prove if is_spared { share_left(table, grounds, copier, silenced, options) == 1.0 }
}

// A voter that's undecided or cleared with the copier takes nothing from its vote, whoever else
// does.
pub proof fn spared_voter_takes_nothing(
  table: Table,
  claims: Claims,
  grounds: Grounds,
  copier: SourceId,
  other: SourceId,
  options: Options,
) {
  require table.lists(claims), opposition.are_standings(grounds.background.standings, table)
  require Int(copier) < table.sources.size, Int(other) < table.sources.size
  claim if are_spared(table.sources[copier].name, table.sources[other].name, claims, options) {
    identical(kept_against(table, grounds, copier, other, options), 1.0)
  }

  evidence_matches_claims(table, claims, grounds, copier, other)
}

proof fn spared_voters_take_nothing(
  table: Table,
  claims: Claims,
  grounds: Grounds,
  copier: SourceId,
  voters: [SourceId],
  options: Options,
) {
  require table.lists(claims), opposition.are_standings(grounds.background.standings, table)
  require Int(copier) < table.sources.size,
    every voter in voters { Int(voter) < table.sources.size }
  claim if every voter in voters {
    are_spared(table.sources[copier].name, table.sources[voter].name, claims, options)
  } {
    share_left(table, grounds, copier, voters, options) == 1.0
  }

  if every voter in voters {
    are_spared(table.sources[copier].name, table.sources[voter].name, claims, options)
  } {
    prove every voter in voters {
      identical(kept_against(table, grounds, copier, voter, options), 1.0)
    } by {
      spared_voter_takes_nothing(table, claims, grounds, copier, voter, options)
    }
  }
}

pub proof fn spared_pair_are_witnesses(
  table: Table,
  claims: Claims,
  grounds: Grounds,
  first: SourceId,
  second: SourceId,
  subject: SubjectId,
  witnessed: Witnessed,
  options: Options,
) {
  require table.lists(claims), opposition.are_standings(grounds.background.standings, table)
  require Int(first) < table.sources.size, Int(second) < table.sources.size
  require grounds.ranks_all(table), Int(subject) < table.subjects.size

  spec ours = table.sources[first].name
  spec theirs = table.sources[second].name
  claim if are_witnessed(witnessed, table, table.sources.size, grounds, options)
      and first != second
      and table.speaks_of(first, subject)
      and table.speaks_of(second, subject)
      and (are_spared(ours, theirs, claims, options)
        or claims.declared.are_both_first_hand(ours, theirs)) {
    witnessed[subject]
  }

  tables.kinship_matches_claims(table, claims, first, second)
  evidence_matches_claims(table, claims, grounds, first, second)
  spared_voter_takes_nothing(table, claims, grounds, first, second, options)
  spared_voter_takes_nothing(table, claims, grounds, second, first, options)
}
