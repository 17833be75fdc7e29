// Compares every source with those that it overlaps, and discounts the votes that it may have
// copied.
//
// The data can't say who copied whom. So of any two sources, the lower in rank is treated as the
// possible copier.
part comparing, gathering, grounds, witnesses, proofs/copying

import ./background { Background }
import ./claims { Claims }
import ./evidence { Clue, Evidence, Suspect, Suspicion }
import ./groups { Group }
import ./inputs { Inputs }
import ./opening { Trust }
import ./opposition
import ./options { Options }
import ./poll { Poll }
import ./ranking { Ranking }
import ./rarity { Rarity }
import ./table as tables { CandidateId, SourceId, SubjectId, Table }
import ./voting { Shares, Witnessed }

// Each claim that's heard is discounted once for each possible original that gave the same
// value. A claim that no original shares is the source's own work, and keeps its whole vote.
//
// While the vote is doubted, any long agreement looks like copying. Careful sources that were
// discounted for it could lose to one sloppy source, and their right answers would then pass for
// shared mistakes in every later round. So a thin case has to wait until the vote is trusted.
//
// Pairs aren't stored, so this also finds which subjects are witnessed, while they're at hand.
pub fn estimate_shares(table: Table, grounds: Grounds, options: Options) -> (Shares, Witnessed) {
  proved require table.is_whole()
    and grounds.ranks_all(table)
    and grounds.ranking.hearing.is_fair(table)
  claim are_shares(result.0, table, table.sources.size, grounds, options)
  claim are_witnessed(result.1, table, table.sources.size, grounds, options)

  var comparer = Comparer.new(table), shares = Shares.new()
  var kept = Kept.filled(table.sources, 1.0), witnessed = Witnessed.filled(table.subjects, false)
  for copier: SourceId, _ in table.sources {
    invariant comparer.fits(table) and is_blank(kept, table)

    // Both results are complete for the sources so far.
    invariant are_shares(shares, table, copier, grounds, options)
    invariant are_witnessed(witnessed, table, copier, grounds, options)

    var comparisons = comparer.comparisons(table, copier, grounds, options)
    if grounds.in_doubt[copier] { comparisons.retain(each => not each.is_thin) }
    note_discounts(edit kept, comparisons)
    prove every other: SourceId, _ in table.sources {
      identical(kept[other], kept_against(table, grounds, copier, other, options))
    }

    prove every pick in table.picks_of(copier) {
      identical(
        share_by(kept, table, grounds, copier, pick),
        share_of(table, grounds, copier, pick, options),
      )
    } by {
      share_by_is_share_of(kept, table, grounds, copier, pick, options)
    }

    shares.push(own_shares(table, grounds, copier, kept))
    note_witnesses(edit witnessed, table, grounds, copier, kept)
    clear_discounts(edit kept, comparisons)
  }

  (shares, witnessed)
}

// For each other source, the share of a vote that one copier keeps where they agree. It's reused,
// so that a source only takes time for those that it overlaps.
type Kept = SideTable<SourceId, F64>

spec fn is_blank(kept: Kept, table: Table) -> Bool {
  kept.items.size == table.sources.size and every share in kept.items { identical(share, 1.0) }
}

fn note_discounts(edit kept: Kept, comparisons: [Comparison]) {
  claim kept.items.size == (old kept).items.size
  claim every other, share in kept.items {
    if comparisons.any(each => Int(each.source) == other) {
      comparisons.any(
        each => Int(each.source) == other and identical(share, each.suspicion.kept_share())
      )
    } else {
      identical(share, (old kept).items[other])
    }
  }

  for comparison in comparisons { kept[comparison.source] = comparison.suspicion.kept_share() }
}

fn clear_discounts(edit kept: Kept, comparisons: [Comparison]) {
  claim kept.items.size == (old kept).items.size
  claim every other, share in kept.items {
    identical(
      share,
      if comparisons.any(each => Int(each.source) == other) {
        1.0
      } else {
        (old kept).items[other]
      },
    )
  }

  for comparison in comparisons { kept[comparison.source] = 1.0 }
}

fn own_shares(table: Table, grounds: Grounds, copier: SourceId, kept: Kept) -> List<F64> {
  claim result.size == table.picks_of(copier).size
  claim every at, pick in table.picks_of(copier) {
    identical(result[at], share_by(kept, table, grounds, copier, pick))
  }

  hearing = grounds.ranking.hearing
  table.sources[copier].picks.map(pick => {
    if hearing.silences(table, copier, pick) { return 0.0 }
    share = multiply(kept, hearing.voters(table, pick))
    if not hearing.silences_any(pick) { return share }
    share
      * multiply(kept, hearing.silenced_above(table, copier, grounds.ranking.ranks[copier], pick))
  })
}

fn multiply(kept: Kept, voters: [SourceId]) -> F64 {
  claim identical(result, product(kept, voters))

  var share = 1.0
  for voter in voters { share *= kept[voter] }

  share
}

spec fn share_by(
  kept: Kept,
  table: Table,
  grounds: Grounds,
  copier: SourceId,
  pick: CandidateId,
) -> F64 {
  if grounds.ranking.hearing.leaves_out(table, copier, pick) { return 0.0 }
  share = product(kept, grounds.ranking.hearing.voters_of(table, pick))
  if not grounds.ranking.hearing.silences_any(pick) { return share }
  share * product(kept, grounds.silenced_over(table, copier, pick))
}

spec fn product(kept: Kept, voters: [SourceId]) -> F64 {
  last = voters.last() else return 1.0
  product(kept, voters[..voters.size - 1]) * (kept.items.get(Int(last)) else 1.0)
}

// Whether `shares` has the shares of the first `count` sources.
pub spec fn are_shares(
  shares: Shares,
  table: Table,
  count: Int,
  grounds: Grounds,
  options: Options,
) -> Bool {
  shares.items.size == count and every copier: SourceId, source in table.sources {
    if Int(copier) < count {
      shares[copier].size == source.picks.size and every at, pick in source.picks {
        identical(shares[copier][at], share_of(table, grounds, copier, pick, options))
      }
    }
  }
}

pub spec fn share_of(
  table: Table,
  grounds: Grounds,
  copier: SourceId,
  pick: CandidateId,
  options: Options,
) -> F64 {
  if grounds.ranking.hearing.leaves_out(table, copier, pick) { return 0.0 }
  share =
    share_left(table, grounds, copier, grounds.ranking.hearing.voters_of(table, pick), options)
  if not grounds.ranking.hearing.silences_any(pick) { return share }
  share * share_left(table, grounds, copier, grounds.silenced_over(table, copier, pick), options)
}

// What's left of a vote, after the discount for each of the voters that agree with it.
pub spec fn share_left(
  table: Table,
  grounds: Grounds,
  copier: SourceId,
  voters: [SourceId],
  options: Options,
) -> F64 {
  last = voters.last() else return 1.0
  before = share_left(table, grounds, copier, voters[..voters.size - 1], options)
  before * kept_against(table, grounds, copier, last, options)
}

// The share of a vote that's kept where one other source agrees with it.
spec fn kept_against(
  table: Table,
  grounds: Grounds,
  copier: SourceId,
  other: SourceId,
  options: Options,
) -> F64 {
  opaque
  seen = evidence_between(table, grounds, copier, other)
  if seen.overlap < options.min_overlap or seen.is_cleared() { return 1.0 }
  if not grounds.outranks(other, copier) { return 1.0 }
  if grounds.is_in_doubt(copier)
      and seen.is_thin(grounds.vouches_for(copier) and grounds.vouches_for(other)) {
    return 1.0
  }

  seen.judge(grounds.suspect_of(copier, other), options)?.kept_share() else 1.0
}

// Whether the rules forbid either source to lose any of its vote to the other.
pub spec fn are_spared(first: Str, second: Str, claims: Claims, options: Options) -> Bool {
  first == second
    or (not claims.declared.are_kin(first, second)
      and (claims.overlap(first, second) < options.min_overlap or claims.is_cleared(first, second)))
}
