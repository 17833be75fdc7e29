// Gathers the evidence about pairs of sources. The discounts use `Comparer`, which takes all of a
// source's pairs at once, and the verdicts use `compare`. Both are proved to find the same
// evidence.
part of copying

// What the claims show about whether a possible copier copied `source`.
pub data Comparison { source: SourceId, suspicion: Suspicion, is_thin: Bool }

// Scratch space for comparing one source with all the others. Pairs are never stored, so memory
// grows with the number of claims and not with the square of the number of sources.
pub type Comparer { tally: Tally }
  claim @tally.met.is_empty()
    and every seen in @tally.evidence.items { identical(seen, Evidence {}) }

pub fn Comparer.new(table: Table) -> Comparer {
  claim result.fits(table)

  Comparer { tally: Tally { evidence: SideTable.filled(table.sources, Evidence {}), met: [] } }
}

pub spec fn Comparer.fits(self, table: Table) -> Bool {
  @tally.evidence.items.size == table.sources.size
}

// Judges `copier` against each higher-ranked source that it overlaps enough.
pub fn Comparer.comparisons(
  edit self,
  table: Table,
  copier: SourceId,
  grounds: Grounds,
  options: Options,
) -> List<Comparison> {
  proved require table.is_whole() and @fits(table)
  claim @fits(table)
  claim every comparison in result { is_comparison(comparison, table, grounds, copier, options) }
  claim every other: SourceId, _ in table.sources {
    if evidence_between(table, grounds, copier, other).overlap >= options.min_overlap
        and grounds.outranks(other, copier) {
      result.any(comparison => comparison.source == other)
    }
  }

  edit tally = @tally
  for at, pick in table.sources[copier].picks {
    invariant tally.is_tidy() and tally.evidence.items.size == table.sources.size
    invariant every other: SourceId, _ in table.sources {
      identical(tally.evidence[other], evidence_after(table, grounds, copier, other, at))
    }

    tally.add_claim(table, pick, grounds.clue(copier, at, pick))
  }

  var comparisons = List<Comparison>()
  for at, source in tally.met {
    invariant every other: SourceId, _ in table.sources {
      identical(
        tally.evidence[other],
        if tally.met[at..].has(other) {
          evidence_between(table, grounds, copier, other)
        } else {
          Evidence {}
        },
      )
    }

    invariant every other in tally.met[..at] {
      if evidence_between(table, grounds, copier, other).overlap >= options.min_overlap
          and grounds.outranks(other, copier) {
        comparisons.any(comparison => comparison.source == other)
      }
    }

    seen = replace(edit tally.evidence[source], Evidence {})
    if grounds.ranking.ranks[source] >= grounds.ranking.ranks[copier] { continue }
    if seen.judge(grounds.suspect(copier, source), options) is some(suspicion) {
      is_thin = seen.is_thin(
        are_vouched_for: grounds.background.vouched[copier] and grounds.background.vouched[source]
      )
      comparisons.push(Comparison { source, suspicion, is_thin })
    }
  }

  tally.met.clear()
  comparisons
}

pub spec fn is_comparison(
  comparison: Comparison,
  table: Table,
  grounds: Grounds,
  copier: SourceId,
  options: Options,
) -> Bool {
  seen = evidence_between(table, grounds, copier, comparison.source)
  Int(comparison.source) < table.sources.size
    and grounds.outranks(comparison.source, copier)
    and identical(
      seen.judge(grounds.suspect_of(copier, comparison.source), options),
      some(comparison.suspicion),
    )
    and comparison.is_thin
      == seen.is_thin(grounds.vouches_for(copier) and grounds.vouches_for(comparison.source))
}

// The evidence so far about each other source, and a list of those that have any.
type Tally { evidence: SideTable<SourceId, Evidence>, met: List<SourceId> }

spec fn Tally.is_tidy(self) -> Bool {
  @evidence.items.size <= 1 << 32
    and @met.all_distinct(id => id)
    and (every id in @met { Int(id) < @evidence.items.size and @evidence[id].overlap > 0 })
    and (every at, seen in @evidence.items {
      @met.has(SourceId(at)) or identical(seen, Evidence {})
    })
}

// Counts one of the copier's claims for or against everyone who mentions its subject.
fn Tally.add_claim(edit self, table: Table, pick: CandidateId, clue: Clue) {
  proved require table.is_whole() and @is_tidy() and @evidence.items.size == table.sources.size
  claim @is_tidy() and @evidence.items.size == table.sources.size
  claim every other: SourceId, _ in table.sources {
    (old @evidence)[other].leads_to(
      @evidence[other],
      table.votes_for(other, pick),
      table.votes_against(other, pick),
      clue,
    )
  }

  candidates = table.alternatives(pick)
  for at, candidate in candidates {
    invariant every other: SourceId, _ in table.sources {
      (old @evidence)[other].leads_to(
        @evidence[other],
        candidates[..at].has(pick) and table.votes_for(other, pick),
        candidates[..at].any(rival => rival != pick and table.votes_for(other, rival)),
        clue,
      )
    }

    voters = table.candidates[candidate].voters
    if candidate == pick { @add_agreements(voters, clue) } else { @add_disagreements(voters, clue) }
  }
}

fn Tally.add_agreements(edit self, voters: [SourceId], clue: Clue) {
  proved require @is_tidy() and voters.strictly_sorted((a, b) => a < b)
  claim @is_tidy() and @evidence.items.size == (old @evidence).items.size
  claim every other, seen in @evidence.items {
    (old @evidence).items[other].leads_to(seen, voters.has(SourceId(other)), false, clue)
  }

  for voter in voters { @meet(voter).add_agreement(clue) }
}

fn Tally.add_disagreements(edit self, voters: [SourceId], clue: Clue) {
  proved require @is_tidy() and voters.strictly_sorted((a, b) => a < b)
  claim @is_tidy() and @evidence.items.size == (old @evidence).items.size
  claim every other, seen in @evidence.items {
    (old @evidence).items[other].leads_to(seen, false, voters.has(SourceId(other)), clue)
  }

  for voter in voters { @meet(voter).add_disagreement(clue) }
}

// Returns the evidence about another source, and notes that source the first time.
fn Tally.meet(edit self, other: SourceId) -> edit Evidence {
  if @evidence[other].overlap == 0 { @met.push(other) }
  @evidence[other]
}

// Gathers the evidence about a single pair, in time for the smaller source's claims.
pub fn compare(table: Table, grounds: Grounds, copier: SourceId, other: SourceId) -> Evidence {
  proved require table.is_whole()
    and Int(copier) < table.sources.size
    and Int(other) < table.sources.size
  claim identical(result, evidence_between(table, grounds, copier, other))

  picks = table.sources[copier].picks
  var seen = Evidence {}, at = 0
  loop {
    invariant identical(seen, evidence_after(table, grounds, copier, other, at))

    next = table.next_in_common(copier, other, at)
    proof gaps_add_nothing(table, grounds, copier, other, at, next)
    pick = picks.get(next) else return seen
    clue = grounds.clue(copier, next, pick)
    if table.has_voted(other, pick) {
      seen.add_agreement(clue)
    } else {
      seen.add_disagreement(clue)
    }

    at = next + 1
  }
}

pub spec fn evidence_between(
  table: Table,
  grounds: Grounds,
  copier: SourceId,
  other: SourceId,
) -> Evidence {
  evidence_after(table, grounds, copier, other, table.picks_of(copier).size)
}

// The evidence in the first `count` of the copier's claims.
spec fn evidence_after(
  table: Table,
  grounds: Grounds,
  copier: SourceId,
  other: SourceId,
  count: Int,
) -> Evidence {
  claim 0 <= result.disputed <= result.agreements <= result.overlap <= max(count, 0)
  claim 0 <= result.refuted <= result.agreements
  claim 0 <= result.right <= result.agreements and 0 <= result.right_alone <= result.overlap

  if not 0 < count <= table.picks_of(copier).size { return Evidence {} }
  pick = table.picks_of(copier)[count - 1]
  before = evidence_after(table, grounds, copier, other, count - 1)
  clue = grounds.clue_of(copier, count - 1, pick)
  if table.votes_against(other, pick) {
    right_alone = before.right_alone + Int(clue.is_right)
    return Evidence { ..before, overlap: before.overlap + 1, right_alone }
  }

  if not table.votes_for(other, pick) { return before }
  Evidence {
    overlap: before.overlap + 1,
    agreements: before.agreements + 1,
    right: before.right + Int(clue.is_right),
    right_alone: before.right_alone,
    from_rest: if clue.is_right {
      before.from_rest
    } else {
      evidence.added(before.from_rest, clue.support)
    },
    disputed: before.disputed + Int(clue.standing == :disputed),
    refuted: before.refuted + Int(clue.standing == :refuted),
    from_refuted: if clue.standing == :refuted {
      before.from_refuted + clue.support[2]
    } else {
      before.from_refuted
    },
  }
}
