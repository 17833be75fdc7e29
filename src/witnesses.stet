// Finds the subjects on which sources can check each other. A copy can't check its original, or a
// family would come to look perfect by agreeing wherever nobody else has spoken.
part of copying

// Two sources check each other if the lower in rank keeps more than this much of its vote. Kin
// never do, and two first-hand sources always do.
const witness_share = 0.5

// Marks the copier's subjects that a higher-ranked source mentions too, which it doesn't copy.
fn note_witnesses(
  edit witnessed: Witnessed,
  table: Table,
  grounds: Grounds,
  copier: SourceId,
  kept: Kept,
) {
  proved require table.is_whole() and grounds.ranks_all(table) and Int(copier) < table.sources.size
  proved require witnessed.items.size == table.subjects.size
    and kept.items.size == table.sources.size
  claim witnessed.items.size == table.subjects.size
  claim every id: SubjectId, _ in table.subjects {
    witnessed[id]
      == ((old witnessed)[id]
        or (table.speaks_of(copier, id) and is_seen_by_another(table, grounds, copier, id, kept)))
  }

  picks = table.sources[copier].picks
  for at, pick in picks {
    invariant witnessed.items.size == table.subjects.size
    invariant every id: SubjectId, _ in table.subjects {
      witnessed[id]
        == ((old witnessed)[id]
          or (picks[..at].any(each => table.candidates[each].subject == id)
            and is_seen_by_another(table, grounds, copier, id, kept)))
    }

    subject = table.candidates[pick].subject
    if not witnessed[subject] {
      witnessed[subject] = finds_witness(table, grounds, copier, subject, kept)
    }
  }
}

fn finds_witness(
  table: Table,
  grounds: Grounds,
  copier: SourceId,
  subject: SubjectId,
  kept: Kept,
) -> Bool {
  proved require table.is_whole()
    and grounds.ranks_all(table)
    and kept.items.size == table.sources.size
  proved require Int(copier) < table.sources.size and Int(subject) < table.subjects.size
  claim result == is_seen_by_another(table, grounds, copier, subject, kept)

  table.subjects[subject].candidates.any(id => {
    table.candidates[id].voters.any(other => {
      grounds.ranking.ranks[other] < grounds.ranking.ranks[copier]
        and can_witness(table, copier, other, kept[other])
    })
  })
}

fn can_witness(table: Table, copier: SourceId, other: SourceId, kept: F64) -> Bool {
  (kept > witness_share or table.kinship.are_both_first_hand(copier, other))
    and not table.kinship.are_kin(copier, other)
}

spec fn is_seen_by_another(
  table: Table,
  grounds: Grounds,
  copier: SourceId,
  subject: SubjectId,
  kept: Kept,
) -> Bool {
  any other: SourceId, _ in table.sources {
    table.speaks_of(other, subject)
      and grounds.outranks(other, copier)
      and can_witness(table, copier, other, kept.items.get(Int(other)) else 1.0)
  }
}

// Whether `witnessed` has just the subjects on which one of the first `count` sources has a
// witness.
pub spec fn are_witnessed(
  witnessed: Witnessed,
  table: Table,
  count: Int,
  grounds: Grounds,
  options: Options,
) -> Bool {
  witnessed.items.size == table.subjects.size and every id: SubjectId, _ in table.subjects {
    witnessed[id] == any copier: SourceId, _ in table.sources {
      Int(copier) < count and has_witness(table, grounds, copier, id, options)
    }
  }
}

spec fn has_witness(
  table: Table,
  grounds: Grounds,
  copier: SourceId,
  subject: SubjectId,
  options: Options,
) -> Bool {
  table.speaks_of(copier, subject) and any other: SourceId, _ in table.sources {
    table.speaks_of(other, subject)
      and grounds.outranks(other, copier)
      and can_witness(table, copier, other, kept_against(table, grounds, copier, other, options))
  }
}
