// Why the standings in a table are those that the rules give for the claims.
part of opposition

proof fn nobody_differs_from_itself(table: Table, id: SourceId) {
  require table.is_whole()
  claim not differ(table, id, id)
}

pub proof fn differing_matches_claims(
  table: Table,
  claims: Claims,
  first: SourceId,
  second: SourceId,
) {
  require table.lists(claims), Int(first) < table.sources.size, Int(second) < table.sources.size

  spec ours = table.sources[first].name
  spec theirs = table.sources[second].name
  claim differ(table, first, second) == claims.differ(ours, theirs)

  prove if differ(table, first, second) { claims.differ(ours, theirs) }
  prove every subject: Text {
    if claims.value(ours, subject) is some(a)
        and claims.value(theirs, subject) is some(b)
        and a != b {
      differ(table, first, second)
    }
  } by {
    if claims.value(ours, subject) is some(a)
        and claims.value(theirs, subject) is some(b)
        and a != b {
      pick = tables.candidate_for(table, claims, ours, subject)
      rival = tables.candidate_for(table, claims, theirs, subject)
      prove table.candidates[pick].subject == table.candidates[rival].subject
      prove table.picks_of(first).has(pick) and table.votes_for(second, rival)
      prove table.alternatives_of(pick).has(rival)
      prove table.votes_against(second, pick)
    }
  }
}

pub proof fn standings_match_claims(table: Table, claims: Claims, id: CandidateId) {
  require table.lists(claims), Int(id) < table.candidates.size

  spec subject = table.subjects[table.candidates[id].subject].name
  spec value = table.candidates[id].value
  claim (standing_of(table, id) == :refuted) == claims.is_refuted(subject, value)
  claim (standing_of(table, id) != :unopposed) == claims.is_opposed(subject, value)

  prove every first: SourceId, ours in table.sources {
    every second: SourceId, theirs in table.sources {
      (table.kinship.are_both_first_hand(first, second)
          or (differ(table, first, second) and not table.kinship.are_kin(first, second)))
        == claims.can_second(ours.name, theirs.name)
    }
  } by {
    differing_matches_claims(table, claims, first, second)
    tables.kinship_matches_claims(table, claims, first, second)
  }

  prove if standing_of(table, id) == :disputed { claims.is_opposed(subject, value) }
  prove every first: Text {
    every second: Text {
      if claims.value(first, subject) is some(other)
          and other != value
          and claims.value(second, subject) == other
          and claims.can_second(first, second) {
        standing_of(table, id) != :unopposed
      }
    }
  } by {
    if claims.value(first, subject) is some(other)
        and other != value
        and claims.value(second, subject) == other
        and claims.can_second(first, second) {
      rival = tables.candidate_for(table, claims, first, subject)
      prove tables.candidate_for(table, claims, second, subject) == rival
      prove table.alternatives_of(id).has(rival) and rival != id
      prove has_seconder(table, rival)
    }
  }
}
