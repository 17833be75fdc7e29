// Why a table that's numbered from the ballots lists the claims.
part of table

proof fn voters_made_their_claims(table: Table, ballots: Ballots, claims: Claims, names: [Text]) {
  require table.is_grouped(), table.has_ballots(ballots, claims.confirmed)
  require invents_nothing(ballots, claims, names, names.size)
  claim every candidate in table.candidates {
    name = table.subjects[candidate.subject].name
    voters_in(ballots, name, candidate.value) == candidate.voters
  }

  claim every candidate in table.candidates {
    candidate.voters.strictly_sorted((a, b) => a < b) and every voter in candidate.voters {
      Int(voter) < names.size
        and claims.value(names[Int(voter)], table.subjects[candidate.subject].name)
          == candidate.value
    }
  }
}

proof fn ballots_list_the_claims(table: Table, ballots: Ballots, claims: Claims, names: [Text]) {
  require table.is_grouped(), table.has_ballots(ballots, claims.confirmed)
  require invents_nothing(ballots, claims, names, names.size),
    has_votes_of(ballots, claims, names, names.size)
  require table.sources.size == names.size,
    every at, source in table.sources { source.name == names[at] }
  require every name in names { claims.by_source.has(name) },
    every name, _ in claims.by_source { names.has(name) }
  require every name, _ in ballots { table.subjects.any(subject => subject.name == name) }
  require every name, value in claims.confirmed { voters_in(ballots, name, value) is not none }
  claim table.has_single_votes()
  claim table.invents_nothing(claims)
  claim table.omits_nothing(claims)
}

// A source votes for a candidate exactly if it gave that value, and for one of a subject's exactly
// if it mentions the subject.
pub proof fn claims_are_votes(table: Table, claims: Claims, source: SourceId, subject: SubjectId) {
  require table.lists(claims), Int(source) < table.sources.size, Int(subject) < table.subjects.size

  spec given = claims.value(table.sources[source].name, table.subjects[subject].name)
  claim (given is not none)
    == table.subjects[subject].candidates.any(id => table.candidates[id].voters.has(source))
  claim every id in table.subjects[subject].candidates {
    table.candidates[id].voters.has(source) == (given == table.candidates[id].value)
  }
}

// Finds the candidate that stands for a source's claim.
pub spec fn candidate_for(table: Table, claims: Claims, source: Str, subject: Str) -> CandidateId {
  require table.lists(claims), claims.value(source, subject) is not none
  claim Int(result) < table.candidates.size
  claim table.subjects[table.candidates[result].subject].name == subject
  claim claims.value(source, subject) == table.candidates[result].value
  claim any voter in table.candidates[result].voters { table.sources[voter].name == source }

  CandidateId(
    table.candidates.find_where(candidate => {
      table.subjects[candidate.subject].name == subject
        and candidate.voters.any(voter => table.sources[voter].name == source)
    }) else 0
  )
}

pub proof fn kinship_matches_claims(table: Table, claims: Claims, a: SourceId, b: SourceId) {
  require table.lists(claims), Int(a) < table.sources.size, Int(b) < table.sources.size

  spec ours = table.sources[a].name
  spec theirs = table.sources[b].name
  spec declared = claims.declared
  claim table.kinship.is_first_hand(a) == declared.first_hand.has(ours)
  claim table.kinship.are_both_first_hand(a, b) == declared.are_both_first_hand(ours, theirs)
  claim table.kinship.copies(a, b) == declared.copies(ours, theirs)
  claim table.kinship.are_kin(a, b) == declared.are_kin(ours, theirs)
  claim table.kinship.are_kin(b, a) == declared.are_kin(ours, theirs)
  claim declared.are_kin(theirs, ours) == declared.are_kin(ours, theirs)
  claim if declared.are_kin(ours, theirs) {
    table.kinship.is_linked(a)
      and table.kinship.is_linked(b)
      and not declared.are_both_first_hand(ours, theirs)
  }

  declared.kin_facts(ours, theirs)
  prove table.names()[Int(a)] == ours and table.names()[Int(b)] == theirs
}

pub proof fn common_mistakes_match_claims(table: Table, claims: Claims, id: CandidateId) {
  require table.lists(claims), Int(id) < table.candidates.size

  spec subject = table.candidates[id].subject
  spec name = table.subjects[subject].name
  claim table.is_marked_common(id) == claims.is_common_mistake(name)

  prove every a: SourceId, ours in table.sources {
    every b: SourceId, theirs in table.sources {
      table.kinship.are_both_first_hand(a, b)
        == claims.declared.are_both_first_hand(ours.name, theirs.name)
    }
  } by {
    kinship_matches_claims(table, claims, a, b)
  }

  prove every source: SourceId, each in table.sources {
    every pick in table.subjects[subject].candidates {
      table.votes_for(source, pick)
        == (claims.value(each.name, name) == table.candidates[pick].value)
    }
  } by {
    claims_are_votes(table, claims, source, subject)
  }

  prove if table.is_marked_common(id) { claims.is_common_mistake(name) }
  prove if claims.is_common_mistake(name) { table.subjects[subject].confirmed is not none }
  prove if table.subjects[subject].confirmed is some(truth) {
    if table.voters_of(truth).first() is some(voter) {
      claims.value(table.sources[voter].name, name) == claims.confirmed.get(name)
    }
  }

  prove if claims.is_common_mistake(name) {
    table.subjects[subject].confirmed is some(truth) and table.voters_of(truth).is_empty()
  }

  prove every first: Text {
    every second: Text {
      if claims.declared.are_both_first_hand(first, second)
          and claims.value(first, name) is some(wrong)
          and claims.value(second, name) == wrong {
        table.subjects[subject].candidates.any(each => table.has_two_first_hand(each))
      }
    }
  } by {
    if claims.declared.are_both_first_hand(first, second)
        and claims.value(first, name) is some(wrong)
        and claims.value(second, name) == wrong {
      pick = candidate_for(table, claims, first, name)
      prove candidate_for(table, claims, second, name) == pick
      prove table.subjects[subject].candidates.has(pick)
      prove table.has_two_first_hand(pick)
    }
  }
}
