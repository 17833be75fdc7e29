// The claims with numbers in place of names, for the estimate's loops. Everything is numbered in
// order of name, so that no result depends on the order in which the claims arrived.
part ballots, numbering, proofs/table

import ./claims { Claims }
import ./kinship { Kinship }

pub type SourceId = index of Table.sources
pub type SubjectId = index of Table.subjects
pub type CandidateId = index of Table.candidates

// `picks` has one candidate for each subject that the source mentions, in order of subject.
pub data Source { name: Text, picks: List<CandidateId> = [] }

pub data Subject { name: Text, candidates: List<CandidateId> = [], confirmed: CandidateId? = none }

// One possible value of a subject. Only a confirmed one can have no voters.
pub data Candidate { subject: SubjectId, value: Text, voters: List<SourceId> }

pub type Table {
  pub readonly sources: List<Source>,
  pub readonly subjects: List<Subject>,
  pub readonly candidates: List<Candidate>,
  pub readonly kinship: Kinship,
  // For each subject, whether it's a common mistake.
  common_mistakes: SideTable<SubjectId, Bool>,
}

pub fn Table.new(claims: Claims) -> Table {
  claim result.lists(claims)

  names = claims.by_source.keys().sorted()
  ballots = collect_ballots(claims, names)
  var table = Table {
    sources: [],
    subjects: [],
    candidates: [],
    kinship: Kinship.new(claims.declared, names),
    common_mistakes: SideTable.new(),
  }

  table.add_subjects(ballots, claims.confirmed)
  proof voters_made_their_claims(table, ballots, claims, names)
  table.add_sources(names)
  table.common_mistakes = table.find_common_mistakes()
  prove table.is_grouped()
  prove table.has_ballots(ballots, claims.confirmed)
  prove table.has_ordered_names()
  prove table.names() == names
  prove table.has_kinship(claims)
  proof ballots_list_the_claims(table, ballots, claims, names)
  table
}

pub fn Table.source_ids(self) -> List<SourceId> {
  List.filled_by(@sources.size, at => SourceId.at(@sources, at))
}

pub fn Table.find_source(self, name: Str) -> SourceId? {
  claim if result is some(id) { Int(id) < @sources.size and @sources[id].name == name }
  claim if @has_ordered_names() and result is none {
    every source in @sources { source.name != name }
  }

  at = @sources.partition_point(source => source.name < name)
  if @sources.get(at)?.name == name { SourceId.at(@sources, at) } else { none }
}

pub fn Table.find_subject(self, name: Str) -> SubjectId? {
  claim if result is some(id) { Int(id) < @subjects.size and @subjects[id].name == name }
  claim if @has_ordered_names() and result is none {
    every subject in @subjects { subject.name != name }
  }

  at = @subjects.partition_point(subject => subject.name < name)
  if @subjects.get(at)?.name == name { SubjectId.at(@subjects, at) } else { none }
}

// Returns all the candidates for a candidate's subject, including itself.
pub fn Table.alternatives(self, id: CandidateId) -> [CandidateId] {
  @subjects[@candidates[id].subject].candidates
}

// Returns the position in a source's `picks` of its claim about a subject.
pub fn Table.find_pick(self, source: SourceId, subject: SubjectId) -> Size? {
  claim if result is some(at) { @candidates[@sources[source].picks[at]].subject == subject }
  claim if @is_whole() and result is none {
    every pick in @sources[source].picks { @candidates[pick].subject != subject }
  }

  picks = @sources[source].picks
  at = @picks_before(source, subject)
  if @candidates[try picks.get(at)].subject == subject { at } else { none }
}

pub fn Table.has_voted(self, source: SourceId, id: CandidateId) -> Bool {
  proved require @is_whole() and Int(source) < @sources.size and Int(id) < @candidates.size
  claim result == @votes_for(source, id)

  @find_pick(source, @candidates[id].subject) is some(at) and @sources[source].picks[at] == id
}

// Returns the first position in a source's `picks`, from `start` on, whose subject the other source
// mentions too, or else the end. Each list leaps to the other's next subject, so the steps are
// limited by the shorter one.
pub fn Table.next_in_common(self, source: SourceId, other: SourceId, start: Size) -> Size {
  proved require @is_whole() and Int(source) < @sources.size and Int(other) < @sources.size
  proved require start <= @picks_of(source).size
  claim start <= result <= @picks_of(source).size
  claim every at in start..result { not @mentions(other, @picks_of(source)[at]) }
  claim if @picks_of(source).get(result) is some(pick) { @mentions(other, pick) }

  ours = @sources[source].picks
  theirs = @sources[other].picks
  var at = start
  while at < ours.size {
    invariant start <= at <= ours.size
    invariant every done in start..at { not @mentions(other, ours[done]) }

    subject = @candidates[ours[at]].subject
    next = theirs.get(@picks_before(other, subject)) else return ours.size
    if @candidates[next].subject == subject { return at }
    at = @picks_before(source, @candidates[next].subject)
  }

  at
}

// Returns how many of a source's claims are about earlier subjects.
fn Table.picks_before(self, source: SourceId, subject: SubjectId) -> Size {
  claim result <= @sources[source].picks.size
  claim if @is_whole() {
    every at, pick in @sources[source].picks {
      (at < result) == (@candidates[pick].subject < subject)
    }
  }

  @sources[source].picks.partition_point(pick => @candidates[pick].subject < subject)
}

// Whether a candidate's subject is a common mistake.
pub fn Table.is_common_mistake(self, id: CandidateId) -> Bool {
  claim result == @is_marked_common(id)

  @common_mistakes[@candidates[id].subject]
}

// These lookups give claims an answer for any id.

pub spec fn Table.picks_of(self, id: SourceId) -> [CandidateId] {
  if Int(id) < @sources.size { @sources[id].picks } else { [] }
}

pub spec fn Table.voters_of(self, id: CandidateId) -> [SourceId] {
  if Int(id) < @candidates.size { @candidates[id].voters } else { [] }
}

pub spec fn Table.alternatives_of(self, id: CandidateId) -> [CandidateId] {
  candidate = @candidates.get(Int(id)) else return []
  subject = @subjects.get(Int(candidate.subject)) else return []
  subject.candidates
}

pub spec fn Table.subject_name(self, id: CandidateId) -> Text {
  candidate = @candidates.get(Int(id)) else return ""
  subject = @subjects.get(Int(candidate.subject)) else return ""
  subject.name
}

// Whether the user confirmed another value for a candidate's subject.
pub spec fn Table.is_refuted(self, id: CandidateId) -> Bool {
  candidate = @candidates.get(Int(id)) else return false
  subject = @subjects.get(Int(candidate.subject)) else return false
  subject.confirmed is some(truth) and truth != id
}

pub spec fn Table.is_marked_common(self, id: CandidateId) -> Bool {
  candidate = @candidates.get(Int(id)) else return false
  @common_mistakes.items.get(Int(candidate.subject)) == true
}

pub spec fn Table.has_two_first_hand(self, id: CandidateId) -> Bool {
  @voters_of(id).any(a => @voters_of(id).any(b => @kinship.are_both_first_hand(a, b)))
}

pub spec fn Table.votes_for(self, source: SourceId, id: CandidateId) -> Bool {
  @voters_of(id).has(source)
}

pub spec fn Table.votes_against(self, source: SourceId, id: CandidateId) -> Bool {
  @alternatives_of(id).any(rival => rival != id and @votes_for(source, rival))
}

// Whether a source gives any value for a candidate's subject.
pub spec fn Table.mentions(self, source: SourceId, id: CandidateId) -> Bool {
  @votes_for(source, id) or @votes_against(source, id)
}

pub spec fn Table.speaks_of(self, source: SourceId, id: SubjectId) -> Bool {
  subject = @subjects.get(Int(id)) else return false
  subject.candidates.any(each => @votes_for(source, each))
}

// The three lists agree with each other, and a source has one vote for each subject at most.
pub spec fn Table.is_whole(self) -> Bool {
  @has_ordered_names() and @is_grouped() and @has_picks(@candidates.size) and @has_single_votes()
}

pub spec fn Table.has_ordered_names(self) -> Bool {
  (every j in 0..@sources.size {
    every i in 0..j { @sources[i].name < @sources[j].name }
  })
    and (every j in 0..@subjects.size {
      every i in 0..j { @subjects[i].name < @subjects[j].name }
    })
}

// Each subject lists its own candidates, which have different values and come after those of the
// subjects before it.
pub spec fn Table.is_grouped(self) -> Bool {
  @subjects.size <= 1 << 32
    and @candidates.size <= 1 << 32
    and (every id: SubjectId, subject in @subjects {
      subject.candidates.size > 0
        and subject.candidates.strictly_sorted((a, b) => a < b)
        and (every each in subject.candidates {
          Int(each) < @candidates.size and @candidates[each].subject == id
        })
        and (if subject.confirmed is some(truth) { subject.candidates.has(truth) })
    })
    and (every id: CandidateId, candidate in @candidates {
      Int(candidate.subject) < @subjects.size and @subjects[candidate.subject].candidates.has(id)
    })
    and (every j, later in @candidates {
      every i in 0..j {
        @candidates[i].subject < later.subject
          or (@candidates[i].subject == later.subject and @candidates[i].value != later.value)
      }
    })
}

// The sources' picks are the votes for the first `count` candidates, each once and in order.
pub spec fn Table.has_picks(self, count: Int) -> Bool {
  count <= @candidates.size
    and @sources.size <= 1 << 32
    and (every id: SourceId, source in @sources {
      source.picks.strictly_sorted((a, b) => a < b)
        and every pick in source.picks { Int(pick) < count and @candidates[pick].voters.has(id) }
    })
    and (every id: CandidateId, candidate in @candidates {
      if Int(id) < count {
        candidate.voters.strictly_sorted((a, b) => a < b) and every voter in candidate.voters {
          Int(voter) < @sources.size and @sources[voter].picks.has(id)
        }
      }
    })
}

pub spec fn Table.has_single_votes(self) -> Bool {
  every j, later in @candidates {
    every i in 0..j {
      if @candidates[i].subject == later.subject {
        every voter in later.voters { not @candidates[i].voters.has(voter) }
      }
    }
  }
}

// The table has all of the claims, confirmations and declarations, and nothing else.
pub spec fn Table.lists(self, claims: Claims) -> Bool {
  @is_whole()
    and @invents_nothing(claims)
    and @omits_nothing(claims)
    and @has_kinship(claims)
    and @are_common_mistakes(@common_mistakes)
}

spec fn Table.are_common_mistakes(self, marks: SideTable<SubjectId, Bool>) -> Bool {
  opaque
  marks.items.size == @subjects.size and every id: SubjectId, subject in @subjects {
    marks[id]
      == (subject.confirmed is some(truth)
        and @voters_of(truth).is_empty()
        and subject.candidates.any(each => @has_two_first_hand(each)))
  }
}

pub spec fn Table.has_kinship(self, claims: Claims) -> Bool {
  opaque
  @kinship.matches(claims.declared, @names())
    and kinship.are_ties(@kinship.ties, claims.declared, @names())
}

pub spec fn Table.names(self) -> [Text] { @sources.map(source => source.name) }

spec fn Table.invents_nothing(self, claims: Claims) -> Bool {
  (every source in @sources { claims.by_source.has(source.name) })
    and (every id: CandidateId, candidate in @candidates {
      @subjects.get(Int(candidate.subject)) is some(subject)
        and (subject.confirmed == id) == (claims.confirmed.get(subject.name) == candidate.value)
        and (candidate.voters.size > 0 or subject.confirmed == id)
        and every voter in candidate.voters {
          Int(voter) < @sources.size
            and claims.value(@sources[voter].name, subject.name) == candidate.value
        }
    })
}

spec fn Table.omits_nothing(self, claims: Claims) -> Bool {
  (every name, _ in claims.by_source { @sources.any(source => source.name == name) })
    and (every name, _ in claims.confirmed {
      @subjects.any(subject => subject.name == name and subject.confirmed is not none)
    })
    and (every id: SourceId, source in @sources {
      every name: Text {
        if claims.value(source.name, name) is not none {
          any candidate in @candidates {
            candidate.voters.has(id) and @subjects.get(Int(candidate.subject))?.name == name
          }
        }
      }
    })
}
