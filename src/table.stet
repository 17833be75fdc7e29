// The claims with numbers in place of names, for the estimate's loops. Everything is numbered in
// order of name, so that no result depends on the order in which the claims arrived.
import ./claims { Claims }

pub type SourceId = index of Table.sources
pub type SubjectId = index of Table.subjects
pub type CandidateId = index of Table.candidates

// `picks` has one candidate for each subject that the source mentions, in order of subject.
pub data Source { name: Text, picks: List<CandidateId> = [] }

pub data Subject { name: Text, candidates: List<CandidateId> = [], confirmed: CandidateId? = none }

// One possible value of a subject. Only a confirmed one can have no voters.
pub data Candidate { subject: SubjectId, value: Text, voters: List<SourceId> }

pub type Table {
  pub readonly sources: List<Source>,
  pub readonly subjects: List<Subject>,
  pub readonly candidates: List<Candidate>,
}

pub fn Table.new(claims: Claims) -> Table {
  var table = Table {
    sources: claims.by_source.keys().sorted().map(name => Source { name }),
    subjects: [],
    candidates: [],
  }

  // For each subject, the voters for each of its values.
  var ballots = Map<Text, Map<Text, List<SourceId>>>()
  for id: SourceId, source in table.sources {
    for subject, value in claims.by_source[source.name] {
      ballots.get_or_insert(subject, Map()).get_or_insert(value, []).push(id)
    }
  }

  for subject, value in claims.confirmed {
    _ = ballots.get_or_insert(subject, Map()).get_or_insert(value, [])
  }

  for name in ballots.keys().sorted() {
    table.add_subject(name, ballots[name], claims.confirmed.get(name))
  }

  table
}

fn Table.add_subject(edit self, name: Str, ballot: Map<Text, List<SourceId>>, confirmed: Str?) {
  @subjects.push(Subject { name })
  subject = SubjectId.at(@subjects, @subjects.size - 1)
  for value in ballot.keys().sorted() {
    @candidates.push(Candidate { subject, value, voters: ballot[value] })
    id = CandidateId.at(@candidates, @candidates.size - 1)
    @subjects[subject].candidates.push(id)
    if confirmed == value { @subjects[subject].confirmed = id }
    for voter in ballot[value] { @sources[voter].picks.push(id) }
  }
}

pub fn Table.find_source(self, name: Str) -> SourceId? {
  at = @sources.partition_point(source => source.name < name)
  if @sources.get(at)?.name == name { SourceId.at(@sources, at) } else { none }
}

pub fn Table.find_subject(self, name: Str) -> SubjectId? {
  at = @subjects.partition_point(subject => subject.name < name)
  if @subjects.get(at)?.name == name { SubjectId.at(@subjects, at) } else { none }
}

// Returns all the candidates for a candidate's subject, including itself.
pub fn Table.alternatives(self, id: CandidateId) -> [CandidateId] {
  @subjects[@candidates[id].subject].candidates
}

// Returns the position in a source's `picks` of its claim about a subject.
pub fn Table.find_pick(self, source: SourceId, subject: SubjectId) -> Size? {
  picks = @sources[source].picks
  at = picks.partition_point(pick => @candidates[pick].subject < subject)
  if @candidates[try picks.get(at)].subject == subject { at } else { none }
}
