// Learns which values tend to be confused, from the other subjects. Two sources that both say "no"
// where the truth is "yes" had no other way to be wrong, but two that garble a phone number in the
// same way had thousands.
import ./options { Options }
import ./table { CandidateId, Subject, Table }

// For each candidate, the chance that a source would pick it if it were to make a mistake.
pub type Mixups = SideTable<CandidateId, F64>

// A candidate's rival is the most popular of its subject's other values. Its chance is how often it
// appears against that rival in other subjects, and `1 / wrong_values` if nothing does.
pub fn estimate_mixups(table: Table, options: Options) -> Mixups {
  var rivals = SideTable<CandidateId, CandidateId?>.filled(table.candidates, none)
  for subject in table.subjects {
    [first, second, ..] = by_popularity(table, subject) else continue
    for id in subject.candidates {
      rivals[id] = if id == first { second } else { first }
    }
  }

  var by_rival = Map<Str, Int>(), by_pair = Map<(Str, Str), Int>()
  for id: CandidateId, candidate in table.candidates {
    rival = table.candidates[rivals[id] else continue]
    by_rival.increment(rival.value)
    by_pair.increment((rival.value, candidate.value))
  }

  wrong_values = F64(options.wrong_values)
  var mixups = Mixups.filled(table.candidates, 1.0 / wrong_values)
  for id: CandidateId, candidate in table.candidates {
    rival = table.candidates[rivals[id] else continue]
    here = table.subjects[candidate.subject].candidates.count(other => rivals[other] == rivals[id])
    elsewhere = by_rival[rival.value] - here

    // The pair's own sighting is left in the count, which keeps the chance above 0.
    mixups[id] = F64(by_pair[(rival.value, candidate.value)]) / (F64(elsewhere) + wrong_values)
  }

  mixups
}

fn by_popularity(table: Table, subject: Subject) -> List<CandidateId> {
  subject.candidates.sorted_by(id => -table.candidates[id].voters.size)
}
