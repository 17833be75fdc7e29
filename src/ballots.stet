// Sorts the claims by subject and value, on their way into a table.
part of table

// For each subject, the voters for each of its values.
type Ballots = Map<Text, Ballot>
type Ballot = Map<Text, List<SourceId>>

// `names` has the sources in the order of their ids.
fn collect_ballots(claims: Claims, names: [Text]) -> Ballots {
  claim every _, ballot in result { not ballot.is_empty() }
  claim invents_nothing(result, claims, names, names.size)
  claim has_votes_of(result, claims, names, names.size)
  claim every subject, value in claims.confirmed { voters_in(result, subject, value) is not none }

  var ballots = Ballots()
  for at, name in names {
    invariant invents_nothing(ballots, claims, names, at)
    invariant has_votes_of(ballots, claims, names, at)

    add_votes(edit ballots, SourceId(at), claims.by_source[name])
  }

  for subject, value in claims.confirmed {
    invariant invents_nothing(ballots, claims, names, names.size)
    invariant has_votes_of(ballots, claims, names, names.size)
    invariant every done, truth in claims.confirmed {
      _rest.has(done) or voters_in(ballots, done, truth) is not none
    }

    _ = ballots.get_or_insert(subject, Map()).get_or_insert(value, [])
  }

  ballots
}

fn add_votes(edit ballots: Ballots, voter: SourceId, values: Map<Text, Text>) {
  claim every what: Text {
    every which: Text {
      if values.get(what) == which {
        voters_in(ballots, what, which) == (voters_in(old ballots, what, which) else []) + [voter]
      } else {
        voters_in(ballots, what, which) == voters_in(old ballots, what, which)
      }
    }
  }

  for subject, value in values {
    invariant every what: Text {
      every which: Text {
        if values.get(what) == which and not _rest.has(what) {
          voters_in(ballots, what, which) == (voters_in(old ballots, what, which) else []) + [voter]
        } else {
          voters_in(ballots, what, which) == voters_in(old ballots, what, which)
        }
      }
    }

    ballots.get_or_insert(subject, Map()).get_or_insert(value, []).push(voter)
  }
}

spec fn voters_in(ballots: Ballots, subject: Text, value: Text) -> [SourceId]? {
  ballot = try ballots.get(subject)
  try ballot.get(value)
}

// Each value was confirmed or has voters, and those are among the first `count` sources and gave
// it.
spec fn invents_nothing(ballots: Ballots, claims: Claims, names: [Text], count: Int) -> Bool {
  count <= names.size and every subject: Text {
    every value: Text {
      if voters_in(ballots, subject, value) is some(voters) {
        voters.strictly_sorted((a, b) => a < b)
          and (voters.size > 0 or claims.confirmed.get(subject) == value)
          and every id in voters {
            Int(id) < count and claims.value(names[Int(id)], subject) == value
          }
      }
    }
  }
}

// Each claim by one of the first `count` sources is there.
spec fn has_votes_of(ballots: Ballots, claims: Claims, names: [Text], count: Int) -> Bool {
  every id: SourceId {
    every subject: Text {
      if Int(id) < min(count, names.size) and claims.value(names[Int(id)], subject) is some(value) {
        voters_in(ballots, subject, value) is some(voters) and voters.has(id)
      }
    }
  }
}
