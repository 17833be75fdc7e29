// The verdict on two sources, and the claims behind it.
part of report

// - undecided: they have fewer than `min_overlap` subjects in common.
// - independent: they probably aren't dependent.
// - suspected: they probably are, but the chance is below `dependent_at` or they share no mistake.
// - dependent: one copies the other, or both copy a third.
pub type Verdict = undecided | independent | suspected | dependent

// What the user's declarations make of two sources. They're kin if one copies the other or both
// copy a third, directly or through others.
pub type Relation = kin | both_first_hand | neither

// A subject to which two sources gave the same value.
pub data SharedClaim {
  subject: Text,
  value: Text,
  // Whether another value is confirmed, or is more than twice as likely.
  is_mistake: Bool,
  // The chance that they would agree on this without copying. The lower, the more telling.
  coincidence: F64,
}

pub data Pair {
  first: Text,
  second: Text,
  // This is the user's word. The rest is what the claims show, which may say otherwise.
  relation: Relation,
  verdict: Verdict,
  // The chance that they're dependent, or none if that's undecided.
  chance: F64?,
  // The number of subjects that both mention.
  overlap: Int,
  // Every claim that they share, the most telling first.
  shared: List<SharedClaim>,
}

const suspected_at = 0.5

// Compares two sources. Returns none if they're the same source, or if either made no claim.
pub fn Report.pair(self, first: Str, second: Str) -> Pair? {
  claim (result is not none)
    == (first != second and @claims.by_source.has(first) and @claims.by_source.has(second))

  claim if result is some(pair) {
    pair.first == first and pair.second == second and is_sound(pair, @claims, @options)
  }

  // Sources that differ, and share no opposed value, are never accused.
  claim if result is some(pair) and @claims.is_cleared(first, second) {
    pair.verdict == :undecided or (pair.verdict == :independent and pair.chance == 0.0)
  }

  // `families` finds the same dependences without calling this for every pair.
  claim if result is some(pair) {
    every a: SourceId, ours in @table.sources {
      every b: SourceId, theirs in @table.sources {
        if ours.name == first and theirs.name == second {
          (pair.verdict == :dependent) == (@depends_on(a, b) or @depends_on(b, a))
        }
      }
    }
  }

  if first == second { return none }
  ours = try @claims.by_source.get(first)
  theirs = try @claims.by_source.get(second)
  (original, copier) = @by_rank(@source_id(first), @source_id(second))
  suspect = @estimate.grounds.suspect(copier, original)
  seen = copying.compare(@table, @estimate.grounds, copier, original)
  shared = @shared_claims(copier, ours, theirs, seen.right_coincidence(suspect))
  proof copying.evidence_matches_claims(@table, @claims, @estimate.grounds, copier, original)
  proof table.kinship_matches_claims(@table, @claims, original, copier)
  proof @shared_mistakes_match(copier, original, shared, ours, theirs)
  chance = seen.judge(suspect, @options)?.chance
  Pair {
    first,
    second,
    relation: @relation(original, copier),
    verdict: verdict(chance, shared, @options),
    chance,
    overlap: seen.overlap,
    shared,
  }
}

fn verdict(judged: F64?, shared: [SharedClaim], options: Options) -> Verdict {
  chance = judged else return :undecided
  if chance < suspected_at { return :independent }
  if chance >= options.dependent_at and shared.any(each => each.is_mistake) { return :dependent }
  :suspected
}

fn Report.relation(self, a: SourceId, b: SourceId) -> Relation {
  if @table.kinship.are_kin(a, b) { return :kin }
  if @table.kinship.are_both_first_hand(a, b) { :both_first_hand } else { :neither }
}

// Returns the possible original, and then the possible copier.
fn Report.by_rank(self, a: SourceId, b: SourceId) -> (SourceId, SourceId) {
  if @estimate.grounds.ranking.ranks[a] < @estimate.grounds.ranking.ranks[b] {
    (a, b)
  } else {
    (b, a)
  }
}

fn Report.shared_claims(
  self,
  copier: SourceId,
  ours: Map<Text, Text>,
  theirs: Map<Text, Text>,
  if_right: F64,
) -> List<SharedClaim> {
  proved require Int(copier) < @table.sources.size
  proved require every subject, value in ours {
    if theirs.get(subject) == value { @claims.value(@table.sources[copier].name, subject) == value }
  }

  claim lists_what_is_shared(result, ours, theirs)
  claim every each in result {
    is_fairly_marked(each.is_mistake, each.subject, each.value, @claims)
  }

  claim every each in result { each.is_mistake == @errs_about(copier, each.subject) }

  var shared = agreements(ours, theirs).map(((subject, value)) => {
    (is_mistake, coincidence) = @assess(copier, subject, if_right)
    SharedClaim { subject, value, is_mistake, coincidence }
  })

  shared.sort_by(each => (each.coincidence, each.subject[..]))
  shared
}

// Returns each subject to which both give the same value, with that value.
fn agreements(ours: Map<Text, Text>, theirs: Map<Text, Text>) -> List<(Text, Text)> {
  claim result.all_distinct(each => each.0)
  claim every each in result { ours.get(each.0) == each.1 and theirs.get(each.0) == each.1 }
  claim every subject, value in ours {
    if theirs.get(subject) == value { result.any(each => each.0 == subject) }
  }

  // Only the smaller is walked, since one source can be far larger than each of its many copiers.
  fewer = if ours.size <= theirs.size { ours } else { theirs }
  more = if ours.size <= theirs.size { theirs } else { ours }
  fewer.filter_map((subject, value) => {
    if more.get(subject) == value { (subject, value) } else { none }
  })
}

// Returns whether a source's claim about a subject is a mistake, and its coincidence, which is
// `if_right` for a right answer.
fn Report.assess(self, source: SourceId, subject: Str, if_right: F64) -> (Bool, F64) {
  claim result.0 == @errs_about(source, subject)
  claim if @claims.value(@table.sources[source].name, subject) is some(value) {
    is_fairly_marked(result.0, subject, value, @claims)
  }

  id = @table.find_subject(subject) else panic("the table has every subject")
  at = @table.find_pick(source, id) else panic("the table has every claim")
  pick = @table.sources[source].picks[at]
  rarity = @estimate.grounds.rarity
  (
    @is_mistake(pick),
    if rarity.are_right[pick] { if_right } else { rarity.coincidences[source][at] },
  )
}

fn Report.is_mistake(self, id: CandidateId) -> Bool {
  proved require Int(id) < @table.candidates.size
  claim is_fairly_marked(result, @table.subject_name(id), @table.candidates[id].value, @claims)

  claim result == @is_outvoted(id)

  proof @rivals_were_given(id)
  voting.has_lost(@table, @estimate.poll.beliefs, id)
}

spec fn Report.is_outvoted(self, id: CandidateId) -> Bool {
  beliefs = @estimate.poll.beliefs.items
  @table.alternatives_of(id).any(
    rival => rival != id
      and (beliefs.get(Int(rival)) else 0.0) > 2.0 * (beliefs.get(Int(id)) else 0.0)
  )
}

spec fn Report.errs_about(self, source: SourceId, subject: Str) -> Bool {
  @table.picks_of(source).any(pick => @table.subject_name(pick) == subject and @is_outvoted(pick))
}

spec fn Report.share_a_mistake(self, copier: SourceId, other: SourceId) -> Bool {
  @table.picks_of(copier).any(pick => @table.votes_for(other, pick) and @is_outvoted(pick))
}

// Whether a pair is dependent, with `copier` as the lower in rank.
spec fn Report.depends_on(self, copier: SourceId, original: SourceId) -> Bool {
  grounds = @estimate.grounds
  seen = copying.evidence_between(@table, grounds, copier, original)
  grounds.outranks(original, copier)
    and @share_a_mistake(copier, original)
    and seen.judge(grounds.suspect_of(copier, original), @options) is some(suspicion)
    and suspicion.chance >= @options.dependent_at
}

// What every Pair promises, in terms of the claims that the user gave.
pub spec fn is_sound(pair: Pair, claims: Claims, options: Options) -> Bool {
  ours = claims.by_source.get(pair.first) else return false
  theirs = claims.by_source.get(pair.second) else return false
  has_too_little = pair.overlap < options.min_overlap
  pair.overlap == claims.overlap(pair.first, pair.second)
    and (pair.relation == :kin) == claims.declared.are_kin(pair.first, pair.second)
    and (pair.relation == :both_first_hand)
      == claims.declared.are_both_first_hand(pair.first, pair.second)
    and (pair.verdict == :undecided) == has_too_little
    and (pair.chance is none) == has_too_little
    and lists_what_is_shared(pair.shared, ours, theirs)
    and (every each in pair.shared {
      is_fairly_marked(each.is_mistake, each.subject, each.value, claims)
    })
    and (pair.verdict == :independent) == (pair.chance is some(low) and low < 0.5)
    and (pair.verdict == :dependent)
      == (pair.chance is some(high)
        and high >= options.dependent_at
        and pair.shared.any(each => each.is_mistake))
}

// The user's word decides what's a mistake. Without it, some source has to have said otherwise.
spec fn is_fairly_marked(is_mistake: Bool, subject: Str, value: Str, claims: Claims) -> Bool {
  if claims.confirmed.get(subject) is some(truth) { return is_mistake == (value != truth) }
  not is_mistake or any source: Text {
    claims.value(source, subject) is some(other) and other != value
  }
}

// Nothing is made up, nothing is left out, and nothing is listed twice.
spec fn lists_what_is_shared(
  shared: [SharedClaim],
  ours: Map<Text, Text>,
  theirs: Map<Text, Text>,
) -> Bool {
  (every each in shared {
    ours.get(each.subject) == each.value and theirs.get(each.subject) == each.value
  })
    and (every subject, value in ours {
      if theirs.get(subject) == value { shared.any(each => each.subject == subject) }
    })
    and shared.all_distinct(each => each.subject)
}
