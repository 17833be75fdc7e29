pub type Positive = Int where it >= 1
pub type Chance = F64 where 0.0 < it < 1.0
pub type LikelyChance = F64 where 0.5 < it < 1.0

pub data Options {
  // Two sources that have fewer subjects than this in common stay undecided.
  min_overlap: Positive = 5,
  // The chance that two sources are dependent, before their claims are looked at. For a source
  // that overlaps more than ten others, the odds are lowered in proportion.
  prior_dependence: Chance = 0.05,
  // Two sources are called dependent when the chance reaches this, if they share a mistake.
  dependent_at: LikelyChance = 0.9,
  // About how many wrong values a subject could be given. It's 1 for a yes-or-no question.
  wrong_values: Positive = 10,
  // A group's estimate stops after this many rounds, even if it hasn't settled. It may start again
  // once, again to take in the sources that were set aside, and again if it gets confirmed subjects
  // wrong.
  max_rounds: Positive = 100,
}
