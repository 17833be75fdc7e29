pub type Positive = Int where it >= 1

pub data Options {
  // About how many wrong values a subject could be given. It's 1 for a yes-or-no question.
  wrong_values: Positive = 10,
  // The estimate stops after this many rounds, even if it hasn't settled.
  max_rounds: Positive = 100,
}
