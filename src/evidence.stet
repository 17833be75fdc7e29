// Weighs what two sources said about the same subjects, to find the chance that they're dependent.
//
// A copier repeats the other source's value at some rate, and otherwise works alone. So a shared
// claim is evidence of copying to the extent that it would be unlikely by coincidence, and a
// disagreement is evidence against. Sources that differ, and share no opposed value, are cleared
// without being weighed.
import ./opposition { Standing }
import ./options { Options }

// The rate isn't known, so these stand for partial, heavy and wholesale copying. With a lower rate
// among them, independent sources that share some outdated values get taken for copiers.
const copy_rates = [0.5, 0.8, 0.98]

// A source with more peers than this has its prior spread over them.
const few_peers = 10.0

// A thin case has more disagreements than this for each disputed value. In simulations, 1 let loose
// families keep their majority, and 3 had more careful sources accused.
const thin_ratio = 2

// It also has more agreements than this for each. In simulations, 4 let chains of copies keep their
// majority, and 10 had careful sources lose to very loose families.
const rare_ratio = 7

// It takes this many shared mistakes about confirmed subjects to make a case by themselves.
const enough_refuted = 5

// For each copy rate, the log of how much likelier some claims are with copying than without.
pub type Support = [F64; 3]

// Sources can only disagree where the copier works alone.
const disagreement: Support = at_each_rate(rate => (1.0 - rate).ln())

// `coincidence` is the chance that a source would have made the shared claim by itself.
pub fn agreement(coincidence: F64) -> Support {
  at_each_rate(rate => (1.0 - rate + rate / coincidence).ln())
}

fn at_each_rate(support: fn(F64) -> F64) -> Support {
  [support(copy_rates[0]), support(copy_rates[1]), support(copy_rates[2])]
}

// What one of a possible copier's claims shows if another source shares it. Right answers are
// weighed all together, and not by `support`.
pub data Clue {
  support: Support = [0.0; 3],
  standing: Standing = :unopposed,
  is_right: Bool = false,
}

// What's known of a possible copier: how many sources it overlaps enough, and how accurate it is.
pub data Suspect {
  peers: Int,
  accuracy: F64,
  // The number of its claims, if it's an extract of any source, and the other source of the pair is
  // one whose extracts were copied.
  extract_size: Size? = none,
}

pub data Evidence {
  // The number of subjects that both sources mention, and of those on which they agree.
  overlap: Int = 0,
  agreements: Int = 0,
  // How many of the agreements are on a right answer, and the support from the rest.
  right: Int = 0,
  from_rest: Support = [0.0; 3],
  // On how many of the disagreements the possible copier has the right answer.
  right_alone: Int = 0,
  // How many of the agreements are on a disputed value and on a refuted one, and the support
  // from the refuted ones if those were copied wholesale.
  disputed: Int = 0,
  refuted: Int = 0,
  from_refuted: F64 = 0.0,
}

// `copy_rate` is the likely rate of copying, supposing that the sources are dependent.
pub data Suspicion { chance: F64, log_odds: F64, copy_rate: F64 }

// With no chance of dependence, the rate doesn't matter.
const cleared = Suspicion { chance: 0.0, log_odds: -F64.infinity(), copy_rate: 0.0 }

// An extract of a source whose extracts, taken together, leave no doubt.
const copied = Suspicion { chance: 1.0, log_odds: F64.infinity(), copy_rate: copy_rates[2] }

pub fn Evidence.add_agreement(edit self, clue: Clue) {
  @overlap += 1
  @agreements += 1
  @disputed += Int(clue.standing == :disputed)
  if clue.standing == :refuted {
    @refuted += 1
    @from_refuted += clue.support[2]
  }

  if clue.is_right { @right += 1 } else { @from_rest = added(@from_rest, clue.support) }
}

// Whether `next` is this evidence after one more claim, which the other source may not mention.
pub spec fn Evidence.leads_to(
  self,
  next: Evidence,
  agrees: Bool,
  disagrees: Bool,
  clue: Clue,
) -> Bool {
  next.overlap == @overlap + Int(agrees or disagrees)
    and next.agreements == @agreements + Int(agrees)
    and next.disputed == @disputed + Int(agrees and clue.standing == :disputed)
    and next.refuted == @refuted + Int(agrees and clue.standing == :refuted)
    and identical(
      next.from_refuted,
      if agrees and clue.standing == :refuted {
        @from_refuted + clue.support[2]
      } else {
        @from_refuted
      },
    )
    and next.right == @right + Int(agrees and clue.is_right)
    and next.right_alone == @right_alone + Int(disagrees and not agrees and clue.is_right)
    and identical(
      next.from_rest,
      if agrees and not clue.is_right { added(@from_rest, clue.support) } else { @from_rest },
    )
}

pub fn added(a: Support, b: Support) -> Support { [a[0] + b[0], a[1] + b[1], a[2] + b[2]] }

pub fn Evidence.add_disagreement(edit self, clue: Clue) {
  @overlap += 1
  @right_alone += Int(clue.is_right)
}

// Returns the chance that the suspect would give a right answer by itself, on these subjects. It
// may be better on them than on its others, so that's at least its record here.
pub fn Evidence.right_coincidence(self, suspect: Suspect) -> F64 {
  max(suspect.accuracy, (F64(@right) + F64(@right_alone)) / (F64(@overlap) + 1.0))
}

// Returns none if the sources have too little overlap to be judged.
pub fn Evidence.judge(self, suspect: Suspect, options: Options) -> Suspicion? {
  claim (result is none) == (@overlap < options.min_overlap)
  claim if result is some(suspicion) and @is_cleared() {
    suspicion.chance == 0.0 and identical(suspicion.kept_share(), 1.0)
  }

  if @overlap < options.min_overlap { return none }
  if @is_cleared() { return cleared }
  if @is_copied_extract(suspect) { return copied }
  from_each_right = agreement(@right_coincidence(suspect))
  var support = @from_rest
  for at in 0..3 {
    support[at] += F64(@right) * from_each_right[at]
      + F64(@overlap - @agreements) * disagreement[at]
  }

  // A case that rests on confirmations alone counts as partial copying.
  support[0] = max(support[0], @support_from_confirmations())

  // Likelihoods are taken relative to the highest, so that `exp` can't overflow.
  highest = max(support[0], max(support[1], support[2]))
  var total = 0.0, weighted_rates = 0.0
  for at, rate in copy_rates {
    likelihood = (support[at] - highest).exp()
    total += likelihood
    weighted_rates += likelihood * rate
  }

  log_odds = prior_log_odds(suspect.peers, options) + highest + (total / 3.0).ln()
  Suspicion { chance: 1.0 / (1.0 + (-log_odds).exp()), log_odds, copy_rate: weighted_rates / total }
}

// Pairs aren't stored, so nothing records whose extract the suspect is. It's the other source's if
// that makes every one of its claims, and so they agree as often as it speaks.
fn Evidence.is_copied_extract(self, suspect: Suspect) -> Bool {
  suspect.extract_size is some(size) and @agreements == size
}

// Where nobody else has spoken, a shared mistake passes for a right answer, and only disagreements
// show. Enough such subjects would outweigh any number of confirmed mistakes. So those are also
// weighed by themselves, against the disagreements, at whatever low rate of copying fits them best.
fn Evidence.support_from_confirmations(self) -> F64 {
  shared = F64(@refuted)
  differing = F64(@overlap) - F64(@agreements)
  if @refuted < enough_refuted or differing <= shared { return -F64.infinity() }
  rate = shared / (shared + differing)
  @from_refuted + shared * rate.ln() + differing * (1.0 - rate).ln()
}

// Whether the sources differ, and share no opposed value.
pub fn Evidence.is_cleared(self) -> Bool {
  @agreements < @overlap and @disputed == 0 and @refuted == 0
}

// Whether the opposed values that the sources share could be luck. Careful sources come to share a
// few, where one of their number makes a sloppy source's mistake, but they differ far more often.
// The far ends of a chain of copies differ often too, but much of what they share is disputed.
//
// With few possible values, careful sources share a disputed one about as often as they differ,
// just as loose copies do. Only confirmations tell those apart, so with them it's enough to differ.
pub fn Evidence.is_thin(self, are_vouched_for: Bool) -> Bool {
  if @refuted > 0 or @agreements <= rare_ratio * @disputed { return false }
  @overlap - @agreements > if are_vouched_for { 0 } else { thin_ratio * @disputed }
}

// A source copies from a few others, however many there are. If every pair in a crowd had the same
// prior, some would be accused by luck, and the small doubts about the rest would add up.
fn prior_log_odds(peers: Int, options: Options) -> F64 {
  prior = options.prior_dependence
  (prior / (1.0 - prior)).ln() - max(F64(peers) / few_peers, 1.0).ln()
}

// Returns the share of its vote that a suspected copier keeps where the two sources agree.
//
// It works alone for `1 - copy_rate` of its claims, and keeps that to the power of 1.5. In
// simulations, 1 let loose families keep their majority, and 2 silenced honest sources.
pub fn Suspicion.kept_share(self) -> F64 {
  own = 1.0 - @copy_rate
  1.0 - @chance + @chance * own * own.sqrt()
}
