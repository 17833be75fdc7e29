// Chooses whether the first rounds doubt the plain vote.
//
// Doubt is how a family that has the majority gets found. But it also merges a crowd of good
// sources into one vote, which any dissenter can then match. So it needs a reason. A family's
// mistakes are opposed by sources that agree with each other, and a crowd's slips only match by
// luck, or because the subject is hard.
import ./hearing { Hearing }
import ./inputs { Inputs }
import ./poll { Poll }
import ./siding
import ./voting { Accuracies }

// - wary: the first rounds doubt the vote.
// - trusting: they believe its answers, though copies may still have whole votes in it.
// - sure: they believe its shares too, so a mistake that many sources made is no surprise.
pub type Opening = wary | trusting | sure

// What a round believes of the vote before it.
//
// Which values are true isn't known yet, and either error feeds on itself. With too much trust in
// the vote, a family that has the majority looks as if it never makes a mistake. With too little,
// honest sources look like copiers for agreeing on the truth. So a wary opening raises its trust
// over three rounds.
pub data Trust { in_values: Confidence, in_shares: Bool }

// - capped: no source and no unconfirmed value is given more than a modest chance.
// - as_voted: each value has the chance that the vote gave it.
// - sharpened: a clear favorite is taken to be true.
pub type Confidence = capped | as_voted | sharpened

// Until a round has discounted the copies, their whole shares would pass for a crowd's.
pub table Opening.trust(self, round: Int) -> Trust {
  :wary     | 0 => Trust { in_values: :capped, in_shares: false }
  :wary     | 1 => Trust { in_values: :as_voted, in_shares: true }
  :trusting | 0 => Trust { in_values: :sharpened, in_shares: false }
  _         | _ => Trust { in_values: :sharpened, in_shares: true }
}

// A round that doubts the vote leaves thin cases for later, so it can't be the last word.
pub fn Trust.doubts_the_vote(self) -> Bool { @in_values != :sharpened }

// If most sources lose less often than this, it's too little to tell a crowd from a family.
const few_losses = 4

// Some subjects are plainly hard if most sources lose in company this many times as often as by
// luck. Loose copies reach about 1.5, on their original's mistakes.
const hard_ratio = 1.6

// Mistakes are tempting if sources that lose together match this many times as often as by luck.
const tempting_ratio = 1.5

// A rival sides with the losers this many times as often as other sources do. In simulations, a
// crowd's weakest member reached about 1.7 on plainly hard subjects.
table rival_ratio(are_hard: Bool, are_tempting: Bool) -> F64? {
  true  | false => 1.8
  true  | true  => 1.5
  false | false => 1.3
  false | true  => none  // That's how copies look, with or without a rival.
}

// Only kin are discounted in the first vote. Their matches are no reason for doubt, since a
// declared family doesn't have to be found.
pub fn Opening.choose(inputs: Inputs, hearing: Hearing, first: Poll) -> Opening {
  // With no match at all, the rule on opposed values already protects the sources that differ.
  matches = siding.count_all_matches(inputs, hearing, first)
  if matches.found > 0.0 and matches.are_within_luck() { return :trusting }
  if match_where_hard(inputs, first) { :sure } else { :wary }
}

// Whether the losers match because some subjects are hard. Then most sources lose on the same
// subjects, and take turns to. A family's members slip anywhere, and it's the same rivals that lose
// each time that it's wrong.
fn match_where_hard(inputs: Inputs, first: Poll) -> Bool {
  // A few confirmations can make the camps take turns to win, so the votes are weighted equally.
  equal = Accuracies.filled(inputs.table.sources, voting.usual_accuracy)
  poll = Poll.plain(inputs, equal, first.shares)
  sidings = siding.measure(inputs, poll).items

  contested = sidings.filter(each => each.company_by_luck > 0.0)
  matches = contested.sum(each => each.matches.found)
  if matches == 0.0 or 2 * contested.count(each => each.losses < few_losses) > contested.size {
    return false
  }

  in_company = contested.count(each => each.company > hard_ratio * each.company_by_luck)
  are_tempting = matches >= tempting_ratio * contested.sum(each => each.by_luck_if_lost)
  ratio = rival_ratio(2 * in_company >= contested.size, are_tempting) else return false
  not contested.any(each => each.is_rival(ratio))
    and not siding.has_allies(inputs.table, poll.beliefs)
}
