// Finds data sources that copy each other, from the unusual mistakes that they share, and discounts
// their votes when it decides which of their conflicting claims to believe.

pub module

import ./src/claims
import ./src/options
import ./src/report

pub type LikelyChance = options.LikelyChance

pub type Chance = options.Chance

pub type Positive = options.Positive

pub type Claims = claims.Claims
pub type Contradiction = claims.Contradiction
pub type Options = options.Options
pub type Report = report.Report
pub type Answer = report.Answer
pub type Basis = report.Basis
pub type Candidate = report.Candidate
pub type Vote = report.Vote
pub type Family = report.Family
pub type Pair = report.Pair
pub type Verdict = report.Verdict
pub type SharedClaim = report.SharedClaim

// Estimates the true values, each source's accuracy and who copies whom. The report keeps its own
// copy of the claims, so analyze them again after a change.
pub fn analyze(take given: Claims, settings: Options = Options {}) -> Report {
  claim identical(result.claims, old given) and identical(result.options, settings)

  Report.new(given, settings)
}
