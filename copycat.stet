// Finds data sources that copy each other, from the unusual mistakes that they share, and discounts
// their votes when it decides which of their conflicting claims to believe.

pub module

import ./src/claims as input
import ./src/declarations
import ./src/links
import ./src/options as tuning
import ./src/report

pub type Claims = input.Claims
pub type Contradiction = input.Contradiction
pub type Conflict = input.Conflict

pub type Declarations = declarations.Declarations
pub type Links = links.Links
pub type Refusal = declarations.Refusal
pub type Reason = declarations.Reason

pub type Options = tuning.Options
pub type Positive = tuning.Positive
pub type Chance = tuning.Chance
pub type LikelyChance = tuning.LikelyChance

pub type Report = report.Report
pub type Answer = report.Answer
pub type Basis = report.Basis
pub type Candidate = report.Candidate
pub type Vote = report.Vote
pub type Family = report.Family
pub type Pair = report.Pair
pub type Relation = report.Relation
pub type Verdict = report.Verdict
pub type SharedClaim = report.SharedClaim

// Estimates the true values, each source's accuracy and who copies whom. The report keeps its own
// copy of the claims, so analyze them again after a change.
pub fn analyze(take claims: Claims, options: Options = Options {}) -> Report {
  claim identical(result.claims, old claims) and identical(result.options, options)

  Report.new(claims, options)
}
