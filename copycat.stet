// Finds data sources that copy each other, from the unusual mistakes that they share, and discounts
// their votes when it decides which of their conflicting claims to believe.

pub module

import ./src/claims

pub type Claims = claims.Claims
pub type Contradiction = claims.Contradiction
