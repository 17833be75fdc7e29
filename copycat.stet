// Finds data sources that copy each other, from the unusual mistakes that they share, and discounts
// their votes when it decides which of their conflicting claims to believe.

pub module
