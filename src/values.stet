// The small values that requests, stored rows and reports have in common.

// An ISO 3166 code such as "DE". It has one spelling, so that "de" can't be a second country.
pub type CountryCode = Text
  where it.size == 2 and it.bytes.all(b => b is 'A'..='Z'), "must be two capital letters"
