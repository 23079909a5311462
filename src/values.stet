// The small values that requests, stored rows and reports have in common.

// An ISO 3166 code such as "DE". It has one spelling, so that "de" can't be a second country.
pub type CountryCode = Text
  where it.size == 2 and it.bytes.all(b => b is 'A'..='Z'), "must be two capital letters"

// A short name that people choose, and that's safe in a path.
pub type Code = Text
  where is_code(it),
    "must be 1 to 64 letters, digits, dots, dashes or underscores, and begin with a letter or a digit"

fn is_code(text: Str) -> Bool {
  1 <= text.size <= 64
    and text[0] is not '.' | '-' | '_'
    and text.bytes.all(b => b is 'a'..='z' | 'A'..='Z' | '0'..='9' | '.' | '-' | '_')
}

pub type Title = Text where 1 <= it.size <= 300, "must be 1 to 300 bytes"

pub type Year = Int where 1000 <= it <= 9999
