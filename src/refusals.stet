import error { Sentence }

// A 422, for a field that's well formed but doesn't fit the rest of the request or the stored data.
pub fn misfit(field: Str, take reason: Sentence, code: Sentence) -> error.Error {
  error.with_field(error.new(422, reason, code), field)
}
