// The roles that members have. Each may do all that the ones before it may.
import server/verbs

pub table Role   | rank: Int {
  analyst        | 0
  senior_adviser | 1
  administrator  | 2
}

// The caller of a route that's for senior advisers.
pub type Senior = verbs.HasRole<Text, 1>
