// Checks the ids that a rule set excludes. A mistyped one would exclude nobody, and so give the
// wrong range.
import error
import server/store { Table }
import ./comparable { Comparable }
import ./refusals { misfit }
import ./screens { RuleSet }

// Fails with 422 at the first id that no comparable has. `State.rules` would refuse it too, but
// couldn't say where it is.
pub fn check_ids(firms: Table<Text, Comparable>, rules: RuleSet) {
  for at, screen in rules.screens {
    :manual(exclusion) = screen else continue
    for id in exclusion.ids {
      if firms.has(id) { continue }

      // The id is a Code, so it's short and safe to log.
      reason = error.any_text("no comparable has the id {id}")
      fail misfit("screens[{at}].ids", reason, "unknown_comparable")
    }
  }
}
