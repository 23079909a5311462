// The stored data, and the rules that every change to it has to follow.
import server/saved_state { Tx }
import server/store
import ./comparable { Comparable }
import ./method { Method }
import ./roles { Role }
import ./screens { RuleSet }

pub type State {
  pub countries: store.Table<Text, Method> = store.Table(),  // by country code
  pub comparables: store.Table<Text, Comparable> = store.Table(),
  pub rule_sets: store.Table<Text, RuleSet> = store.Table(),
}

pub State is store.Tables

pub const database = saved_state.Database<State>.new()

pub State is saved_state.Stored {
  keeps_members = true

  fn rules(before: State, after: State, edit tx: Tx) {
    // A new table won't compile until it's listed here.
    State { countries, comparables, rule_sets } = after
    is_senior = tx.role >= Role.senior_adviser.rank

    tx.guard_rule(
      "only senior advisers change the reference data",
      countries.all_changes(before.countries, (_, _, _) => is_senior)
        and comparables.all_changes(before.comparables, (_, _, _) => is_senior)
        and rule_sets.all_changes(before.rule_sets, (_, _, _) => is_senior),
    )

    // A report lists every comparable, so this also limits its size.
    tx.guard_rule(
      "there are at most 10,000 comparables",
      comparables.size() <= 10_000,
      message: "At most 10,000 comparables can be stored.",
    )
  }
}
