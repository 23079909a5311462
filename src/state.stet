// The stored data, and the rules that every change to it has to follow.
import json { Json }
import server/private_rows { Private }
import server/saved_state { Tx }
import server/store
import ./comparable { Comparable }
import ./method { Method }
import ./roles { Role }
import ./screens { RuleSet }

pub data Summary { name: Text, year: Int, created_at: Moment }
pub Summary is Json

pub data AnalysisIndexes { author: store.Index<Text> }

pub AnalysisIndexes is store.Indexes<Text, Private<Summary>> {
  fn add_keys(edit self, _id: Text, stored: Private<Summary>) { @author.add(stored.owner) }
}

pub type State {
  pub countries: store.Table<Text, Method> = store.Table(),  // by country code
  pub comparables: store.Table<Text, Comparable> = store.Table(),
  pub rule_sets: store.Table<Text, RuleSet> = store.Table(),

  // An analysis has a row in both of these, under one id. Its report is the JSON that was first
  // sent, so that neither new reference data nor a new release can change it.
  pub analyses: store.Table<Text, Private<Summary>, store.InMemory, AnalysisIndexes> =
    store.Table(),
  pub reports: store.Table<Text, Private<Text>, store.OnDisk> = store.Table(),
}

pub State is store.Tables

pub const database = saved_state.Database<State>.new()

pub State is saved_state.Stored {
  keeps_members = true

  fn rules(before: State, after: State, edit tx: Tx) {
    // A new table won't compile until it's listed here.
    State { countries, comparables, rule_sets, analyses, reports } = after
    is_senior = tx.role >= Role.senior_adviser.rank

    tx.guard_rule(
      "only senior advisers change the reference data",
      countries.all_changes(before.countries, (_, _, _) => is_senior)
        and comparables.all_changes(before.comparables, (_, _, _) => is_senior)
        and rule_sets.all_changes(before.rule_sets, (_, _, _) => is_senior),
    )

    // A report lists every comparable, so this also limits its size.
    tx.guard_rule(
      "there are at most 10,000 comparables",
      comparables.size() <= 10_000,
      message: "At most 10,000 comparables can be stored.",
    )

    tx.guard_rule(
      "an analysis is added by its author, is never edited, and is removed by them or a senior",
      analyses.all_changes(
        before.analyses,
        (_, was, now) => is_fair(was, now, tx.user_id, is_senior),
      )
        and reports.all_changes(
          before.reports,
          (_, was, now) => is_fair(was, now, tx.user_id, is_senior),
        ),
    )
  }
}

fn is_fair<T>(was: Private<T>?, now: Private<T>?, user_id: Str, is_senior: Bool) -> Bool {
  match (was?.owner, now?.owner) {
    (none, some(author)) => author == user_id
    (some(author), none) => author == user_id or is_senior
    else => false
  }
}
