// The stored data, and the rules that every change to it has to follow.
import json { Json }
import server/private_rows { Private }
import server/saved_state { Tx }
import server/store
import ./comparable { Comparable }
import ./method { Method }
import ./roles { Role }
import ./screens { RuleSet }

pub data Summary { name: Text, year: Int, created_at: Moment }
pub Summary is Json

pub data AnalysisIndexes { author: store.Index<Text> }

pub AnalysisIndexes is store.Indexes<Text, Private<Summary>> {
  fn add_keys(edit self, _id: Text, stored: Private<Summary>) { @author.add(stored.owner) }
}

// The names of the administrator who added a member, and of the last one who set their password.
// Each is none if it isn't known. A member's name never changes, and is never given to another.
pub data Origin { added_by: Text? = none, password_set_by: Text? = none }
pub Origin is Json

pub type State {
  pub countries: store.Table<Text, Method> = store.Table(),  // by country code
  pub comparables: store.Table<Text, Comparable> = store.Table(),
  pub rule_sets: store.Table<Text, RuleSet> = store.Table(),

  // An analysis has a row in both of these, under one id. Its report is the JSON that was first
  // sent, so that neither new reference data nor a new release can change it.
  pub analyses: store.Table<Text, Private<Summary>, store.InMemory, AnalysisIndexes> =
    store.Table(),
  pub reports: store.Table<Text, Private<Text>, store.OnDisk> = store.Table(),

  pub origins: store.Table<Text, Origin> = store.Table(),  // by member's id
}

pub State is store.Tables

pub const database = saved_state.Database<State>.new()

pub State is saved_state.Stored {
  keeps_members = true

  fn rules(before: State, after: State, edit tx: Tx) {
    // A new table won't compile until it's listed here.
    State { countries, comparables, rule_sets, analyses, reports, origins } = after
    is_senior = tx.role >= Role.senior_adviser.rank

    only_seniors = tx.keeps_rule(
      "only senior advisers change the reference data",
      countries.all_changes(before.countries, (_, _, _) => is_senior)
        and comparables.all_changes(before.comparables, (_, _, _) => is_senior)
        and rule_sets.all_changes(before.rule_sets, (_, _, _) => is_senior),
    )
    proved require only_seniors

    // A report lists every comparable, so this also limits its size.
    tx.guard_rule(
      "there are at most 10,000 comparables",
      comparables.size() <= 10_000,
      message: "At most 10,000 comparables can be stored.",
    )

    // This is only about saving a rule set, so a comparable that one lists can still be deleted.
    excludes_stored_firms = tx.keeps_rule(
      "a rule set is saved only if each id that it excludes is a stored comparable's",
      rule_sets.all_new_values(
        before.rule_sets,
        it => it.screens,
        screens => screens.all(screen => {
          screen is not :manual(exclusion) or exclusion.ids.all(id => comparables.has(id))
        }),
      ),
    )
    proved require excludes_stored_firms

    never_edited = tx.keeps_rule(
      "a saved analysis is never edited",
      analyses.all_changes(before.analyses, (_, was, now) => was is none or now is none)
        and reports.all_changes(before.reports, (_, was, now) => was is none or now is none),
    )
    proved require never_edited

    by_author = tx.keeps_rule(
      "an analysis is added by its author, and is removed by them or a senior",
      analyses.all_new_values(before.analyses, it => it.owner, author => author == tx.user_id)
        and reports.all_new_values(before.reports, it => it.owner, author => author == tx.user_id)
        and analyses.all_old_rows(before.analyses, it => it.owner == tx.user_id or is_senior),
    )
    proved require by_author

    are_paired = tx.keeps_rule(
      "a report is added and removed with its analysis",
      analyses.all_changes(before.analyses, (id, _, now) => reports.has(id) == (now is not none))
        and reports.all_changes(
          before.reports,
          (id, _, _) => analyses.has(id) != before.analyses.has(id),
        ),
    )
    proved require are_paired

    is_traceable = tx.keeps_rule(
      "who added a member is never changed or forgotten",
      origins.all_changes(before.origins, (_, was, now) => {
        now is some(origin) and (was is none or was?.added_by == origin.added_by)
      }),
    )
    proved require is_traceable
  }
}
