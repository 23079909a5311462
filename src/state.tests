// These tests break each rule in `State.rules` on purpose. The routes never do, so nothing else
// would notice if a rule were weakened or removed.
import ./screens { Exclusion }
import ./values { Code }

// Returns whether the rules let Ann, in that role, make this edit to `before`.
fn is_allowed(before: State, role: Role, make_edit: fn(edit State)) -> Bool {
  var after = copy before, tx = saved_state.fake_tx("ann", Moment.epoch(), role.rank)
  make_edit(edit after)
  saved_state.run_rules(before, after, edit tx)
  tx.broken_rule is none
}

test "only senior advisers change a country's method" {
  role = each(Role.all)
  allowed =
    is_allowed(State {}, role, state => state.countries.put("US", Method { quartiles: :irs }))
  expect allowed == (role is not :analyst)
}

fn add_firms(edit state: State, count: Int) {
  firm = Comparable {
    name: "A",
    country: "DE",
    activity: "retail",
    largest_holding: 0,
    accounts: [],
  }

  for i in 0..count { state.comparables.put("{i}", firm) }
}

test "only senior advisers add or remove a comparable" {
  role = each(Role.all)
  var before = State {}
  add_firms(edit before, 1)
  expect is_allowed(before, role, state => add_firms(edit state, 2)) == (role is not :analyst)
  expect is_allowed(before, role, state => state.comparables.remove("0")) == (role is not :analyst)
}

test "there are at most 10,000 comparables" {
  expect is_allowed(State {}, :senior_adviser, state => add_firms(edit state, 10_000))
  expect not is_allowed(State {}, :senior_adviser, state => add_firms(edit state, 10_001))
}

test "only senior advisers change a rule set" {
  role = each(Role.all)
  allowed = is_allowed(State {}, role, state => state.rule_sets.put("all", RuleSet { screens: [] }))
  expect allowed == (role is not :analyst)
}

fn put_exclusion(edit state: State, ids: [Code]) {
  exclusion = Exclusion { ids: Set.of(ids), reason: "owns brands" }
  state.rule_sets.put("all", RuleSet { screens: [:has_margin, :manual(exclusion)] })
}

test "a rule set is added or edited only if it excludes stored comparables" {
  var before = State {}
  add_firms(edit before, 2)
  if each(false, true) { put_exclusion(edit before, ["0"]) }
  expect is_allowed(before, :senior_adviser, state => put_exclusion(edit state, ["0", "1"]))
  expect not is_allowed(before, :senior_adviser, state => put_exclusion(edit state, ["0", "2"]))
  expect is_allowed(before, :senior_adviser, state => state.comparables.remove("0"))
}

fn put_summary(edit state: State, author: Str, name: Str) {
  state.analyses.put("1", Private(author, Summary { name, year: 2026, created_at: Moment.epoch() }))
}

fn put_report(edit state: State, author: Str, text: Str) {
  state.reports.put("1", Private(author, Text(text)))
}

fn put_analysis(edit state: State, author: Str) {
  put_summary(edit state, author, "first")
  put_report(edit state, author, "first")
}

test "nobody edits an analysis, or saves one in another's name" {
  role = each(Role.all)
  var before = State {}
  put_analysis(edit before, "ann")
  expect is_allowed(State {}, role, state => state = copy before)
  expect not is_allowed(before, role, state => put_summary(edit state, "ann", "second"))
  expect not is_allowed(before, role, state => put_report(edit state, "ann", "second"))
  (summary_by, report_by) = each(("bo", "ann"), ("ann", "bo"), ("bo", "bo"))
  expect not is_allowed(State {}, role, state => {
    put_summary(edit state, summary_by, "first")
    put_report(edit state, report_by, "first")
  })
}

test "only its author or a senior adviser removes an analysis" {
  (role, author) = (each(Role.all), each("ann", "bo"))
  var before = State {}
  put_analysis(edit before, author)
  allowed = is_allowed(before, role, state => {
    state.analyses.remove("1")
    state.reports.remove("1")
  })

  expect allowed == (author == "ann" or role is not :analyst)
}

test "an analysis and its report are never parted" {
  role = each(Role.all)
  var before = State {}
  put_analysis(edit before, "ann")
  expect not is_allowed(State {}, role, state => put_summary(edit state, "ann", "first"))
  expect not is_allowed(State {}, role, state => put_report(edit state, "ann", "first"))
  expect not is_allowed(before, role, state => state.analyses.remove("1"))
  expect not is_allowed(before, role, state => state.reports.remove("1"))
}

test "who added a member is never changed or forgotten" {
  var before = State {}
  added = Origin { added_by: "adam", password_set_by: "adam" }
  before.origins.put("eve", added)
  for (origin, expected) in [
    (Origin { ..added, password_set_by: "root" }, true),
    (Origin { ..added, added_by: "root" }, false),
    (Origin { ..added, added_by: none }, false),
  ] {
    expect is_allowed(before, :administrator, state => state.origins.put("eve", origin)) == expected
  }

  expect not is_allowed(before, :administrator, state => state.origins.remove("eve"))
}
