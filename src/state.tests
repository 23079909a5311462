// These tests break each rule in `State.rules` on purpose. The routes never do, so nothing else
// would notice if a rule were weakened or removed.

// Returns whether the rules let Ann, in that role, make this edit to `before`.
fn is_allowed(before: State, role: Role, make_edit: fn(edit State)) -> Bool {
  var after = copy before, tx = saved_state.fake_tx("ann", Moment.epoch(), role.rank)
  make_edit(edit after)
  saved_state.run_rules(before, after, edit tx)
  tx.broken_rule is none
}

test "only senior advisers change a country's method" {
  role = each(Role.all)
  allowed =
    is_allowed(State {}, role, state => state.countries.put("US", Method { quartiles: :irs }))
  expect allowed == (role is not :analyst)
}
