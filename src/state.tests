// These tests break each rule in `State.rules` on purpose. The mutations never do, so nothing else
// would notice if a rule were weakened or removed. The same works for a rule that you add.

// Returns whether the rules let `user_id` make this edit, starting from a State that has Ann in it.
fn is_allowed(user_id: Str, role: Int = 0, make_edit: fn(edit State)) -> Bool {
  var before = State {}
  before.people.put("ann", Person { name: "Ann", site_id: "north" })
  var after = copy before, tx = saved_state.fake_tx(user_id, Moment.epoch(), role)
  make_edit(edit after)
  saved_state.run_rules(before, after, edit tx)
  tx.broken_rule is none  // It's an Error, whose text() is the rule's message, or else its name.
}

test "only a manager changes the staff list" {
  moved = Person { name: "Ann", site_id: "river" }
  expect not is_allowed(each("ann", "bo"), current => current.people.put("ann", moved))
  expect is_allowed("mia", Role.manager.rank(), current => current.people.put("ann", moved))
}

test "only a manager changes the sites" {
  site = Site { name: "Northgate", address: "", time_zone: "UTC" }
  expect is_allowed("mia", Role.manager.rank(), current => current.sites.put("north", site))
  expect not is_allowed("ann", current => current.sites.put("north", site))
}
