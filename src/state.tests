// These tests break each rule in `State.rules` on purpose. The mutations never do, so nothing else
// would notice if a rule were weakened or removed.

// Luz is the Mama of a family.
fn sample_state() -> State {
  var db = State {}
  db.families.put("luz", Family { name: "Santos", code: "ABCD2345" })
  db
}

// Returns the name of the rule that stops `user_id` from making this edit, or else "allowed".
fn verdict(user_id: Str, make_edit: fn(edit State)) -> Text {
  before = sample_state()
  var after = copy before, tx = saved_state.fake_tx(user_id, Moment.epoch())
  make_edit(edit after)
  saved_state.run_rules(before, after, edit tx)
  if tx.broken_rule is some(rule) { "{rule.text()}" } else { "allowed" }
}

test "nobody sets someone else's name" {
  expect verdict("ana", db => db.names.put("ana", "Ana")) == "allowed"
  expect verdict("luz", db => db.names.put("ana", "Ana")) == "nobody sets someone else's name"
}

test "only Mama changes her family" {
  renamed = Family { name: "Reyes", code: "ABCD2345" }
  expect verdict("luz", db => db.families.put("luz", renamed)) == "allowed"
  expect verdict("ana", db => db.families.put("luz", renamed)) == "only Mama changes what's hers"
}
