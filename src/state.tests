// These tests break each rule in `State.rules` on purpose. The mutations never do, so nothing else
// would notice if a rule were weakened or removed.

// Luz is the Mama of Ana, Jun and little Bea. Cy has asked to join them.
fn sample_state() -> State {
  var db = State {}
  db.families.put("luz", Family { name: "Santos", code: "ABCD2345" })
  for id in ["ana", "jun"] { db.children.put(id, child_of("luz")) }
  db.children.put("bea", Child { ..child_of("luz"), is_little: true })
  db.requests.put("cy", request_to_luz())
  db
}

fn child_of(mama_id: Str) -> Child {
  Child { mama_id, name: "Someone", is_little: false, joined_at: Moment.epoch() }
}

fn request_to_luz() -> Request { Request { mama_id: "luz", name: "Someone", email: "" } }

// Returns the name of the rule that stops `user_id` from making this edit, or else "allowed".
fn verdict(user_id: Str, make_edit: fn(edit State)) -> Text {
  before = sample_state()
  var after = copy before, tx = saved_state.fake_tx(user_id, Moment.epoch())
  make_edit(edit after)
  saved_state.run_rules(before, after, edit tx)
  if tx.broken_rule is some(rule) { "{rule.text()}" } else { "allowed" }
}

test "nobody sets someone else's name" {
  expect verdict("ana", db => db.names.put("ana", "Ana")) == "allowed"
  expect verdict("luz", db => db.names.put("ana", "Ana")) == "nobody sets someone else's name"
}

test "only Mama changes her family and her things" {
  cap = Thing { name: "Cap", size: 3 }
  expect verdict("luz", db => db.things.put(("luz", "cap"), cap)) == "allowed"
  expect verdict("ana", db => db.things.put(("luz", "cap"), cap)) == "only Mama changes what's hers"

  renamed = Family { name: "Reyes", code: "ABCD2345" }
  expect verdict("luz", db => db.families.put("luz", renamed)) == "allowed"
  expect verdict("ana", db => db.families.put("luz", renamed)) == "only Mama changes what's hers"
}

test "people ask for themselves, and their Mama answers" {
  rule = "people ask for themselves, and their Mama answers"
  expect verdict(each("cy", "luz"), db => db.requests.remove("cy")) == "allowed"
  expect verdict("ana", db => db.requests.remove("cy")) == rule
  expect verdict("luz", db => db.requests.put("di", request_to_luz())) == rule
}

test "only Mama lets in a child who has asked, or removes one" {
  rule = "only Mama lets in a child who has asked, or removes one"
  expect verdict("luz", db => db.children.put("cy", child_of("luz"))) == "allowed"
  expect verdict(each("cy", "ana"), db => db.children.put("cy", child_of("luz"))) == rule
  expect verdict("luz", db => db.children.put("di", child_of("luz"))) == rule
  expect verdict("tess", db => db.children.put(each("cy", "ana"), child_of("tess"))) == rule
  expect verdict("jun", db => db.children.remove("ana")) == rule
  expect verdict("luz", db => {
    _ = db.children.update("ana", it => { it.is_little = true })
  }) == rule
}
