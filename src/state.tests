// These tests break each rule in `State.rules` on purpose. The mutations never do, so nothing else
// would notice if a rule were weakened or removed.
import time
import ../share/gifts { BoxSettings, Gift }
import ./rows { Surprise, Wish }

// Luz is the Mama of Ana, Jun and little Bea. Cy has asked to join them. Their box has 110 L for
// wishes, and she has bought Ana's shoes. Its other 15 L has a surprise of 4 L. Tess has sent a
// box.
fn sample_state() -> State {
  var db = State {}
  db.families.put("luz", Family { name: "Santos", code: "ABCD2345" })
  for id in ["ana", "jun"] { db.children.put(id, child_of("luz")) }
  db.children.put("bea", Child { ..child_of("luz"), is_little: true })
  db.requests.put("cy", request_to_luz())
  db.things.put(("luz", "bag"), Thing { name: "Bag", size: 12 })
  set_wishes(edit db, "ana", ["shoes", "jeans", "bag"])
  db.boxes.put("luz", OpenBox { gifts: [Gift { ..for_ana("shoes", 10), is_bought: true }] })
  set_surprise(edit db, 4)
  db.sent_boxes.put(("tess", 1), sent_with([]))
  db
}

fn set_surprise(edit db: State, size: Int) {
  watch = Surprise { id: "watch", name: "Watch", size, note: "" }
  db.surprises.put(("luz", 1), Private("luz", Surprises { planned: [watch] }))
}

fn for_ana(thing_id: Str, size: Int) -> Gift {
  Gift { child_id: "ana", child_name: "Ana", thing_id, name: thing_id, kind: :other, size }
}

fn set_wishes(edit db: State, child_id: Str, thing_ids: [Str]) {
  wishes = thing_ids.map(thing_id => Wish { thing_id, first_box: 1 })
  _ = db.children.update(child_id, child => { child.wishes = wishes })
}

fn edit_box(edit db: State, change: fn(edit OpenBox)) { _ = db.boxes.update("luz", change) }

fn child_of(mama_id: Str) -> Child {
  Child { mama_id, name: "Someone", is_little: false, joined_at: Moment.epoch() }
}

fn request_to_luz() -> Request { Request { mama_id: "luz", name: "Someone", email: "" } }

// Returns the name of the rule that stops `user_id` from making this edit, or else "allowed".
fn verdict(user_id: Str, make_edit: fn(edit State)) -> Text {
  before = sample_state()
  var after = copy before, tx = saved_state.fake_tx(user_id, Moment.epoch())
  make_edit(edit after)
  saved_state.run_rules(before, after, edit tx)
  if tx.broken_rule is some(rule) { "{rule.text()}" } else { "allowed" }
}

test "nobody sets someone else's name" {
  expect verdict("ana", db => db.names.put("ana", "Ana")) == "allowed"
  expect verdict("luz", db => db.names.put("ana", "Ana")) == "nobody sets someone else's name"
}

test "only Mama changes her family and her things" {
  cap = Thing { name: "Cap", size: 3 }
  expect verdict("luz", db => db.things.put(("luz", "cap"), cap)) == "allowed"
  expect verdict("ana", db => db.things.put(("luz", "cap"), cap)) == "only Mama changes what's hers"

  renamed = Family { name: "Reyes", code: "ABCD2345" }
  expect verdict("luz", db => db.families.put("luz", renamed)) == "allowed"
  expect verdict("ana", db => db.families.put("luz", renamed)) == "only Mama changes what's hers"
}

test "people ask for themselves, and their Mama answers" {
  rule = "people ask for themselves, and their Mama answers"
  expect verdict(each("cy", "luz"), db => db.requests.remove("cy")) == "allowed"
  expect verdict("ana", db => db.requests.remove("cy")) == rule
  expect verdict("luz", db => db.requests.put("di", request_to_luz())) == rule
}

test "only Mama lets in a child who has asked, or removes one" {
  rule = "only Mama lets in a child who has asked, or removes one"
  expect verdict("luz", db => db.children.put("cy", child_of("luz"))) == "allowed"
  expect verdict(each("cy", "ana"), db => db.children.put("cy", child_of("luz"))) == rule
  expect verdict("luz", db => db.children.put("di", child_of("luz"))) == rule
  expect verdict("tess", db => db.children.put(each("cy", "ana"), child_of("tess"))) == rule
  expect verdict("jun", db => db.children.remove("ana")) == rule
  expect verdict("luz", db => {
    _ = db.children.update("ana", it => { it.is_little = true })
  }) == rule
}

test "children edit only their own lists" {
  rule = "children edit only their own lists"
  expect verdict("ana", db => set_wishes(edit db, "ana", ["bag"])) == "allowed"
  expect verdict(each("jun", "luz"), db => set_wishes(edit db, "ana", ["jeans", "bag"])) == rule
  expect verdict("luz", db => set_wishes(edit db, "bea", ["bag"])) == "allowed"
  expect verdict("ana", db => set_wishes(edit db, "bea", ["bag"])) == rule
}

fn box_verdict(user_id: Str, change: fn(edit OpenBox)) -> Text {
  verdict(user_id, db => edit_box(edit db, change))
}

test "only Mama sets up the box" {
  rule = "only Mama sets up the box"
  expect box_verdict("luz", box => { box.settings.surprise_room = 4 }) == "allowed"
  expect box_verdict("ana", box => { box.settings.surprise_room = 4 }) == rule
  expect box_verdict("cy", box => box.gifts.push(for_ana("bag", 1))) == rule
}

test "something bought stays in until Mama unticks it" {
  rule = "something bought stays in until Mama unticks it"
  expect box_verdict("luz", box => { box.gifts[0].is_bought = false }) == "allowed"
  expect box_verdict("ana", box => { box.gifts[0].is_bought = false }) == rule
  expect box_verdict("ana", box => box.gifts.clear()) == rule
  expect box_verdict("ana", box => { box.gifts = box.gifts.repeat(2) }) == rule
  expect verdict("luz", db => {
    set_wishes(edit db, "bea", ["bag"])
    edit_box(edit db, box => box.gifts.clear())
  }) == rule
}

test "words and ticks move nothing" {
  rule = "words and ticks move nothing"
  bag = for_ana("bag", 12)
  expect verdict("ana", db => {
    _ = db.children.update("ana", ana => { ana.wishes[2].note = "Red" })
    edit_box(edit db, box => box.gifts.push(bag))
  }) == rule

  expect verdict("luz", db => {
    db.things.put(("luz", "bag"), Thing { name: "Tote", kind: :bags, size: 12 })
    edit_box(edit db, box => box.gifts.push(bag))
  }) == rule

  expect box_verdict("luz", box => {
    box.settings.closes_on = time.Date.of(2027, 3, 20)
    box.gifts.push(bag)
  }) == rule

  expect box_verdict("luz", box => box.gifts.push(Gift { ..bag, is_bought: true })) == rule
}

fn bag_verdict(size: Int) -> Text {
  verdict("ana", db => {
    set_wishes(edit db, "ana", ["shoes", "bag"])
    edit_box(edit db, box => box.gifts.push(for_ana("bag", size)))
  })
}

test "a box never holds more than its space" {
  rule = "a box never holds more than its space"
  expect bag_verdict(100) == "allowed"
  expect bag_verdict(101) == rule
  expect box_verdict("luz", box => { box.settings.space = 24 }) == rule
}

test "only Mama changes the surprises, and they fit in the room kept for them" {
  rule = "the surprises fit in the room kept for them"
  expect verdict("luz", db => set_surprise(edit db, 15)) == "allowed"
  expect verdict("luz", db => set_surprise(edit db, 16)) == rule
  expect box_verdict("luz", box => { box.settings.surprise_room = 3 }) == rule
  expect verdict("ana", db => set_surprise(edit db, 1)) == "only Mama changes what's hers"
}

fn sent_with(take gifts: List<Gift>) -> SentBox {
  SentBox { closed_at: Moment.epoch(), settings: BoxSettings {}, gifts }
}

fn closing_verdict(sent: [Gift], left_for_ana: [Str]) -> Text {
  verdict("luz", db => {
    db.sent_boxes.put(("luz", 1), sent_with(sent))
    db.boxes.put("luz", OpenBox { number: 2 })
    set_wishes(edit db, "ana", left_for_ana)
  })
}

test "closing sends all that was bought, and keeps every other wish in its order" {
  bought = sample_state().open_box("luz").gifts
  expect closing_verdict(bought, ["jeans", "bag"]) == "allowed"
  expect closing_verdict(bought, ["bag"]) == "children edit only their own lists"
  expect closing_verdict(bought, ["bag", "jeans"]) == "children edit only their own lists"
  expect closing_verdict([], ["jeans", "bag"]) == "something bought stays in until Mama unticks it"
}

test "a closed box never changes" {
  expect verdict("tess", db => db.sent_boxes.remove(("tess", 1))) == "a closed box never changes"
}
