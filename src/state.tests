// These tests break each rule in `State.rules` on purpose. The mutations never do, so nothing else
// would notice if a rule were weakened or removed.
import time
import ../share/gifts { BoxSettings, Gift }
import ../share/money { Amount, Limits }
import ./rows { Surprise, Wish }

// For other tests, since only this module can make a State.
pub fn empty_state() -> State { State {} }

// Luz is the Mama of Ana, Jun and little Bea. Cy has asked to join them. Their box has 110 L for
// wishes, and she has bought Ana's shoes. Its other 15 L has a surprise of 4 L. Tess has sent a
// box.
fn sample_state() -> State {
  var db = State {}
  db.families.put("luz", Family { name: "Santos", code: "ABCD2345" })
  for id in ["ana", "jun"] { db.children.put(id, child_of("luz")) }
  db.children.put("bea", Child { ..child_of("luz"), is_little: true })
  db.requests.put("cy", request_to_luz())
  db.things.put(("luz", "bag"), Thing { name: "Bag", size: 12 })
  set_wishes(edit db, "ana", ["shoes", "jeans", "bag"])
  db.boxes.put("luz", OpenBox { gifts: [bought_for_ana("shoes", 10)] })
  set_surprise(edit db, 4)
  db.sent_boxes.put(("tess", 1), sent_with([]))
  db
}

const watch: Surprise = Surprise { id: "watch", name: "Watch", size: 4, note: "" }
const scarf: Surprise = Surprise { id: "scarf", name: "Scarf", size: 2, note: "", is_bought: true }

fn set_surprise(edit db: State, size: Int) {
  set_surprises(edit db, 1, [Surprise { ..watch, size }])
}

fn set_surprises(edit db: State, box_number: Int, take planned: List<Surprise>) {
  db.surprises.put(("luz", box_number), Private("luz", Surprises { planned }))
}

fn for_ana(thing_id: Str, size: Int) -> Gift {
  Gift { child_id: "ana", child_name: "Ana", thing_id, name: thing_id, kind: :other, size }
}

fn bought_for_ana(thing_id: Str, size: Int) -> Gift {
  Gift { ..for_ana(thing_id, size), is_bought: true }
}

fn set_wishes(edit db: State, child_id: Str, thing_ids: [Str]) {
  wishes = thing_ids.map(thing_id => Wish { thing_id, first_box: 1 })
  _ = db.children.update(child_id, child => { child.wishes = wishes })
}

fn edit_box(edit db: State, change: fn(edit OpenBox)) { _ = db.boxes.update("luz", change) }

fn child_of(mama_id: Str) -> Child {
  Child { mama_id, name: "Someone", is_little: false, joined_at: Moment.epoch() }
}

fn request_to_luz() -> Request { Request { mama_id: "luz", name: "Someone", email: "" } }

// Returns the name of the rule that stops `user_id` from making this edit, or else "allowed".
fn verdict(user_id: Str, make_edit: fn(edit State)) -> Text {
  verdict_on(sample_state(), user_id, make_edit)
}

fn verdict_on(before: State, user_id: Str, make_edit: fn(edit State)) -> Text {
  var after = copy before, tx = saved_state.fake_tx(user_id, Moment.epoch())
  make_edit(edit after)
  saved_state.run_rules(before, after, edit tx)
  if tx.broken_rule is some(rule) { "{rule.text()}" } else { "allowed" }
}

test "nobody sets someone else's name" {
  expect verdict("ana", db => db.names.put("ana", "Ana")) == "allowed"
  expect verdict("luz", db => db.names.put("ana", "Ana")) == "nobody sets someone else's name"
}

test "only Mama changes her family and her things" {
  cap = Thing { name: "Cap", size: 3 }
  expect verdict("luz", db => db.things.put(("luz", "cap"), cap)) == "allowed"
  expect verdict("ana", db => db.things.put(("luz", "cap"), cap)) == "only Mama changes what's hers"

  renamed = Family { name: "Reyes", code: "ABCD2345" }
  expect verdict("luz", db => db.families.put("luz", renamed)) == "allowed"
  expect verdict("ana", db => db.families.put("luz", renamed)) == "only Mama changes what's hers"
}

test "people ask for themselves, and their Mama answers" {
  rule = "people ask for themselves, and their Mama answers"
  expect verdict(each("cy", "luz"), db => db.requests.remove("cy")) == "allowed"
  expect verdict("ana", db => db.requests.remove("cy")) == rule
  expect verdict("luz", db => db.requests.put("di", request_to_luz())) == rule
}

test "only Mama lets in a child who has asked, or removes one" {
  rule = "only Mama lets in a child who has asked, or removes one"
  expect verdict("luz", db => {
    db.requests.remove("cy")
    db.children.put("cy", child_of("luz"))
  }) == "allowed"

  expect verdict(each("cy", "ana"), db => db.children.put("cy", child_of("luz"))) == rule
  expect verdict("luz", db => db.children.put("di", child_of("luz"))) == rule
  expect verdict("tess", db => db.children.put(each("cy", "ana"), child_of("tess"))) == rule
  expect verdict("jun", db => db.children.remove("ana")) == rule
  expect verdict("luz", db => {
    _ = db.children.update("ana", it => { it.is_little = true })
  }) == rule
}

test "children edit only their own lists" {
  rule = "children edit only their own lists"
  expect verdict("ana", db => set_wishes(edit db, "ana", ["bag"])) == "allowed"
  expect verdict(each("jun", "luz"), db => set_wishes(edit db, "ana", ["jeans", "bag"])) == rule
  expect verdict("luz", db => set_wishes(edit db, "bea", ["bag"])) == "allowed"
  expect verdict("ana", db => set_wishes(edit db, "bea", ["bag"])) == rule
}

test "nobody is in two families" {
  rule = "nobody is in two families"
  cruz = Family { name: "Cruz", code: "EFGH6789" }
  expect verdict("di", db => db.families.put("di", cruz)) == "allowed"
  for id in ["ana", "cy"] { expect verdict(id, db => db.families.put(id, cruz)) == rule }

  asking_tess = Request { ..request_to_luz(), mama_id: "tess" }
  expect verdict("di", db => db.requests.put("di", asking_tess)) == "allowed"
  for id in ["ana", "luz"] {
    expect verdict(id, db => db.requests.put(id, asking_tess)) == rule
  }

  // Cy would be both let in and still asking.
  expect verdict("luz", db => db.children.put("cy", child_of("luz"))) == rule
}

test "a thing is on a list at most once" {
  expect verdict("jun", db => set_wishes(edit db, "jun", ["bag", "shoes"])) == "allowed"
  expect verdict("jun", db => {
    set_wishes(edit db, "jun", ["bag", "shoes", "bag"])
    _ = db.children.update("jun", jun => { jun.wishes[2].note = "Red" })
  }) == "a thing is on a list at most once"
}

fn box_verdict(user_id: Str, change: fn(edit OpenBox)) -> Text {
  verdict(user_id, db => edit_box(edit db, change))
}

test "only Mama sets up the box" {
  rule = "only Mama sets up the box"
  expect box_verdict("luz", box => { box.settings.surprise_room = 4 }) == "allowed"
  expect box_verdict("ana", box => { box.settings.surprise_room = 4 }) == rule
  expect box_verdict("ana", box => { box.settings.limits.budget = 500 }) == rule
  expect box_verdict("jun", box => { box.first_child = "jun" }) == rule
  expect box_verdict("cy", box => box.gifts.push(for_ana("bag", 1))) == rule
}

test "something bought stays in until Mama unticks it" {
  rule = "something bought stays in until Mama unticks it"
  expect box_verdict("luz", box => { box.gifts[0].is_bought = false }) == "allowed"
  expect box_verdict("ana", box => { box.gifts[0].is_bought = false }) == rule
  expect box_verdict("ana", box => box.gifts.clear()) == rule
  expect verdict("luz", db => db.boxes.remove("luz")) == rule
  expect verdict("di", db => db.boxes.put("di", db.open_box("luz"))) == rule
  expect box_verdict("ana", box => { box.gifts = box.gifts.repeat(2) }) == rule
  expect verdict("luz", db => {
    set_wishes(edit db, "bea", ["bag"])
    edit_box(edit db, box => box.gifts.clear())
  }) == rule
}

// Something that Mama may do, other than to tick or untick a gift.
type Chore =
  | rename_thing
  | resize_thing
  | price_thing
  | add_thing
  | resize_box
  | set_budget
  | set_day
  | plan_surprise
  | turn_down

fn do_chore(edit db: State, chore: Chore) {
  match chore {
    :rename_thing => db.things.put(("luz", "bag"), Thing { name: "Tote", size: 12 })
    :resize_thing => db.things.put(("luz", "bag"), Thing { name: "Bag", size: 13 })
    :price_thing => db.things.put(("luz", "bag"), Thing { name: "Bag", size: 12, price: 9 })
    :add_thing => db.things.put(("luz", "cap"), Thing { name: "Cap", size: 3 })
    :resize_box => edit_box(edit db, box => { box.settings.space = 100 })
    :set_budget => edit_box(edit db, box => { box.settings.limits.budget = 100 })
    :set_day => edit_box(edit db, box => { box.settings.closes_on = time.Date.of(2027, 3, 20) })
    :plan_surprise => set_surprise(edit db, 5)
    :turn_down => db.requests.remove("cy")
  }
}

fn chore_verdict(chore: Chore, slip: fn(edit OpenBox)) -> Text {
  verdict("luz", db => {
    do_chore(edit db, chore)
    edit_box(edit db, slip)
  })
}

test "nothing else that Mama does can drop, untick, alter or add a purchase" {
  rule = "something bought stays in until Mama unticks it"
  for chore in Chore.all {
    expect chore_verdict(chore, _ => {}) == "allowed"
    expect chore_verdict(chore, box => box.gifts.clear()) == rule
    expect chore_verdict(chore, box => { box.gifts[0].is_bought = false }) == rule
    expect chore_verdict(chore, box => { box.gifts[0].name = "Boots" }) == rule
    expect chore_verdict(chore, box => { box.gifts[0].size = 9 }) == rule
    expect chore_verdict(chore, box => { box.gifts[0].price = 9 }) == rule
    expect chore_verdict(chore, box => box.gifts.push(bought_for_ana("bag", 12))) == rule
  }
}

// Ana's shoes and jeans have been bought, and her bag and cap are in the box too.
fn ticking_verdict(change: fn(edit List<Gift>)) -> Text {
  var before = sample_state()
  edit_box(edit before, box => {
    box.gifts += [bought_for_ana("jeans", 5), for_ana("bag", 12), for_ana("cap", 3)]
  })

  verdict_on(before, "luz", db => edit_box(edit db, box => change(edit box.gifts)))
}

test "a tick or an untick is of one gift, and leaves the other purchases alone" {
  rule = "something bought stays in until Mama unticks it"
  for (at, is_bought) in [(0, false), (2, true)] {
    expect ticking_verdict(chosen => { chosen[at].is_bought = is_bought }) == "allowed"
    expect ticking_verdict(chosen => {
      chosen[at].is_bought = is_bought
      chosen[at + 1].is_bought = is_bought
    }) == rule

    expect ticking_verdict(chosen => {
      chosen[at].is_bought = is_bought
      chosen[1].note = "Blue"
    }) == rule
  }

  expect ticking_verdict(chosen => {
    chosen[2] = Gift { ..bought_for_ana("bag", 12), name: "Tote" }
  }) == rule
}

// What else might change as one purchase's price is corrected.
type Slip = reprice_another | resize_it | untick_another | tick_another

test "a correction is Mama's, and is of just one purchase's price" {
  rule = "something bought stays in until Mama unticks it"
  expect ticking_verdict(chosen => { chosen[1].price = 9 }) == "allowed"
  expect box_verdict("ana", box => { box.gifts[0].price = 9 }) == rule
  for slip in Slip.all {
    expect ticking_verdict(chosen => {
      chosen[1].price = 9
      match slip {
        :reprice_another => chosen[0].price = 9
        :resize_it => chosen[1].size = 4
        :untick_another => chosen[0].is_bought = false
        :tick_another => chosen[2].is_bought = true
      }
    }) == rule
  }
}

// Ana's shoes have been bought, her jeans are in the box, and her bag is left out. Mama can't get
// her kite, and nobody wishes for the cap. Di is Tess's child, and somehow wishes for the bag too.
fn anyway_verdict(user_id: Str, change: fn(edit List<Gift>)) -> Text {
  var before = sample_state()
  before.things.put(("luz", "jeans"), Thing { name: "Jeans", size: 5 })
  before.things.put(("luz", "kite"), Thing { name: "Kite", size: 2, is_available: false })
  before.things.put(("luz", "cap"), Thing { name: "Cap", size: 3 })
  before.children.put("di", child_of("tess"))
  set_wishes(edit before, "ana", ["shoes", "jeans", "bag", "kite"])
  set_wishes(edit before, "di", ["bag"])
  edit_box(edit before, box => box.gifts.push(for_ana("jeans", 5)))
  verdict_on(before, user_id, db => edit_box(edit db, box => change(edit box.gifts)))
}

test "only Mama buys anyway, and just one left-out wish, at its size and price" {
  rule = "something bought stays in until Mama unticks it"
  (shoes, bag) = (bought_for_ana("shoes", 10), bought_for_ana("bag", 12))
  expect anyway_verdict("luz", chosen => { chosen = [bag, shoes] }) == "allowed"
  expect anyway_verdict("ana", chosen => { chosen = [bag, shoes] }) == rule
  wrong_boxes: [List<Gift>] = [
    [bag],
    [shoes, bag, bag],
    [shoes, bag, bought_for_ana("jeans", 5)],
    [Gift { ..shoes, note: "Blue" }, bag],
    [shoes, Gift { ..bag, size: 11 }],
    [shoes, Gift { ..bag, price: 9 }],
    [shoes, Gift { ..bag, child_id: "jun" }],
    [shoes, Gift { ..bag, child_id: "di" }],
    [shoes, bought_for_ana("kite", 2)],
    [shoes, bought_for_ana("cap", 3)],
  ]
  for wrong in wrong_boxes {
    expect anyway_verdict("luz", chosen => { chosen = wrong }) == rule
  }
}

// `verdict` only names the first rule that's broken, so this asks the second one itself.
test "losing a purchase along with other changes doesn't pass for an untick" {
  before = sample_state()
  var after = copy before
  do_chore(edit after, each(:rename_thing, :add_thing, :set_day, :plan_surprise))
  edit_box(edit after, box => box.gifts.clear())
  expect not words_move_nothing(before, after)
}

test "words and ticks move nothing" {
  rule = "words and ticks move nothing"
  bag = for_ana("bag", 12)
  expect verdict("ana", db => {
    _ = db.children.update("ana", ana => { ana.wishes[2].note = "Red" })
    edit_box(edit db, box => box.gifts.push(bag))
  }) == rule

  expect verdict("luz", db => {
    db.things.put(("luz", "bag"), Thing { name: "Tote", kind: :bags, size: 12 })
    edit_box(edit db, box => box.gifts.push(bag))
  }) == rule

  expect box_verdict("luz", box => {
    box.settings.closes_on = time.Date.of(2027, 3, 20)
    box.gifts.push(bag)
  }) == rule

  expect verdict("luz", db => {
    db.children.put("di", Child { ..child_of("luz"), is_little: true })
    edit_box(edit db, box => box.gifts.push(bag))
  }) == rule

  // A tick that brings a wish in breaks an earlier rule too, which is the one that `verdict` names.
  var before = sample_state()
  edit_box(edit before, box => box.gifts.push(bag))
  var after = copy before
  edit_box(edit after, box => {
    box.gifts[1].is_bought = true
    box.gifts.push(for_ana("jeans", 5))
  })

  expect not words_move_nothing(before, after)
  expect not bought_stays_in(before, after, "luz")
}

fn bag_verdict(size: Int) -> Text {
  verdict("ana", db => {
    set_wishes(edit db, "ana", ["shoes", "bag"])
    edit_box(edit db, box => box.gifts.push(for_ana("bag", size)))
  })
}

test "a box never holds more than its space" {
  rule = "a box never holds more than its space"
  expect bag_verdict(100) == "allowed"
  expect bag_verdict(101) == rule
  expect box_verdict("luz", box => { box.settings.space = 24 }) == rule
}

// Ana's shoes were bought for 60, and her bag is still to buy.
fn spending_verdict(bag_price: Amount?, limits: Limits) -> Text {
  var before = sample_state()
  edit_box(edit before, box => { box.gifts[0].price = 60 })
  verdict_on(before, "luz", db => edit_box(edit db, box => {
    box.gifts.push(Gift { ..for_ana("bag", 12), price: bag_price })
    box.settings.limits = limits
  }))
}

test "a box never plans overspending" {
  rule = "a box never plans overspending"
  expect spending_verdict(10, Limits { budget: 70, per_child: 70 }) == "allowed"
  expect spending_verdict(10, Limits { budget: 69.99 }) == rule
  expect spending_verdict(10, Limits { per_child: 69.99 }) == rule
  expect spending_verdict(each(none, 0), Limits { budget: 5, per_child: 5 }) == "allowed"
}

test "only Mama changes the surprises, and they fit in the room kept for them" {
  rule = "the surprises fit in the room kept for them"
  expect verdict("luz", db => set_surprise(edit db, 15)) == "allowed"
  expect verdict("luz", db => set_surprise(edit db, 16)) == rule
  expect box_verdict("luz", box => { box.settings.surprise_room = 3 }) == rule
  expect verdict("ana", db => set_surprise(edit db, 1)) == "only Mama changes what's hers"
}

fn sent_with(take gifts: List<Gift>) -> SentBox {
  SentBox { closed_at: Moment.epoch(), settings: BoxSettings {}, gifts }
}

fn close_box(edit db: State) {
  db.sent_boxes.put(("luz", 1), sent_with(db.open_box("luz").gifts))
  db.boxes.put("luz", OpenBox { number: 2 })
  set_wishes(edit db, "ana", ["jeans", "bag"])
  set_surprises(edit db, 1, [])
  set_surprises(edit db, 2, [watch])
}

fn closing_verdict(sent: [Gift], left_for_ana: [Str]) -> Text {
  verdict("luz", db => {
    close_box(edit db)
    db.sent_boxes.put(("luz", 1), sent_with(sent))
    set_wishes(edit db, "ana", left_for_ana)
  })
}

test "closing sends all that was bought, and keeps every other wish in its order" {
  bought = sample_state().open_box("luz").gifts
  expect closing_verdict(bought, ["jeans", "bag"]) == "allowed"
  expect closing_verdict(bought, ["bag"]) == "children edit only their own lists"
  expect closing_verdict(bought, ["bag", "jeans"]) == "children edit only their own lists"
  expect closing_verdict([], ["jeans", "bag"]) == "something bought stays in until Mama unticks it"
}

test "a closed box never changes" {
  expect verdict("tess", db => db.sent_boxes.remove(("tess", 1))) == "a closed box never changes"
}

test "the next box starts with no purchases" {
  expect verdict("luz", db => {
    close_box(edit db)
    edit_box(edit db, box => box.gifts.push(bought_for_ana("shoes", 10)))
  }) == "something bought stays in until Mama unticks it"
}

test "each box follows the last" {
  rule = "each box follows the last"
  for next in [
    OpenBox { number: 3 },
    OpenBox { number: 2, settings: BoxSettings { space: 99 } },
    OpenBox { number: 2, settings: BoxSettings { limits: Limits { per_child: 99 } } },
  ] {
    expect verdict("luz", db => {
      close_box(edit db)
      db.surprises.remove(("luz", 2))
      set_surprises(edit db, next.number, [watch])
      db.boxes.put("luz", next)
    }) == rule
  }

  expect verdict("luz", db => db.sent_boxes.put(("luz", 1), sent_with([]))) == rule
  expect verdict("di", db => db.boxes.put("di", OpenBox { number: 2 })) == rule
  expect verdict("luz", db => {
    close_box(edit db)
    _ = db.sent_boxes.update(("luz", 1), sent => { sent.settings.space = 20 })
  }) == rule

  var closed = sample_state()
  close_box(edit closed)
  expect verdict_on(closed, "luz", db => db.boxes.remove("luz")) == rule
}

// ## Surprises

// Luz has bought a scarf, but not yet the watch.
fn scarf_verdict(make_edit: fn(edit State)) -> Text {
  var before = sample_state()
  set_surprises(edit before, 1, [watch, scarf])
  verdict_on(before, "luz", make_edit)
}

fn planning_verdict(planned: [Surprise]) -> Text {
  scarf_verdict(db => set_surprises(edit db, 1, planned))
}

test "a bought surprise stays in until Mama unticks it" {
  rule = "a bought surprise stays in until Mama unticks it"
  (ticked, unticked) =
    (Surprise { ..watch, is_bought: true }, Surprise { ..scarf, is_bought: false })
  expect planning_verdict([scarf]) == "allowed"
  expect planning_verdict([ticked, scarf]) == "allowed"
  expect planning_verdict([watch, unticked]) == "allowed"
  expect planning_verdict([watch]) == rule
  expect planning_verdict([unticked]) == rule
  expect planning_verdict([ticked, unticked]) == rule
  expect planning_verdict([watch, Surprise { ..scarf, size: 1 }]) == rule
  expect scarf_verdict(db => db.surprises.remove(("luz", 1))) == rule
  expect scarf_verdict(db => {
    do_chore(edit db, :resize_box)
    set_surprises(edit db, 1, [watch, unticked])
  }) == rule
}

fn carrying_verdict(sent: [Surprise], carried: [Surprise]) -> Text {
  scarf_verdict(db => {
    close_box(edit db)
    set_surprises(edit db, 1, sent)
    set_surprises(edit db, 2, carried)
  })
}

test "closing sends the bought surprises, and carries the others over" {
  rule = "closing sends the bought surprises, and carries the others over"
  expect carrying_verdict([scarf], [watch]) == "allowed"
  expect carrying_verdict([scarf], []) == rule
  expect carrying_verdict([], [watch]) == rule
  expect carrying_verdict([watch, scarf], [watch]) == rule
  expect carrying_verdict([scarf], [watch, scarf]) == rule
}

test "a closed box's surprises never change" {
  rule = "a closed box never changes"
  var closed = sample_state()
  close_box(edit closed)
  set_surprises(edit closed, 1, [scarf])
  expect verdict_on(closed, "luz", db => set_surprises(edit db, 2, [])) == "allowed"
  expect verdict_on(closed, "luz", db => set_surprises(edit db, 1, [scarf, watch])) == rule
  expect verdict_on(closed, "luz", db => db.surprises.remove(("luz", 1))) == rule
}
