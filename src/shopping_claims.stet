// The terms of the claims in shopping.stet. `State.rules` lets any one purchase come, go or change
// its price, so it takes those claims to say that it's the one that Mama chose.
part of shopping

// Her open box. A claim that uses this stands beside `stays_open`, which says that she has one.
spec fn box_of(db: State, mama_id: Str) -> OpenBox { db.boxes.row(mama_id) else OpenBox {} }

// The box that she was looking at is her open one, both before and after.
spec fn stays_open(before: State, after: State, mama_id: Str, box_number: Int) -> Bool {
  before.boxes.row(mama_id)?.number == box_number and after.boxes.row(mama_id)?.number == box_number
}

// The same gifts are in the same order, and differ at most in their ticks.
spec fn moves_nothing(was: OpenBox, now: OpenBox) -> Bool {
  now.gifts.map(gift => gift.unticked()) == was.gifts.map(gift => gift.unticked())
}

spec fn keeps_other_purchases(was: OpenBox, now: OpenBox, chosen: Gift) -> Bool {
  every gift: Gift {
    gift.answers(chosen.child_id, chosen.thing_id)
      or now.bought().has(gift) == was.bought().has(gift)
  }
}

// Any new purchase is the chosen gift, just as she saw it.
spec fn buys_nothing_but(was: OpenBox, now: OpenBox, chosen: Gift) -> Bool {
  every gift in now.bought() {
    was.gifts.has(gift) or gift == Gift { ..chosen, is_bought: true }
  }
}

// The purchases are those that there were, and the chosen gift once.
spec fn adds_purchase(was: OpenBox, now: OpenBox, chosen: Gift) -> Bool {
  is_permutation(was.bought() + [Gift { ..chosen, is_bought: true }], now.bought())
}

spec fn reprices_only(was: OpenBox, now: OpenBox, chosen: Gift, price: Amount?) -> Bool {
  now.bought().has(Gift { ..chosen, price }) and keeps_other_purchases(was, now, chosen)
}

// Her child still wishes for it with that note, and it's still that very thing, which she can get.
spec fn is_as_seen(db: State, mama_id: Str, seen: LeftOut) -> Bool {
  LeftOut { gift, thing } = seen
  child = db.children.row(gift.child_id) else return false
  child.mama_id == mama_id
    and (any wish in child.wishes { wish.thing_id == gift.thing_id and wish.note == gift.note })
    and db.things.row((mama_id, gift.thing_id)) == thing
    and thing.is_available
    and (gift.name, gift.size, gift.price) == (thing.name, thing.size, thing.price)
}
