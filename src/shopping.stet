// Mama ticks off what she has bought, even if it was left out, and corrects what she paid.
import calls { Edit, Seen }
import server/backend { User }
import ../share/gifts { Gift, Thing, total_size }
import ../share/money { Amount }
import ./access
import ./boxes
import ./fairness
import ./rows { OpenBox }
import ./state { State, adds_one, corrects_one, is_on_offer, is_tick, is_untick }

// A tick moves nothing else in the box. It's refused if the gift isn't as Mama saw it, since a
// child may have changed the shoe size while she was in the shop.
export mutation set_bought(
  user: User,
  edit db: State,
  box_number: Int,
  seen: Seen<Gift>,
  is_bought: Bool,
) {
  claim if succeeds and is_bought {
    db.boxes.row(user.id)?.gifts.map(gift => gift.unticked())
      == (old db).boxes.row(user.id)?.gifts.map(gift => gift.unticked())
  }

  // The rules let any one purchase come or go. It has to be the one that she chose.
  claim if succeeds {
    (old db).boxes.row(user.id) is some(earlier)
      and db.boxes.row(user.id) is some(now)
      and keeps_other_purchases(earlier, now, seen.value)
  }

  // A tick adds that purchase and no other.
  claim if succeeds and is_bought {
    (old db).boxes.row(user.id) is some(earlier)
      and db.boxes.row(user.id) is some(now)
      and (earlier.has_bought(seen.value.child_id, seen.value.thing_id)
        or is_permutation(
          earlier.bought() + [Gift { ..seen.value, is_bought: true }],
          now.bought(),
        ))
  }

  // She only ever buys what she saw, and for the box that she was looking at.
  claim if succeeds {
    (old db).boxes.row(user.id) is some(earlier)
      and db.boxes.row(user.id) is some(now)
      and earlier.number == box_number
      and every gift in now.bought() {
        earlier.gifts.has(gift) or gift == Gift { ..seen.value, is_bought: true }
      }
  }

  mama = access.as_mama(db, user)
  box = db.box_still_open(mama, box_number)
  Gift { child_id, thing_id, .. } = seen.value
  at = box.gifts.find_where(gift => gift.answers(child_id, thing_id)) else {
    if is_bought and boxes.wanted_gift(db, mama, box, child_id, thing_id) is not none {
      fail calls.invalid(
        "That's no longer in the box. If you've bought it, find it under “Left out”."
      )
    }

    fail calls.invalid("The wishes have changed, and that's no longer in the box.")
  }

  if box.gifts[at].is_bought == is_bought { return }

  seen.check_unchanged(Gift { ..box.gifts[at], is_bought: seen.value.is_bought })
  ticked = with_tick(box, at, is_bought)
  spec changed = ticked
  db.save_tick(mama.id, ticked)
  if not is_bought { boxes.refill(edit db, mama.id) }
  prove db.boxes.row(mama.id) is some(now) and is_permutation(changed.bought(), now.bought())
  prove db.boxes.row(mama.id) is some(now)
    and if is_bought { is_tick(box, now) } else { is_untick(box, now) }
}

fn with_tick(box: OpenBox, at: Size, is_bought: Bool) -> OpenBox {
  proved require at < box.gifts.size and box.gifts[at].is_bought != is_bought
  claim result.number == box.number and result.settings == box.settings
  claim result.without_words() == box.without_words()
  claim total_size(result.gifts) == total_size(box.gifts)
  claim if is_bought { fairness.differ_in_words_or_ticks(box.gifts, result.gifts) }
  claim if is_bought and fairness.is_affordable(box.settings.limits, box.gifts) {
    fairness.is_affordable(box.settings.limits, result.gifts)
  }

  claim if fairness.has_no_doubles(box.gifts) { fairness.has_no_doubles(result.gifts) }
  claim every gift in result.gifts {
    box.gifts.has(gift) or gift == Gift { ..box.gifts[at], is_bought }
  }

  claim if is_bought { is_tick(box, result) } else { is_untick(box, result) }
  claim keeps_other_purchases(box, result, box.gifts[at])
  claim if is_bought {
    is_permutation(box.bought() + [Gift { ..box.gifts[at], is_bought }], result.bought())
  }

  var changed = copy box
  changed.gifts[at].is_bought = is_bought
  proof fairness.words_keep_it_affordable(box.settings.limits, box.gifts, changed.gifts)
  changed
}

// A wish that isn't in the box: the gift that it would be, and the thing that it's for.
pub data LeftOut { gift: Gift, thing: Thing }

// The limits don't stop this, since the money is already spent, but the box's space does.
// allow(mass-assignment): What she saw is only compared.
export mutation buy_anyway(user: User, edit db: State, box_number: Int, seen: Seen<LeftOut>) {
  spec chosen = seen.value.gift
  claim if succeeds {
    (old db).families.has(user.id) and (old db).boxes.row(user.id)?.number == box_number
  }

  // She buys just the wish that she saw, once, and only while it's still as she saw it.
  claim if succeeds {
    (old db).boxes.row(user.id) is some(earlier)
      and db.boxes.row(user.id) is some(now)
      and if earlier.has_bought(chosen.child_id, chosen.thing_id) {
        identical(db, old db)
      } else {
        is_as_seen(old db, user.id, seen.value)
          and is_permutation(earlier.bought() + [Gift { ..chosen, is_bought: true }], now.bought())
      }
  }

  // If the wish has gone into the box meanwhile, nothing moves.
  claim if succeeds {
    (old db).boxes.row(user.id) is some(earlier)
      and db.boxes.row(user.id) is some(now)
      and if fairness.has_wish(earlier.gifts, chosen.child_id, chosen.thing_id) {
        now.gifts.map(gift => gift.unticked()) == earlier.gifts.map(gift => gift.unticked())
      }
  }

  mama = access.as_mama(db, user)
  box = db.box_still_open(mama, box_number)
  Gift { child_id, thing_id, .. } = seen.value.gift
  if box.has_bought(child_id, thing_id) { return }

  gift = boxes.wanted_gift(db, mama, box, child_id, thing_id)
    else fail calls.invalid("That's no longer wished for, or you've switched it off.")
  seen.check_unchanged(LeftOut { gift, thing: db.thing(mama.id, thing_id) })
  if box.gifts.any(it => it.answers(child_id, thing_id)) {
    set_bought(user, edit db, box_number, Seen.of(gift), true)
    prove db.boxes.row(mama.id) is some(now)
      and is_tick(box, now)
      and now.without_words() == box.without_words()
      and total_size(now.gifts) == total_size(box.gifts)
    return
  }

  free = box.settings.room_for_wishes() - total_size(box.bought())
  if gift.size > free {
    fail calls.invalid(
      "That takes {gift.size} L, and what you've already bought leaves {free} L. Make the box bigger, or keep less room for surprises."
    )
  }

  db.save_bought_anyway(mama.id, with_purchase(box, gift))
  boxes.refill(edit db, mama.id)
  prove db.boxes.row(mama.id) is some(now)
    and total_size(now.gifts) <= now.settings.room_for_wishes()
  proof any_order_adds_one(
    old db,
    mama.id,
    box,
    Gift { ..gift, is_bought: true },
    db.boxes.row(mama.id)?.bought() else [],
  )
}

// It's added last, so that if it goes in first with other purchases, it follows them.
fn with_purchase(box: OpenBox, gift: Gift) -> OpenBox {
  proved require not fairness.has_wish(box.gifts, gift.child_id, gift.thing_id)
  claim result.number == box.number and result.settings == box.settings
  claim result.first_child == box.first_child
  claim result.bought() == box.bought() + [Gift { ..gift, is_bought: true }]
  claim if fairness.has_no_doubles(box.gifts) { fairness.has_no_doubles(result.gifts) }

  OpenBox { ..box, gifts: box.gifts + [Gift { ..gift, is_bought: true }] }
}

// Her child still wishes for it with that note, and it's still that very thing, which she can get.
spec fn is_as_seen(db: State, mama_id: Str, seen: LeftOut) -> Bool {
  LeftOut { gift, thing } = seen
  child = db.children.row(gift.child_id) else return false
  child.mama_id == mama_id
    and (any wish in child.wishes { wish.thing_id == gift.thing_id and wish.note == gift.note })
    and db.things.row((mama_id, gift.thing_id)) == thing
    and thing.is_available
    and (gift.name, gift.size, gift.price) == (thing.name, thing.size, thing.price)
}

// This is never refused for going past a limit, since the money is already spent.
export mutation correct_price(
  user: User,
  edit db: State,
  box_number: Int,
  child_id: Text,
  thing_id: Text,
  change: Edit<Amount?>,
) -> Amount? {
  // The rules let any one purchase's price change. It has to be the one that she chose, in the box
  // that she was looking at.
  claim if succeeds {
    (old db).boxes.row(user.id) is some(earlier)
      and db.boxes.row(user.id) is some(now)
      and earlier.number == box_number
      and earlier.purchase(child_id, thing_id) is some(purchase)
      and now.bought().has(Gift { ..purchase, price: result })
      and keeps_other_purchases(earlier, now, purchase)
  }

  mama = access.as_mama(db, user)
  box = db.box_still_open(mama, box_number)
  at = box.gifts.find_where(gift => gift.is_bought and gift.answers(child_id, thing_id))
    else fail calls.invalid("That's no longer ticked as bought.")
  paid = change.over(box.gifts[at].price)
  if paid == box.gifts[at].price { return paid }

  corrected = with_price(box, at, paid)
  spec changed = corrected
  db.save_correction(mama.id, corrected)
  boxes.refill(edit db, mama.id)
  prove db.boxes.row(mama.id) is some(now) and is_permutation(changed.bought(), now.bought())
  proof any_order_corrects_one(
    box.bought(),
    changed.bought(),
    db.boxes.row(mama.id)?.bought() else [],
  )
  paid
}

fn with_price(box: OpenBox, at: Size, price: Amount?) -> OpenBox {
  proved require at < box.gifts.size and box.gifts[at].is_bought and box.gifts[at].price != price
  claim result.number == box.number and result.settings == box.settings
  claim result.first_child == box.first_child
  claim if fairness.has_no_doubles(box.gifts) { fairness.has_no_doubles(result.gifts) }
  claim result.bought().has(Gift { ..box.gifts[at], price })
  claim corrects_one(box.bought(), result.bought())
  claim keeps_other_purchases(box, result, box.gifts[at])

  var changed = copy box
  changed.gifts[at].price = price
  prove is_permutation(box.bought() + [changed.gifts[at]], changed.bought() + [box.gifts[at]])
  changed
}

spec fn keeps_other_purchases(was: OpenBox, now: OpenBox, chosen: Gift) -> Bool {
  every gift: Gift {
    gift.answers(chosen.child_id, chosen.thing_id)
      or now.bought().has(gift) == was.bought().has(gift)
  }
}

proof fn any_order_corrects_one(was: [Gift], now: [Gift], reordered: [Gift]) {
  require corrects_one(was, now), is_permutation(now, reordered)
  claim corrects_one(was, reordered)
}

proof fn any_order_adds_one(db: State, mama_id: Str, was: OpenBox, added: Gift, now: [Gift]) {
  require not fairness.has_wish(was.gifts, added.child_id, added.thing_id)
  require is_on_offer(db, mama_id, added), is_permutation(was.bought() + [added], now)
  claim adds_one(db, mama_id, was, now)
}
