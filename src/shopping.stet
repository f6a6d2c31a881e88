// Mama ticks off what she has bought, even if it was left out, and corrects what she paid.
// shopping_claims.stet defines the terms that the claims here use.
part shopping_claims, proofs/shopping

import calls { Edit, Seen }
import server/backend { User }
import ../share/gifts { Gift, Thing, total_size }
import ../share/money { Amount }
import ./access
import ./boxes
import ./fairness
import ./rows { OpenBox }
import ./state { State, adds_one, corrects_one, is_on_offer, is_tick, is_untick }

// A tick moves nothing else in the box. It's refused if the gift isn't as Mama saw it, since a
// child may have changed the shoe size while she was in the shop.
export mutation set_bought(
  user: User,
  edit db: State,
  box_number: Int,
  seen: Seen<Gift>,
  is_bought: Bool,
) {
  spec was = box_of(old db, user.id)
  spec chosen = seen.value
  claim if succeeds { stays_open(old db, db, user.id, box_number) }
  claim if succeeds { keeps_other_purchases(was, box_of(db, user.id), chosen) }
  claim if succeeds { buys_nothing_but(was, box_of(db, user.id), chosen) }
  claim if succeeds and is_bought { moves_nothing(was, box_of(db, user.id)) }
  claim if succeeds and is_bought and not was.has_bought(chosen.child_id, chosen.thing_id) {
    adds_purchase(was, box_of(db, user.id), chosen)
  }

  mama = access.as_mama(db, user)
  box = db.box_still_open(mama, box_number)
  Gift { child_id, thing_id, .. } = seen.value
  at = box.gifts.find_where(gift => gift.answers(child_id, thing_id)) else {
    if is_bought and boxes.wanted_gift(db, mama, box, child_id, thing_id) is not none {
      fail calls.invalid(
        "That's no longer in the box. If you've bought it, find it under “Left out”."
      )
    }

    fail calls.invalid("The wishes have changed, and that's no longer in the box.")
  }

  if box.gifts[at].is_bought == is_bought { return }

  seen.check_unchanged(Gift { ..box.gifts[at], is_bought: seen.value.is_bought })
  ticked = with_tick(box, at, is_bought)
  spec saved = ticked.bought()
  db.save_tick(mama.id, ticked)
  if not is_bought { boxes.refill(edit db, mama.id) }

  // Sharing out only reorders the purchases, so `State.rules` still sees a tick or an untick.
  spec now = box_of(db, mama.id)
  prove is_permutation(saved, now.bought())
  prove if is_bought { is_tick(box, now) } else { is_untick(box, now) }
}

// A wish that isn't in the box: the gift that it would be, and the thing that it's for.
pub data LeftOut { gift: Gift, thing: Thing }

// The limits don't stop this, since the money is already spent, but the box's space does.
// allow(mass-assignment): What she saw is only compared.
export mutation buy_anyway(user: User, edit db: State, box_number: Int, seen: Seen<LeftOut>) {
  spec was = box_of(old db, user.id)
  spec chosen = seen.value.gift
  spec is_repeat = was.has_bought(chosen.child_id, chosen.thing_id)
  claim if succeeds {
    (old db).families.has(user.id) and stays_open(old db, db, user.id, box_number)
  }

  claim if succeeds and is_repeat { identical(db, old db) }
  claim if succeeds and not is_repeat {
    is_as_seen(old db, user.id, seen.value) and adds_purchase(was, box_of(db, user.id), chosen)
  }

  claim if succeeds and fairness.has_wish(was.gifts, chosen.child_id, chosen.thing_id) {
    moves_nothing(was, box_of(db, user.id))
  }

  mama = access.as_mama(db, user)
  box = db.box_still_open(mama, box_number)
  Gift { child_id, thing_id, .. } = seen.value.gift
  if box.has_bought(child_id, thing_id) { return }

  gift = boxes.wanted_gift(db, mama, box, child_id, thing_id)
    else fail calls.invalid("That's no longer wished for, or you've switched it off.")
  seen.check_unchanged(LeftOut { gift, thing: db.thing(mama.id, thing_id) })
  if box.gifts.any(it => it.answers(child_id, thing_id)) {
    set_bought(user, edit db, box_number, Seen.of(gift), true)

    // It has gone into the box meanwhile, so `State.rules` sees an ordinary tick.
    spec now = box_of(db, mama.id)
    prove is_tick(box, now) and now.without_words() == box.without_words()
    prove total_size(now.gifts) == total_size(box.gifts)
    return
  }

  free = box.settings.room_for_wishes() - total_size(box.bought())
  if gift.size > free {
    fail calls.invalid(
      "That takes {gift.size} L, and what you've already bought leaves {free} L. Make the box bigger, or keep less room for surprises."
    )
  }

  added = with_purchase(box, gift)
  spec purchase = Gift { ..gift, is_bought: true }
  proof any_order_adds_one(db, mama.id, box, purchase, added.bought())  // which the save requires
  db.save_bought_anyway(mama.id, added)
  boxes.refill(edit db, mama.id)

  // After sharing out, `State.rules` sees a box that fits its space, with one more purchase.
  spec now = box_of(db, mama.id)
  prove total_size(now.gifts) <= now.settings.room_for_wishes()
  proof any_order_adds_one(old db, mama.id, box, purchase, now.bought())
}

// This is never refused for going past a limit, since the money is already spent.
export mutation correct_price(
  user: User,
  edit db: State,
  box_number: Int,
  child_id: Text,
  thing_id: Text,
  change: Edit<Amount?>,
) -> Amount? {
  spec was = box_of(old db, user.id)
  claim if succeeds { stays_open(old db, db, user.id, box_number) }
  claim if succeeds {
    was.purchase(child_id, thing_id) is some(chosen)
      and reprices_only(was, box_of(db, user.id), chosen, result)
  }

  mama = access.as_mama(db, user)
  box = db.box_still_open(mama, box_number)
  at = box.gifts.find_where(gift => gift.is_bought and gift.answers(child_id, thing_id))
    else fail calls.invalid("That's no longer ticked as bought.")
  paid = change.over(box.gifts[at].price)
  if paid == box.gifts[at].price { return paid }

  corrected = with_price(box, at, paid)
  spec saved = corrected.bought()
  db.save_correction(mama.id, corrected)
  boxes.refill(edit db, mama.id)

  // Sharing out only reorders the purchases, so `State.rules` still sees a correction.
  spec now = box_of(db, mama.id)
  prove is_permutation(saved, now.bought())
  proof any_order_corrects_one(box.bought(), saved, now.bought())
  paid
}

// ## The box after each change, before it's shared out again
// These claim what the proofs of `State.rules` need to know of them.

fn with_tick(box: OpenBox, at: Size, is_bought: Bool) -> OpenBox {
  proved require at < box.gifts.size and box.gifts[at].is_bought != is_bought
  claim result.number == box.number and result.settings == box.settings
  claim result.without_words() == box.without_words()
  claim total_size(result.gifts) == total_size(box.gifts)
  claim if is_bought { fairness.differ_in_words_or_ticks(box.gifts, result.gifts) }
  claim if is_bought and fairness.is_affordable(box.settings.limits, box.gifts) {
    fairness.is_affordable(box.settings.limits, result.gifts)
  }

  claim if fairness.has_no_doubles(box.gifts) { fairness.has_no_doubles(result.gifts) }
  claim every gift in result.gifts {
    box.gifts.has(gift) or gift == Gift { ..box.gifts[at], is_bought }
  }

  claim if is_bought { is_tick(box, result) } else { is_untick(box, result) }
  claim keeps_other_purchases(box, result, box.gifts[at])
  claim if is_bought { adds_purchase(box, result, box.gifts[at]) }

  var changed = copy box
  changed.gifts[at].is_bought = is_bought

  // A tick changes no price, so it can't make the box overspend.
  proof fairness.words_keep_it_affordable(box.settings.limits, box.gifts, changed.gifts)
  changed
}

// It's added last, so that if it goes in first with other purchases, it follows them.
fn with_purchase(box: OpenBox, gift: Gift) -> OpenBox {
  proved require not fairness.has_wish(box.gifts, gift.child_id, gift.thing_id)
  claim result.number == box.number and result.settings == box.settings
  claim result.first_child == box.first_child
  claim result.bought() == box.bought() + [Gift { ..gift, is_bought: true }]
  claim if fairness.has_no_doubles(box.gifts) { fairness.has_no_doubles(result.gifts) }

  OpenBox { ..box, gifts: box.gifts + [Gift { ..gift, is_bought: true }] }
}

fn with_price(box: OpenBox, at: Size, price: Amount?) -> OpenBox {
  proved require at < box.gifts.size and box.gifts[at].is_bought and box.gifts[at].price != price
  claim result.number == box.number and result.settings == box.settings
  claim result.first_child == box.first_child
  claim if fairness.has_no_doubles(box.gifts) { fairness.has_no_doubles(result.gifts) }
  claim result.bought().has(Gift { ..box.gifts[at], price })
  claim corrects_one(box.bought(), result.bought())
  claim keeps_other_purchases(box, result, box.gifts[at])

  var changed = copy box
  changed.gifts[at].price = price

  // This names the wrong and the right purchase that `corrects_one` asks for.
  prove is_permutation(box.bought() + [changed.gifts[at]], changed.bought() + [box.gifts[at]])
  changed
}
