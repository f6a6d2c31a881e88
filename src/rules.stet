// The tests behind `State.rules`. Each is given the data before and after a change, and the id of
// whoever made it.
part of state

fn only_mama_changes_hers(before: State, after: State, user_id: Str) -> Bool {
  after.families.all_changes(before.families, (id, _, _) => id == user_id)
    and after.things.all_changes(before.things, (key, _, _) => key.0 == user_id)
    and after.surprises.all_changes(before.surprises, (key, _, _) => key.0 == user_id)
    and after.sent_boxes.all_changes(before.sent_boxes, (key, _, _) => key.0 == user_id)
}

fn asks_for_self(before: State, after: State, user_id: Str) -> Bool {
  after.requests.all_changes(before.requests, (id, was, now) => {
    id == user_id or (now is none and was?.mama_id == user_id)
  })
}

fn joins_by_consent(before: State, after: State, user_id: Str) -> Bool {
  after.children.all_changes(before.children, (id, was, now) => match (was, now) {
    (none, some(child)) =>
      child.mama_id == user_id and (child.is_little or before.requests.get(id)?.mama_id == user_id)
    (some(child), none) => child.mama_id == user_id
    else => was?.mama_id == now?.mama_id and was?.is_little == now?.is_little
  })
}

// Closing a box takes what was sent off the lists, and has to leave the rest as it was.
fn edits_only_own_list(before: State, after: State, user_id: Str) -> Bool {
  after.children.all_changes(before.children, (id, was, now) => {
    child = now else return true
    old_wishes = was?.wishes else []
    if closed_box(before, after, child.mama_id) is some(box) {
      return child.wishes == box.unmet(id, old_wishes)
    }

    child.wishes == old_wishes or user_id == if child.is_little { child.mama_id } else { id }
  })
}

// A child's wishes change what's chosen, and nothing else about the box.
fn only_mama_sets_up(before: State, after: State, user_id: Str) -> Bool {
  after.boxes.all_changes(before.boxes, (mama_id, was, now) => {
    is_same_box = was?.number == now?.number
      and was?.settings == now?.settings
      and was?.first_child == now?.first_child
    mama_id == user_id or (is_same_box and after.children.get(user_id)?.mama_id == mama_id)
  })
}

// The purchases stay just as they are, unless Mama ticks, unticks or corrects one of them, or buys
// one left-out wish, and changes nothing else. A box starts with none, and when she closes it,
// exactly those are sent.
fn bought_stays_in(before: State, after: State, user_id: Str) -> Bool {
  only_boxes_change = changes_only_boxes(before, after)
  after.boxes.all_changes(before.boxes, (mama_id, old_box, new_box) => match (old_box, new_box) {
    (some(was), some(now)) if was.number == now.number => are_same_gifts(was.bought(), now.bought())
      or (mama_id == user_id
        and only_boxes_change
        and (is_tick(was, now) or is_reason_to_share_out(before, mama_id, was, now)))
    (some(was), some(now)) =>
      after.sent_boxes.get((mama_id, was.number))?.gifts == was.bought() and now.bought().is_empty()
    (some(box), none) | (none, some(box)) => box.bought().is_empty()
    (none, none) => true
  })
}

// Only a change to the rankings, to the things' sizes, their prices or whether Mama can get them,
// to the room or to a limit may move a wish into or out of a box. So may an untick, a correction,
// buying a left-out wish or a child's removal, but words and ticks never do.
fn words_move_nothing(before: State, after: State) -> Bool {
  same_rankings = after.children.all_changes(before.children, (_, was, now) => {
    now?.wishes.map(wish => wish.thing_id) == (was?.wishes else []).map(wish => wish.thing_id)
  })

  same_things = after.things.all_changes(before.things, (_, old_thing, new_thing) => {
    (some(was), some(now)) = (old_thing, new_thing) else return true
    was.size == now.size and was.is_available == now.is_available and was.price == now.price
  })

  if not same_rankings or not same_things { return true }
  only_boxes_change = changes_only_boxes(before, after)
  after.boxes.all_changes(before.boxes, (mama_id, old_box, new_box) => {
    (some(was), some(now)) = (old_box, new_box) else return true
    was.number != now.number
      or was.settings.space != now.settings.space
      or was.settings.surprise_room != now.settings.surprise_room
      or was.settings.limits != now.settings.limits
      or (only_boxes_change and is_reason_to_share_out(before, mama_id, was, now))
      or was.without_words() == now.without_words()
  })
}

// The changes to a purchase after which the box is shared out again, so that the rest of it may
// differ. The only other one is a tick, which moves nothing.
fn is_reason_to_share_out(db: State, mama_id: Str, was: OpenBox, now: OpenBox) -> Bool {
  is_untick(was, now) or is_correction(was, now) or is_bought_anyway(db, mama_id, was, now)
}

// One more gift is marked as bought, and the box is otherwise the same.
pub fn is_tick(was: OpenBox, now: OpenBox) -> Bool {
  was.settings == now.settings
    and has_one_purchase_fewer(was, now)
    and was.gifts.map(gift => gift.unticked()) == now.gifts.map(gift => gift.unticked())
}

// One purchase is gone, and the others and the settings are the same.
pub fn is_untick(was: OpenBox, now: OpenBox) -> Bool {
  was.settings == now.settings and has_one_purchase_fewer(now, was)
}

// `box` has all the purchases of `than` but one, and no others.
fn has_one_purchase_fewer(box: OpenBox, than: OpenBox) -> Bool {
  box.bought().size == than.bought().size - 1
    and box.bought().all(gift => copies(box.gifts, gift) <= copies(than.gifts, gift))
}

// One purchase has a new price, and the purchases and the settings are otherwise the same.
fn is_correction(was: OpenBox, now: OpenBox) -> Bool {
  claim result == (was.settings == now.settings and corrects_one(was.bought(), now.bought()))

  (before, after) = (was.bought(), now.bought())
  was.settings == now.settings and before.any(wrong => after.any(right => {
    differ_only_in_price(wrong, right) and are_same_gifts(before[..] + [right], after[..] + [wrong])
  }))
}

// `after` is `before` in any order, with `right` in place of `wrong`.
pub spec fn corrects_one(before: [Gift], after: [Gift]) -> Bool {
  opaque

  any wrong in before {
    any right in after {
      differ_only_in_price(wrong, right) and is_permutation(before + [right], after + [wrong])
    }
  }
}

fn differ_only_in_price(one: Gift, other: Gift) -> Bool {
  one.answers(other.child_id, other.thing_id)
    and one != other
    and one.unpriced() == other.unpriced()
}

// There's one more purchase, of a wish that was left out, and the others and the settings are the
// same.
fn is_bought_anyway(db: State, mama_id: Str, was: OpenBox, now: OpenBox) -> Bool {
  claim result == (was.settings == now.settings and adds_one(db, mama_id, was, now.bought()))

  was.settings == now.settings and now.bought().any(added => {
    not was.gifts.any(gift => gift.answers(added.child_id, added.thing_id))
      and is_on_offer(db, mama_id, added)
      and are_same_gifts(was.bought() + [added], now.bought())
  })
}

// `purchases` is those of `was` in any order, and one wish that it left out.
pub spec fn adds_one(db: State, mama_id: Str, was: OpenBox, purchases: [Gift]) -> Bool {
  opaque

  any added in purchases {
    not fairness.has_wish(was.gifts, added.child_id, added.thing_id)
      and is_on_offer(db, mama_id, added)
      and is_permutation(was.bought() + [added], purchases)
  }
}

// It's on the list of one of her children, she can get it, and it has the thing's size and price.
pub fn is_on_offer(db: State, mama_id: Str, gift: Gift) -> Bool {
  child = db.children.get(gift.child_id) else return false
  thing = db.things.get((mama_id, gift.thing_id)) else return false
  child.mama_id == mama_id
    and child.rank_of(gift.thing_id) is not none
    and thing.is_available
    and thing.size == gift.size
    and thing.price == gift.price
}

fn changes_only_boxes(before: State, after: State) -> Bool {
  State { names, requests, children, families, things, sent_boxes, surprises, boxes: _ } = after
  names.all_changes(before.names, (_, _, _) => false)
    and requests.all_changes(before.requests, (_, _, _) => false)
    and children.all_changes(before.children, (_, _, _) => false)
    and families.all_changes(before.families, (_, _, _) => false)
    and things.all_changes(before.things, (_, _, _) => false)
    and sent_boxes.all_changes(before.sent_boxes, (_, _, _) => false)
    and surprises.all_changes(before.surprises, (_, _, _) => false)
}

// A family's boxes count up from 1, so a closed one is never opened again. Closing is the only way
// to send one. It goes with the size, room for surprises and limits that it had, and the next has
// the same.
fn boxes_follow_in_order(before: State, after: State) -> Bool {
  in_order = after.boxes.all_changes(
    before.boxes,
    (_, old_box, new_box) => match (old_box, new_box) {
      (some(was), some(now)) => now.number == was.number
        or (now.number - 1 == was.number
          and now.settings == BoxSettings { ..was.settings, closes_on: none })
      (some(box), none) | (none, some(box)) => box.number == 1
      (none, none) => true
    },
  )

  in_order and after.sent_boxes.all_changes(before.sent_boxes, ((mama_id, number), _, sent) => {
    closed = closed_box(before, after, mama_id) else return false
    closed.number == number and sent?.settings == closed.settings
  })
}

// The family's box as it was, if this change closes it.
fn closed_box(before: State, after: State, mama_id: Str) -> OpenBox? {
  (was, now) = (try before.boxes.get(mama_id), try after.boxes.get(mama_id))
  if was.number == now.number { none } else { was }
}
