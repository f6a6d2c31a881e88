// Lemmas that sharing out makes a box fair, and that other changes leave it so.
part of fairness

// ## Sharing out

// Whether a wish takes part in the turns.
pub spec fn takes_part(orders: Orders, bought: [Gift], child_id: Str, thing_id: Str) -> Bool {
  orders.rank(child_id, thing_id) is not none
    and (has_wish(bought, child_id, thing_id) or orders.size(thing_id) is not none)
}

// Each of these is a purchase, or else a wish that hasn't been bought.
pub spec fn are_wanted(orders: Orders, bought: [Gift], wanted: [Gift]) -> Bool {
  every gift in wanted {
    bought.has(gift)
      or (is_wished_for(orders, gift) and not has_wish(bought, gift.child_id, gift.thing_id))
  }
}

pub spec fn misses_none(orders: Orders, bought: [Gift], wanted: [Gift]) -> Bool {
  every child_id: Text, thing_id: Text {
    if takes_part(orders, bought, child_id, thing_id) { has_wish(wanted, child_id, thing_id) }
  }
}

// No wish comes twice, and each child's are in the order of their list.
pub spec fn are_ranked(orders: Orders, wanted: [Gift]) -> Bool {
  every later in 0..wanted.size {
    every at in 0..later {
      if wanted[at].child_id == wanted[later].child_id {
        is_higher(orders, wanted[at].child_id, wanted[at].thing_id, wanted[later].thing_id)
      }
    }
  }
}

proof fn offers_are_ranked(
  orders: Orders,
  child_id: Text,
  child: Child,
  box: OpenBox,
  count: Size,
) {
  require orders.children.row(child_id) == child, child.mama_id == orders.mama_id
  require has_no_repeats(child.wishes), count <= child.wishes.size

  spec found = offers(child_id, child, child.wishes[..count], orders.things, box)
  claim every gift in found {
    gift.child_id == child_id
      and orders.rank(child_id, gift.thing_id) is some(rank)
      and rank < count
  }

  claim are_ranked(orders, found)
  claim are_wanted(orders, purchases(box), found)
  claim every wish in child.wishes[..count] {
    if takes_part(orders, purchases(box), child_id, wish.thing_id) {
      has_wish(found, child_id, wish.thing_id)
    }
  }

  if count > 0 {
    offers_are_ranked(orders, child_id, child, box, count - 1)
    wish = child.wishes[count - 1]
    prove child.wishes[..count] == child.wishes[..count - 1] + [wish]
    prove child.wishes[..count].count(it => it.thing_id == wish.thing_id) <= 1
    prove every higher in child.wishes[..count - 1] { higher.thing_id != wish.thing_id }
    prove orders.rank(child_id, wish.thing_id) == count - 1
  }
}

pub spec fn purchases(box: OpenBox) -> [Gift] { box.gifts.filter(gift => gift.is_bought) }

proof fn lineup_follows_the_lists(orders: Orders, children: [(Text, Child)], box: OpenBox) {
  require every (id, child) in children {
    orders.children.row(id) == child
      and child.mama_id == orders.mama_id
      and has_no_repeats(child.wishes)
  }

  require children.all_distinct(((id, _)) => id)

  spec found = lineup(children, orders.things, box)
  claim every gift in found {
    any (id, _) in children { id == gift.child_id }
  }

  claim are_ranked(orders, found)
  claim are_wanted(orders, purchases(box), found)
  claim every (id, _) in children {
    every thing_id: Text {
      if takes_part(orders, purchases(box), id, thing_id) { has_wish(found, id, thing_id) }
    }
  }

  if children.last() is some((id, child)) {
    others = children[..children.size - 1]
    lineup_follows_the_lists(orders, others, box)
    offers_are_ranked(orders, id, child, box, child.wishes.size)
    prove lineup(children, orders.things, box)
      == lineup(others, orders.things, box) + offers(id, child, child.wishes, orders.things, box)
  }
}

pub spec fn follows_the_lists(orders: Orders, bought: [Gift], wanted: [Gift]) -> Bool {
  opaque

  are_wanted(orders, bought, wanted)
    and misses_none(orders, bought, wanted)
    and are_ranked(orders, wanted)
}

pub proof fn whole_lineup_follows_the_lists(
  db: State,
  mama_id: Str,
  children: [(Text, Child)],
  box: OpenBox,
) {
  require every (id, child) in children {
    db.children.row(id) == child and child.mama_id == mama_id
  }

  require every id: Text {
    if db.children.row(id) is some(child) and child.mama_id == mama_id { children.has((id, child)) }
  }

  require children.all_distinct(((id, _)) => id)
  claim if no_list_has_repeats(db) {
    follows_the_lists(orders_of(db, mama_id), purchases(box), lineup(children, db.things, box))
  }

  if no_list_has_repeats(db) {
    lineup_follows_the_lists(orders_of(db, mama_id), children, box)
  }
}

// What `packing.fill` claims.
pub spec fn is_filled(
  room: Int,
  limits: Limits,
  bought: [Gift],
  wanted: [Gift],
  chosen: [Gift],
) -> Bool {
  opaque

  total_size(chosen) <= room
    and (every gift in bought { gift.is_bought and chosen.has(gift) })
    and (every gift in chosen {
      chosen.count_of(gift) == 1 and (bought.has(gift) or wanted.has(gift))
    })
    and (every wish in wanted { not can_add(room, limits, chosen, wish) })
    and (every turn in 0..chosen.size {
      bought.has(chosen[turn]) or are_affordable_from(limits, chosen, turn)
    })
    and every turn in 0..chosen.size {
      bought.has(chosen[turn]) or is_fair_choice(room, limits, chosen[..turn], wanted, chosen[turn])
    }
}

pub proof fn filling_is_fair(
  orders: Orders,
  room: Int,
  limits: Limits,
  bought: [Gift],
  wanted: [Gift],
  chosen: [Gift],
) {
  require is_filled(room, limits, bought, wanted, chosen)
  claim if has_no_doubles(bought) and follows_the_lists(orders, bought, wanted) {
    is_fair(orders, room, limits, chosen)
  }

  if not has_no_doubles(bought) or not follows_the_lists(orders, bought, wanted) { return }
  prove has_no_doubles(wanted)
  prove agree(chosen, wanted)
  prove agree(chosen, chosen)
  once_each_has_no_doubles(chosen)
  prove every child_id: Text, thing_id: Text {
    not could_go_in(orders, room, limits, chosen, chosen.size, child_id, thing_id)
  }

  prove every turn in 0..chosen.size {
    if not chosen[turn].is_bought { had_its_turn(orders, room, limits, chosen, turn) }
  } by {
    fair_choice_had_its_turn(orders, room, limits, bought, wanted, chosen, turn)
  }
}

// A wish that's in both is the same gift in both.
spec fn agree(these: [Gift], those: [Gift]) -> Bool {
  every gift in these {
    every other in those {
      if other.answers(gift.child_id, gift.thing_id) { other == gift }
    }
  }
}

proof fn once_each_has_no_doubles(chosen: [Gift]) {
  require agree(chosen, chosen), every gift in chosen { chosen.count_of(gift) == 1 }
  claim has_no_doubles(chosen)

  prove every later in 0..chosen.size { not chosen[..later].has(chosen[later]) } by {
    prove chosen == chosen[..later] + chosen[later..]
    prove chosen[later..].count_of(chosen[later]) >= 1
  }
}

proof fn fair_choice_had_its_turn(
  orders: Orders,
  room: Int,
  limits: Limits,
  bought: [Gift],
  wanted: [Gift],
  chosen: [Gift],
  turn: Size,
) {
  require turn < chosen.size, total_size(chosen) <= room, agree(chosen, wanted)
  require every gift in bought { chosen.has(gift) }
  require are_wanted(orders, bought, wanted), are_wanted(orders, bought, chosen)
  require misses_none(orders, bought, wanted), are_ranked(orders, wanted)
  require is_fair_choice(room, limits, chosen[..turn], wanted, chosen[turn])
  require are_affordable_from(limits, chosen, turn)
  claim had_its_turn(orders, room, limits, chosen, turn)

  prove every later in turn..chosen.size {
    total_size(chosen[..turn]) + chosen[later].size <= room
  } by {
    prove total_size(chosen) == total_size(chosen[..turn]) + total_size(chosen[turn..])
    prove chosen[turn..].has(chosen[later])
  }

  prove every later in turn..chosen.size {
    can_afford(limits, chosen[..turn], chosen[later].child_id, chosen[later].price)
  } by {
    prove chosen[..later] == chosen[..turn] + chosen[turn..later]
    prove cents_in(chosen[..turn]) <= cents_in(chosen[..later])
    prove cents_for(chosen[..turn], chosen[later].child_id)
      <= cents_for(chosen[..later], chosen[later].child_id)
  }

  prove every child_id: Text, thing_id: Text {
    if could_go_in(orders, room, limits, chosen, turn, child_id, thing_id) {
      any wish in wanted {
        wish.answers(child_id, thing_id) and can_add(room, limits, chosen[..turn], wish)
      }
    }
  } by {
    prove takes_part(orders, bought, child_id, thing_id)
    prove has_wish(wanted, child_id, thing_id)
    prove every wish in wanted {
      if wish.answers(child_id, thing_id) { can_add(room, limits, chosen[..turn], wish) }
    }
  }
}

// ## Other changes

pub spec fn ask_the_same(was: Orders, now: Orders) -> Bool {
  every child_id: Text, thing_id: Text {
    now.rank(child_id, thing_id) == was.rank(child_id, thing_id)
      and (was.rank(child_id, thing_id) is none
        or (now.size(thing_id) == was.size(thing_id)
          and now.price(thing_id) == was.price(thing_id)))
  }
}

pub spec fn differ_in_words_or_ticks(was: [Gift], now: [Gift]) -> Bool {
  was.size == now.size and every at in 0..was.size {
    now[at].answers(was[at].child_id, was[at].thing_id)
      and now[at].size == was[at].size
      and now[at].price == was[at].price
      and (now[at].is_bought or not was[at].is_bought)
  }
}

proof fn same_orders_keep_it_fair(
  was: Orders,
  now: Orders,
  room: Int,
  limits: Limits,
  chosen: [Gift],
) {
  require ask_the_same(was, now), is_fair(was, room, limits, chosen)
  claim is_fair(now, room, limits, chosen)
}

proof fn words_keep_it_fair(orders: Orders, room: Int, limits: Limits, was: [Gift], now: [Gift]) {
  require differ_in_words_or_ticks(was, now), is_fair(orders, room, limits, was)
  claim is_fair(orders, room, limits, now)

  prove every turn in 0..=was.size { total_size(now[..turn]) == total_size(was[..turn]) }
  prove every turn in 0..=was.size {
    every child_id: Text {
      share_of(now[..turn], child_id) == share_of(was[..turn], child_id)
    }
  }

  prove every turn in 0..=was.size { cents_in(now[..turn]) == cents_in(was[..turn]) }
  prove every turn in 0..=was.size {
    every child_id: Text {
      cents_for(now[..turn], child_id) == cents_for(was[..turn], child_id)
    }
  }

  prove every turn in 0..=was.size {
    every child_id: Text, thing_id: Text {
      could_go_in(orders, room, limits, now, turn, child_id, thing_id)
        == could_go_in(orders, room, limits, was, turn, child_id, thing_id)
    }
  }
}

pub proof fn words_keep_it_affordable(limits: Limits, was: [Gift], now: [Gift]) {
  claim if differ_in_words_or_ticks(was, now) and is_affordable(limits, was) {
    is_affordable(limits, now)
  }

  if not differ_in_words_or_ticks(was, now) { return }
  prove cents_in(now) == cents_in(was)
  prove every child_id: Text { cents_for(now, child_id) == cents_for(was, child_id) }
}

// Whether a change leaves alone all that the fairness of this family's box depends on.
pub spec fn holds_still(before: State, after: State, mama_id: Str) -> Bool {
  (some(was), some(now)) = (before.boxes.row(mama_id), after.boxes.row(mama_id)) else return false
  ask_the_same(orders_of(before, mama_id), orders_of(after, mama_id))
    and now.settings.space == was.settings.space
    and now.settings.surprise_room == was.settings.surprise_room
    and now.settings.limits == was.settings.limits
    and differ_in_words_or_ticks(was.gifts, now.gifts)
}

pub proof fn still_boxes_stay_fair(before: State, after: State) {
  claim every mama_id: Text {
    if has_fair_box(before, mama_id) and holds_still(before, after, mama_id) {
      has_fair_box(after, mama_id)
    }
  } by {
    if (before.boxes.row(mama_id), after.boxes.row(mama_id)) is (some(was), some(now)) {
      room = was.settings.space - was.settings.surprise_room
      same_orders_keep_it_fair(
        orders_of(before, mama_id),
        orders_of(after, mama_id),
        room,
        was.settings.limits,
        was.gifts,
      )
      words_keep_it_fair(orders_of(after, mama_id), room, was.settings.limits, was.gifts, now.gifts)
    }
  }
}
