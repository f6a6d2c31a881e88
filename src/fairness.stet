// What it means for a saved box to be shared fairly among a family's saved lists. This is only for
// the prover, and uses none of the code that gathers the wishes or takes the turns.
part proofs/fairness

import ../share/gifts { Gift, cents, cents_for, cents_in, share_of, total_size }
import ../share/money { Amount, Limits }
import ./invariants { no_list_has_repeats }
import ./packing { are_affordable_from, can_add, can_afford, is_fair_choice, keeps_limits }
import ./rows { Child, OpenBox, Wish, has_no_repeats }
import ./state { Children, State, Things }

// What one family asks for.
pub spec data Orders { mama_id: Text, children: Children, things: Things }

pub spec fn orders_of(db: State, mama_id: Str) -> Orders {
  Orders { mama_id, children: db.children, things: db.things }
}

// Where a thing is on the list of one of this family's children, if it's there at all.
pub spec fn Orders.rank(self, child_id: Str, thing_id: Str) -> Size? {
  child = try @children.row(child_id)
  if child.mama_id == @mama_id {
    child.wishes.map(wish => wish.thing_id).find(thing_id)
  } else {
    none
  }
}

// A thing's size, if Mama can get it.
pub spec fn Orders.size(self, thing_id: Str) -> Int? {
  thing = try @things.row((@mama_id, thing_id))
  if thing.is_available { thing.size } else { none }
}

pub spec fn Orders.price(self, thing_id: Str) -> Amount? {
  thing = try @things.row((@mama_id, thing_id))
  thing.price
}

pub spec fn all_boxes_are_fair(db: State) -> Bool {
  every mama_id: Text { has_fair_box(db, mama_id) }
}

// Someone who has no box has no family either.
pub spec fn has_fair_box(db: State, mama_id: Str) -> Bool {
  box = db.boxes.row(mama_id)
    else return db.families.row(mama_id) is none
      and every id: Text { db.children.row(id)?.mama_id != mama_id }

  room = box.settings.space - box.settings.surprise_room
  is_fair(orders_of(db, mama_id), room, box.settings.limits, box.gifts)
}

pub spec fn is_fair(orders: Orders, room: Int, limits: Limits, chosen: [Gift]) -> Bool {
  opaque

  has_no_doubles(chosen)
    and (every child_id: Text, thing_id: Text {
      not could_go_in(orders, room, limits, chosen, chosen.size, child_id, thing_id)
    })
    and every turn in 0..chosen.size {
      chosen[turn].is_bought
        or (is_wished_for(orders, chosen[turn])
          and had_its_turn(orders, room, limits, chosen, turn))
    }
}

// No wish is in the box twice.
pub spec fn has_no_doubles(chosen: [Gift]) -> Bool {
  every later in 0..chosen.size {
    every at in 0..later {
      not chosen[at].answers(chosen[later].child_id, chosen[later].thing_id)
    }
  }
}

// It's on that child's list, Mama can get it, and it has the size and the price that she says.
pub spec fn is_wished_for(orders: Orders, gift: Gift) -> Bool {
  orders.rank(gift.child_id, gift.thing_id) is not none
    and orders.size(gift.thing_id) == gift.size
    and orders.price(gift.thing_id) == gift.price
}

// No wish that could have gone in at this turn was of a child who had used less space, or was
// higher on the same list.
spec fn had_its_turn(orders: Orders, room: Int, limits: Limits, chosen: [Gift], turn: Int) -> Bool {
  gift = chosen.get(turn) else return false
  every child_id: Text, thing_id: Text {
    if could_go_in(orders, room, limits, chosen, turn, child_id, thing_id) {
      share_of(chosen[..turn], child_id) >= share_of(chosen[..turn], gift.child_id)
        and not (child_id == gift.child_id and is_higher(orders, child_id, thing_id, gift.thing_id))
    }
  }
}

pub spec fn is_higher(orders: Orders, child_id: Str, thing_id: Str, than: Str) -> Bool {
  orders.rank(child_id, thing_id) is some(rank)
    and orders.rank(child_id, than) is some(other)
    and rank < other
}

// Whether this is a wish that was still waiting at that turn, and would have fit. One that went in
// later would have.
spec fn could_go_in(
  orders: Orders,
  room: Int,
  limits: Limits,
  chosen: [Gift],
  turn: Int,
  child_id: Str,
  thing_id: Str,
) -> Bool {
  if orders.rank(child_id, thing_id) is none or not 0 <= turn <= chosen.size { return false }
  if has_wish(chosen[..turn], child_id, thing_id) { return false }
  has_wish(chosen, child_id, thing_id)
    or (orders.size(thing_id) is some(size)
      and total_size(chosen[..turn]) + size <= room
      and can_afford(limits, chosen[..turn], child_id, orders.price(thing_id)))
}

pub spec fn has_wish(gifts: [Gift], child_id: Str, thing_id: Str) -> Bool {
  any gift in gifts { gift.child_id == child_id and gift.thing_id == thing_id }
}

// While a gift that costs money is still to buy, the box and its child are within their limits.
pub spec fn is_affordable(limits: Limits, chosen: [Gift]) -> Bool {
  opaque

  every gift in chosen { gift.is_bought or keeps_limits(limits, chosen, gift) }
}

// ## The wishes that take turns

// Each child's, from first choice to last.
pub spec fn lineup(children: [(Text, Child)], things: Things, box: OpenBox) -> [Gift] {
  children.flat_map(((child_id, child)) => offers(child_id, child, child.wishes, things, box))
}

spec fn offers(
  child_id: Str,
  child: Child,
  wishes: [Wish],
  things: Things,
  box: OpenBox,
) -> [Gift] {
  wishes.filter_map(wish => offer(child_id, child, wish, things, box))
}

// A purchase takes part as it was bought. Any other wish does if Mama can get the thing.
pub spec fn offer(child_id: Str, child: Child, wish: Wish, things: Things, box: OpenBox) -> Gift? {
  purchase = box.gifts.first_where(
    gift => gift.is_bought and gift.child_id == child_id and gift.thing_id == wish.thing_id
  )
  if purchase is not none { return purchase }
  thing = try things.row((child.mama_id, wish.thing_id))
  if not thing.is_available { return none }
  Gift {
    child_id,
    child_name: child.name,
    thing_id: wish.thing_id,
    name: thing.name,
    kind: thing.kind,
    size: thing.size,
    note: wish.note,
    price: thing.price,
  }
}
