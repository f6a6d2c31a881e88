// The box that's being filled.
import calls { Edit }
import server/backend { User }
import ../share/gifts { BoxSettings, Gift, total_size }
import ./access { Mama }
import ./fairness
import ./invariants { no_list_has_repeats }
import ./packing
import ./rows { Child, OpenBox, Wish }
import ./state { State, Things }
import ./surprises
import ./wishes { WishList }

// `gifts` is in the order that they were chosen, and `lists` in the order that the children joined.
pub data CurrentBox { number: Int, settings: BoxSettings, gifts: List<Gift>, lists: List<WishList> }

export query current(user: User, db: State) -> CurrentBox {
  relative = access.as_relative(db, user)
  saved = db.open_box(relative.mama_id)
  settings = access.visible_settings(relative, saved.settings)
  gifts = access.visible_gifts(relative, saved.gifts)
  lists = wishes.all_lists(db, relative, OpenBox { ..saved, settings, gifts })
  CurrentBox { number: saved.number, settings, gifts, lists }
}

export mutation change_settings(
  user: User,
  edit db: State,
  change: Edit<BoxSettings>,
) -> BoxSettings {
  mama = access.as_mama(db, user)
  var box = db.open_box(mama.id)
  was = box.settings
  box.settings = change.over(was)
  taken = surprises.space_taken(surprises.in_open_box(db, mama))
  if taken > box.settings.surprise_room {
    fail calls.invalid("Your surprises already take {taken} L.")
  }

  (room, bought) = (box.settings.room_for_wishes(), total_size(box.bought()))
  if room < 0 {
    fail calls.invalid("The room for surprises can't be bigger than the box.")
  }

  if room < bought {
    fail calls.invalid("That leaves {room} L for wishes, and you've already bought {bought} L.")
  }

  db.save_box(mama.id, box)
  if BoxSettings { ..box.settings, closes_on: was.closes_on } != was { refill(edit db, mama.id) }

  box.settings
}

// Brings the shopping list up to date after a change to only a note, a name or a kind.
pub fn reword(edit db: State, mama_id: Str) {
  box = db.open_box(mama_id)
  db.save_box(mama_id, reworded(box, wanted_gifts(db, mama_id, box)))
}

fn reworded(box: OpenBox, wanted: [Gift]) -> OpenBox {
  claim result.number == box.number and result.settings == box.settings
  claim result.bought() == box.bought() and result.without_words() == box.without_words()
  claim total_size(result.gifts) == total_size(box.gifts)
  claim fairness.differ_in_words_or_ticks(box.gifts, result.gifts)
  claim if fairness.is_affordable(box.settings.limits, box.gifts) {
    fairness.is_affordable(box.settings.limits, result.gifts)
  }

  var gifts = copy box.gifts
  for edit gift in gifts {
    if gift.is_bought { continue }
    wish = wanted.first_where(it => it.answers(gift.child_id, gift.thing_id))
      else panic("what isn't bought is only in the box while it's wished for")
    gift = Gift { ..gift, name: wish.name, kind: wish.kind, note: wish.note }
  }

  proof fairness.words_keep_it_affordable(box.settings.limits, box.gifts, gifts)
  OpenBox { ..box, gifts }
}

// Shares the box out again. Call this after a change to the rankings, to a thing's size, its price
// or whether Mama can get it, to the room or to a limit, and after an untick, a correction or
// buying a left-out wish. Don't call it at other times, since the ticks made since the last call
// can change its answer.
pub fn refill(edit db: State, mama_id: Str) {
  claim db.boxes.row(mama_id) is some(now) and is_shared_out(old db, mama_id, now.gifts)
  claim (old db).boxes.row(mama_id) is some(was)
    and db.boxes.row(mama_id) is some(now)
    and is_permutation(was.bought(), now.bought())

  claim if no_list_has_repeats(old db)
      and fairness.has_no_doubles((old db).boxes.row(mama_id)?.gifts else []) {
    fairness.has_fair_box(db, mama_id)
  }

  box = db.open_box(mama_id)
  if total_size(box.bought()) > box.settings.room_for_wishes() {
    panic("a change that leaves the purchases no room is refused before it gets here")
  }

  wanted = wanted_gifts(db, mama_id, box)
  filled = refilled(box, wanted)
  proof fairness.filling_is_fair(
    fairness.orders_of(db, mama_id),
    box.settings.room_for_wishes(),
    box.settings.limits,
    box.bought(),
    wanted,
    filled.gifts,
  )
  prove if fairness.has_no_doubles(box.gifts) { fairness.has_no_doubles(box.bought()) }
  db.save_box(mama_id, filled)
}

// Whether these gifts are what sharing out the family's saved lists should give.
spec fn is_shared_out(db: State, mama_id: Str, chosen: [Gift]) -> Bool {
  opaque

  box = db.boxes.row(mama_id) else return false
  room = box.settings.space - box.settings.surprise_room
  wanted = fairness.lineup(in_turn_order(db.children_of(mama_id), box), db.things, box)
  chosen == packing.fill(room, box.settings.limits, box.bought(), wanted)
}

fn refilled(box: OpenBox, wanted: [Gift]) -> OpenBox {
  proved require every gift in wanted { not gift.is_bought or box.gifts.has(gift) }
  proved require total_size(box.bought()) <= box.settings.room_for_wishes()
  claim result.number == box.number and result.settings == box.settings
  claim is_permutation(box.bought(), result.bought())
  claim total_size(result.gifts) <= box.settings.room_for_wishes()
  claim fairness.is_affordable(box.settings.limits, result.gifts)
  claim fairness.is_filled(
    box.settings.room_for_wishes(),
    box.settings.limits,
    box.bought(),
    wanted,
    result.gifts,
  )

  bought = box.bought()
  chosen = packing.fill(box.settings.room_for_wishes(), box.settings.limits, bought, wanted)
  filled = OpenBox { ..box, gifts: chosen }
  prove every gift in filled.bought() { bought.has(gift) }
  filled
}

// The wishes that take turns, which are those that Mama has bought or can get.
fn wanted_gifts(db: State, mama_id: Str, box: OpenBox) -> List<Gift> {
  claim if no_list_has_repeats(db) {
    fairness.follows_the_lists(fairness.orders_of(db, mama_id), box.bought(), result)
  }

  children = in_turn_order(db.children_of(mama_id), box)
  proof fairness.whole_lineup_follows_the_lists(db, mama_id, children, box)
  gather(children, db.things, box)
}

// One of those wishes. It's none if that isn't her child, if they don't wish for that thing, or if
// it's switched off and not bought. `shopping.set_bought` relies on the last, so as not to point
// Mama to "Left out" for a wish that isn't listed there.
pub fn wanted_gift(db: State, mama: Mama, box: OpenBox, child_id: Str, thing_id: Str) -> Gift? {
  if not access.is_her_child(db, mama, child_id) { return none }
  child = try db.children.get(child_id)
  gift_for(child_id, child, child.wishes[try child.rank_of(thing_id)], db.things, box)
}

// The ids of a family's children, in the order that they win ties in its open box.
pub fn tie_order(db: State, mama_id: Str) -> List<Text> {
  in_turn_order(db.children_of(mama_id), db.open_box(mama_id)).map(((id, _)) => id)
}

// Call this just before a child joins or leaves, so that the others keep their order in ties.
pub fn hold_tie_order(edit db: State, mama_id: Str, child_id: Str) {
  first_child = tie_order(db, mama_id).first_where(id => id != child_id)
  db.save_box(mama_id, OpenBox { ..db.open_box(mama_id), first_child })
}

fn in_turn_order(children: [(Text, Child)], box: OpenBox) -> List<(Text, Child)> {
  spec start = children.map(((id, _)) => some(id)).find(box.first_child) else box.number - 1
  claim is_permutation(result, children)
  claim every turn in 0..children.size { result[turn] == children[(start + turn) % children.size] }

  if children.is_empty() { return [] }
  first =
    children.find_where(((id, _)) => id == box.first_child) else ((box.number - 1) % children.size)
  children[first..] + children[..first]
}

fn gather(children: [(Text, Child)], things: Things, box: OpenBox) -> List<Gift> {
  claim result == fairness.lineup(children, things, box)
  claim every gift in result { not gift.is_bought or box.gifts.has(gift) }

  children.flat_map(
    ((child_id, child)) => child.wishes.filter_map(
      wish => gift_for(child_id, child, wish, things, box)
    )
  )
}

fn gift_for(child_id: Str, child: Child, wish: Wish, things: Things, box: OpenBox) -> Gift? {
  claim result == fairness.offer(child_id, child, wish, things, box)

  Wish { thing_id, note, .. } = wish
  if box.purchase(child_id, thing_id) is some(gift) { return gift }
  thing =
    things.get((child.mama_id, thing_id)) else panic("a thing isn't deleted while it's wished for")
  if not thing.is_available { return none }
  thing.as_gift(thing_id, child_id, child.name, note)
}
