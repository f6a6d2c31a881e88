// Each child's list, from first choice to last. A thing is on a list at most once, so a wish goes
// by the ids of its child and its thing.
import calls { Edit }
import server/backend { User }
import ../share/family_size { max_wishes }
import ../share/gifts { Thing, total_size }
import ../share/words { Note }
import ./access { Relative }
import ./boxes
import ./rows { Child, OpenBox, Wish, has_no_repeats }
import ./state { State }
import ./things { ListedThing }

pub type Status = bought | in_box | no_room | not_in_budget | unavailable

pub data ShownWish {
  key thing_id: Text,
  thing: Thing,
  note: Note,
  status: Status,
  is_carried_over: Bool,
}

pub data WishList { key child_id: Text, name: Text, may_edit: Bool, wishes: List<ShownWish> }

// `box` is the open box as this person may see it.
pub fn all_lists(db: State, relative: Relative, box: OpenBox) -> List<WishList> {
  mama_id = relative.mama_id
  shown_lists(relative, db.children_of(mama_id), db.unpriced_things_of(mama_id), box)
}

// This is given only one family's rows, so it can't show another's.
fn shown_lists(
  relative: Relative,
  children: [(Text, Child)],
  listed: [(Text, Thing)],
  box: OpenBox,
) -> List<WishList> {
  by_id = Map.of(listed, row => row)
  free = box.settings.room_for_wishes() - total_size(box.gifts)
  children.map(((child_id, child)) => WishList {
    child_id,
    name: child.name,
    may_edit: access.keeps_list(relative, child_id, child),
    wishes: child.wishes.map(wish => {
      thing = by_id.get(wish.thing_id) else panic("a thing isn't deleted while it's wished for")
      shown(wish, thing, child_id, box, free)
    }),
  })
}

fn shown(wish: Wish, take thing: Thing, child_id: Str, box: OpenBox, free: Int) -> ShownWish {
  Wish { thing_id, note, first_box } = wish

  // Only money can keep out a wish that fits the free room, so this needn't look at any amount.
  var status: Status = if thing.size <= free { :not_in_budget } else { :no_room }
  if not thing.is_available { status = :unavailable }
  if box.gifts.first_where(it => it.answers(child_id, thing_id)) is some(gift) {
    status = if gift.is_bought { :bought } else { :in_box }

    // Mama may have edited the thing since she bought it.
    thing = Thing { ..thing, name: gift.name, kind: gift.kind, size: gift.size }
  }

  ShownWish { thing_id, thing, note, status, is_carried_over: first_box < box.number }
}

// What could be added to this list.
export query choices(user: User, db: State, child_id: Text) -> List<ListedThing> {
  child = access.list_to_edit(db, user, child_id)
  things.listed(db.unpriced_things_of(child.mama_id))
    .filter(it => it.thing.is_available and child.rank_of(it.id) is none)
}

export mutation add(user: User, edit db: State, child_id: Text, thing_id: Text) {
  var child = access.list_to_edit(db, user, child_id)
  if child.rank_of(thing_id) is not none { return }
  if not db.thing(child.mama_id, thing_id).is_available {
    fail calls.invalid("Mama can't get that right now.")
  }

  if child.wishes.size >= max_wishes {
    fail calls.invalid("A list holds {max_wishes} wishes. Take one off first.")
  }

  child.wishes.push(Wish { thing_id, first_box: db.open_box(child.mama_id).number })
  save(edit db, child_id, child)
}

// Puts a wish just ahead of another, or else last.
export mutation move(user: User, edit db: State, child_id: Text, thing_id: Text, before: Text?) {
  var child = access.list_to_edit(db, user, child_id)
  wish = child.wishes.remove(rank(child, thing_id))
  new_rank = if before is some(next_id) { rank(child, next_id) } else { child.wishes.size }
  child.wishes.insert(new_rank, wish)
  save(edit db, child_id, child)
}

export mutation set_note(
  user: User,
  edit db: State,
  child_id: Text,
  thing_id: Text,
  change: Edit<Note>,
) -> Note {
  var child = access.list_to_edit(db, user, child_id)
  check_not_bought(db, child.mama_id, child_id, thing_id)
  at = rank(child, thing_id)
  note = change.over(child.wishes[at].note)
  child.wishes[at].note = note
  save(edit db, child_id, child)
  note
}

export mutation remove(user: User, edit db: State, child_id: Text, thing_id: Text) {
  var child = access.list_to_edit(db, user, child_id)
  check_not_bought(db, child.mama_id, child_id, thing_id)
  spec was = child.wishes
  child.wishes.retain(wish => wish.thing_id != thing_id)
  prove if has_no_repeats(was) { has_no_repeats(child.wishes) }
  save(edit db, child_id, child)
}

fn rank(child: Child, thing_id: Str) -> Size {
  child.rank_of(thing_id) else fail calls.not_found("That wish is no longer on the list.")
}

fn check_not_bought(db: State, mama_id: Str, child_id: Str, thing_id: Str) {
  if db.open_box(mama_id).has_bought(child_id, thing_id) {
    fail calls.invalid("Mama has already bought that, so it stays as it is.")
  }
}

fn save(edit db: State, child_id: Str, child: Child) {
  is_same_ranking = db.children.get(child_id)?.ranking() == child.ranking()
  db.children.put(child_id, child)
  if is_same_ranking {
    boxes.reword(edit db, child.mama_id)
  } else {
    boxes.refill(edit db, child.mama_id)
  }
}
