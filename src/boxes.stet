// The box that's being filled.
import calls { Edit }
import server/backend { User }
import ../share/gifts { BoxSettings, Gift, Thing, total_size }
import ./access
import ./packing
import ./rows { OpenBox }
import ./state { State }
import ./surprises
import ./wishes { WishList }

// `gifts` is in the order that they were chosen, and `lists` in the order that the children joined.
pub data CurrentBox { number: Int, settings: BoxSettings, gifts: List<Gift>, lists: List<WishList> }

export query current(user: User, db: State) -> CurrentBox {
  relative = access.as_relative(db, user)
  OpenBox { number, settings, gifts } = db.open_box(relative.mama_id)
  CurrentBox { number, settings, gifts, lists: wishes.all_lists(db, relative) }
}

export mutation change_settings(
  user: User,
  edit db: State,
  change: Edit<BoxSettings>,
) -> BoxSettings {
  mama = access.as_mama(db, user)
  var box = db.open_box(mama.id)
  was = box.settings
  box.settings = change.over(was)
  taken = surprises.space_taken(surprises.in_open_box(db, mama))
  if taken > box.settings.surprise_room {
    fail calls.invalid("Your surprises already take {taken} L.")
  }

  db.save_box(mama.id, box)
  if box.settings.space != was.space or box.settings.surprise_room != was.surprise_room {
    refill(edit db, mama.id)
  }

  box.settings
}

// Brings the shopping list up to date after a change to only a note, a name or a kind.
pub fn reword(edit db: State, mama_id: Str) {
  box = db.open_box(mama_id)
  db.save_box(mama_id, reworded(box, wanted_gifts(db, mama_id, box)))
}

fn reworded(box: OpenBox, wanted: [Gift]) -> OpenBox {
  claim result.number == box.number and result.settings == box.settings
  claim result.bought() == box.bought() and result.without_words() == box.without_words()
  claim total_size(result.gifts) == total_size(box.gifts)

  var gifts = copy box.gifts
  for edit gift in gifts {
    if gift.is_bought { continue }
    wish = wanted.first_where(it => it.answers(gift.child_id, gift.thing_id))
      else panic("what isn't bought is only in the box while it's wished for")
    gift = Gift { ..gift, name: wish.name, kind: wish.kind, note: wish.note }
  }

  OpenBox { ..box, gifts }
}

// Shares the box out again. Call this after a change to the rankings, to a thing's size or whether
// Mama can get it, or to the room, and after an untick. Don't call it at other times, since the
// ticks made since the last call can change its answer.
pub fn refill(edit db: State, mama_id: Str) {
  box = db.open_box(mama_id)
  bought = total_size(box.bought())
  room = box.settings.room_for_wishes()
  if room < 0 {
    fail calls.invalid("The room for surprises can't be bigger than the box.")
  }

  if room < bought {
    fail calls.invalid("That leaves {room} L for wishes, and you've already bought {bought} L.")
  }

  db.save_box(mama_id, refilled(box, wanted_gifts(db, mama_id, box)))
}

fn refilled(box: OpenBox, wanted: [Gift]) -> OpenBox {
  proved require every gift in wanted { not gift.is_bought or box.gifts.has(gift) }
  proved require total_size(box.bought()) <= box.settings.room_for_wishes()
  claim result.number == box.number and result.settings == box.settings
  claim is_permutation(box.bought(), result.bought())
  claim total_size(result.gifts) <= box.settings.room_for_wishes()

  bought = box.bought()
  filled = OpenBox { ..box, gifts: packing.fill(box.settings.room_for_wishes(), bought, wanted) }
  prove every gift in filled.bought() { bought.has(gift) }
  filled
}

// The wishes that take turns, which are those that Mama has bought or can get. Each box starts one
// child further along, so that the same child doesn't win every tie.
fn wanted_gifts(db: State, mama_id: Str, box: OpenBox) -> List<Gift> {
  claim if succeeds {
    every gift in result { not gift.is_bought or box.gifts.has(gift) }
  }

  children = db.children_of(mama_id)
  var found = List<Gift>()
  for turn in 0..children.size {
    (child_id, child) = children[(box.number - 1 + turn) % children.size]
    for wish in child.wishes {
      if box.purchase(child_id, wish.thing_id) is some(gift) {
        found.push(gift)
        continue
      }

      Thing { name, kind, size, is_available, .. } = db.thing(mama_id, wish.thing_id)
      if not is_available { continue }
      found.push(Gift {
        child_id,
        child_name: child.name,
        thing_id: wish.thing_id,
        name,
        kind,
        size,
        note: wish.note,
      })
    }
  }

  found
}
