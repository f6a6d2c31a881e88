// Mama ticks off what she has bought.
import calls { Seen }
import server/backend { User }
import ../share/gifts { Gift }
import ./access
import ./boxes
import ./rows { OpenBox }
import ./state { State }

// A tick moves nothing else in the box. It's refused if the gift isn't as Mama saw it, since a
// child may have changed the shoe size while she was in the shop.
export mutation set_bought(
  user: User,
  edit db: State,
  box_number: Int,
  seen: Seen<Gift>,
  is_bought: Bool,
) {
  claim if succeeds and is_bought {
    db.boxes.row(user.id)?.gifts.map(gift => gift.unticked())
      == (old db).boxes.row(user.id)?.gifts.map(gift => gift.unticked())
  }

  // The rules let any one purchase come or go. It has to be the one that she chose.
  claim if succeeds {
    (old db).boxes.row(user.id) is some(earlier)
      and db.boxes.row(user.id) is some(now)
      and keeps_other_purchases(earlier, now, seen.value)
  }

  mama = access.as_mama(db, user)
  var box = db.open_box(mama.id)
  if box.number != box_number { fail calls.invalid("That box has been closed.") }
  at = box.gifts.find_where(gift => gift.answers(seen.value.child_id, seen.value.thing_id))
    else fail calls.invalid("The wishes have changed, and that's no longer in the box.")
  if box.gifts[at].is_bought == is_bought { return }

  seen.check_unchanged(Gift { ..box.gifts[at], is_bought: seen.value.is_bought })
  spec was = box
  box.gifts[at].is_bought = is_bought
  prove box.without_words() == was.without_words()
  prove box.gifts.map(gift => gift.unticked()) == was.gifts.map(gift => gift.unticked())
  prove box.bought().size == was.bought().size + if is_bought { 1 } else { -1 }
  prove keeps_other_purchases(was, box, seen.value)
  spec ticked = box
  db.save_tick(mama.id, box)
  if not is_bought { boxes.refill(edit db, mama.id) }
  prove db.boxes.row(mama.id) is some(now) and is_permutation(ticked.bought(), now.bought())
}

spec fn keeps_other_purchases(was: OpenBox, now: OpenBox, chosen: Gift) -> Bool {
  every gift: Gift {
    gift.answers(chosen.child_id, chosen.thing_id)
      or now.bought().has(gift) == was.bought().has(gift)
  }
}
