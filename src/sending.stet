// Closing the box, and looking back at those that have been sent.
import calls { Seen }
import server/backend { Tx, User }
import ../share/gifts { BoxSettings, Gift, are_same_gifts }
import ./access
import ./boxes
import ./fairness { has_fair_box }
import ./invariants { no_list_has_repeats }
import ./rows { Child, OpenBox, SentBox, Surprise }
import ./state { Children, State, surprises_in }
import ./surprises

// What Mama had ticked off when she chose to close the box.
pub data Closing { number: Int, bought: List<Gift>, surprises: List<Surprise> }

// Sends what's been bought, and starts the next box with everything that hasn't.
export mutation close(user: User, edit db: State, edit tx: Tx, seen: Seen<Closing>) {
  // A box can't be reopened, so it goes with just what she saw, however old her screen was.
  claim if succeeds {
    (old db).boxes.row(user.id)?.number == seen.value.number
      and db.sent_boxes.row((user.id, seen.value.number)) is some(sent)
      and is_permutation(sent.gifts, seen.value.bought)
      and surprises_in(db, user.id, seen.value.number) == seen.value.surprises
  }

  // The rules only look at the lists that change, so they'd miss a child who was skipped.
  claim if succeeds {
    (old db).boxes.row(user.id) is some(closed)
      and are_crossed_off((old db).children, db.children, user.id, closed)
  }

  mama = access.as_mama(db, user)
  box = db.open_box(mama.id)
  if seen.value.number != box.number { fail calls.invalid("That box has already been closed.") }

  ticked = surprises.in_open_box(db, mama).filter(it => it.is_bought)

  // A child's ranking can change the order of the purchases, which is no reason to stop her.
  if not are_same_gifts(seen.value.bought, box.bought()) or seen.value.surprises != ticked {
    seen.check_unchanged(Closing { number: box.number, bought: box.bought(), surprises: ticked })
  }

  if box.bought().is_empty() and ticked.is_empty() {
    fail calls.invalid("The box is still empty. Tick off what you've bought first.")
  }

  sent = SentBox { closed_at: tx.now, settings: box.settings, gifts: box.bought() }
  db.sent_boxes.insert((mama.id, box.number), sent)
  surprises.carry_over(edit db, mama, box.number)
  cross_off_sent_wishes(edit db.children, mama.id, box)
  prove if no_list_has_repeats(old db) { no_list_has_repeats(db) }

  // Each box starts one child further along, so that the same child doesn't win every tie.
  first_child = boxes.tie_order(db, mama.id).get(1)
  settings = BoxSettings { ..box.settings, closes_on: none }
  db.save_box(mama.id, OpenBox { number: box.number + 1, settings, first_child })
  boxes.refill(edit db, mama.id)
  prove if no_list_has_repeats(old db) { has_fair_box(db, mama.id) }
}

fn cross_off_sent_wishes(edit children: Children, mama_id: Str, box: OpenBox) {
  claim are_crossed_off(old children, children, mama_id, box)

  lists = copy children
  ids = lists.all_with_key(it => it.mama, mama_id).keys()
  for done, id in ids {
    invariant every other: Text {
      children.row(other) == lists.row(other)
        or (lists.row(other) is some(was)
          and was.mama_id == mama_id
          and children.row(other) == Child { ..was, wishes: box.unmet(other, was.wishes) })
    }

    invariant every other in ids[..done] {
      lists.row(other) is some(was) and children.row(other)?.wishes == box.unmet(other, was.wishes)
    }

    child = lists.get(id) else panic("the index has just listed them")
    children.put(id, Child { ..child, wishes: box.unmet(id, child.wishes) })
  }
}

// Whether each of this family's children is left with just the wishes that the box didn't meet.
spec fn are_crossed_off(before: Children, after: Children, mama_id: Str, box: OpenBox) -> Bool {
  every id: Text {
    if before.row(id) is some(child) and child.mama_id == mama_id {
      after.row(id)?.wishes == box.unmet(id, child.wishes)
    }
  }
}

pub data PastBox { number: Int, closed_at: Moment, settings: BoxSettings, gifts: List<Gift> }

// Gives the sent box with that number, or else the last one, if there is one. Boxes are numbered
// from 1, so the open box's number says how many there are.
export query past_box(user: User, db: State, number: Int?) -> PastBox? {
  relative = access.as_relative(db, user)
  mama_id = relative.mama_id
  last = db.open_box(mama_id).number - 1
  shown = if number is some(asked) and 1 <= asked <= last { asked } else { last }
  SentBox { closed_at, settings, gifts } = try db.sent_boxes.get((mama_id, shown))
  PastBox {
    number: shown,
    closed_at,
    settings: access.visible_settings(relative, settings),
    gifts: access.visible_gifts(relative, gifts),
  }
}
