// What Mama puts in the room that she keeps. The children's shares depend on that room alone, and
// never on what's in it, so they can't work a surprise out from the numbers.
import calls { Seen }
import server/backend { Tx, User }
import server/private_rows { Private }
import ../share/family_size { max_surprises }
import ../share/gifts { Liters }
import ../share/words { Name, Note }
import ./access { Mama }
import ./rows { Surprise, Surprises }
import ./state { State, differ_by_one_tick, surprises_in }

export query list(user: User, db: State) -> List<Surprise> {
  in_open_box(db, access.as_mama(db, user))
}

export query in_box(user: User, db: State, number: Int) -> List<Surprise> {
  db.her_surprises(access.as_mama(db, user), number)
}

export mutation add(user: User, edit db: State, edit tx: Tx, name: Name, size: Liters, note: Note) {
  mama = access.as_mama(db, user)
  var planned = in_open_box(db, mama)
  if planned.size >= max_surprises {
    fail calls.invalid("A box can have up to {max_surprises} surprises.")
  }

  left = db.open_box(mama.id).settings.surprise_room - space_taken(planned)
  if size > left {
    fail calls.invalid("Only {left} L is left for surprises. Keep more room first.")
  }

  planned.push(Surprise { id: tx.new_id(), name, size, note })
  save(edit db, mama, planned)
}

export mutation set_bought(user: User, edit db: State, id: Text, box_number: Int, is_bought: Bool) {
  // The rules let any one surprise be ticked. It has to be the one that she chose, in the box that
  // she was looking at.
  claim if succeeds {
    (old db).boxes.row(user.id)?.number == box_number
      and sets_only_this_tick(
        surprises_in(old db, user.id, box_number),
        surprises_in(db, user.id, box_number),
        id,
        is_bought,
      )
  }

  mama = access.as_mama(db, user)
  box = db.box_still_open(mama, box_number)
  var planned = db.her_surprises(mama, box.number)
  at = position(planned, id)
  spec was = planned
  planned[at].is_bought = is_bought
  prove if was[at].is_bought == is_bought {
    planned == was
  } else {
    differ_by_one_tick(was, planned)
  }

  save(edit db, mama, planned)
}

spec fn sets_only_this_tick(was: [Surprise], now: [Surprise], id: Str, is_bought: Bool) -> Bool {
  was.size == now.size and any at in 0..was.size {
    was[at].id == id
      and now[at] == Surprise { ..was[at], is_bought }
      and every other in 0..was.size { other == at or now[other] == was[other] }
  }
}

export mutation remove(user: User, edit db: State, seen: Seen<Surprise>) {
  mama = access.as_mama(db, user)
  var planned = in_open_box(db, mama)
  spec was = planned
  removed = planned.remove(position(planned, seen.value.id))
  seen.check_unchanged(removed)
  if removed.is_bought {
    fail calls.invalid("You've already bought that. Untick it first.")
  }

  prove planned.sum(it => it.size) <= was.sum(it => it.size)
  prove planned.filter(it => it.is_bought) == was.filter(it => it.is_bought)
  save(edit db, mama, planned)
}

pub fn in_open_box(db: State, mama: Mama) -> List<Surprise> {
  db.her_surprises(mama, db.open_box(mama.id).number)
}

pub fn space_taken(planned: [Surprise]) -> Int { planned.sum(surprise => surprise.size) }

// Leaves the bought surprises in a box that's being closed, and moves the others to the next.
pub fn carry_over(edit db: State, mama: Mama, number: Int) {
  spec was = surprises_in(old db, mama.id, number)
  claim surprises_in(db, mama.id, number) == was.filter(it => it.is_bought)
  claim surprises_in(db, mama.id, number + 1) == was.filter(it => not it.is_bought)
  claim surprises_in(db, mama.id, number + 1).sum(it => it.size) <= was.sum(it => it.size)

  planned = db.her_surprises(mama, number)
  save_in_box(edit db, mama, number, planned.filter(it => it.is_bought))
  save_in_box(edit db, mama, number + 1, planned.filter(it => not it.is_bought))
}

// Makes these the surprises of the open box.
fn save(edit db: State, mama: Mama, take planned: List<Surprise>) {
  number = db.open_box(mama.id).number
  save_in_box(edit db, mama, number, planned)
}

fn save_in_box(edit db: State, mama: Mama, number: Int, take planned: List<Surprise>) {
  claim identical(surprises_in(db, mama.id, number), old planned)

  db.save_surprises((mama.id, number), Private(mama.id, Surprises { planned }))
}

fn position(planned: [Surprise], id: Str) -> Size {
  planned.find_where(it => it.id == id)
    else fail calls.not_found("That surprise is no longer in this box.")
}
