// The tests behind the rules about surprises. They look inside every family's, so main.stet lets
// only the rules reach them.
part of state

// The surprises that this Mama finds in that box.
pub fn surprises_in(db: State, mama_id: Str, number: Int) -> List<Surprise> {
  stored = db.surprises.get((mama_id, number)) else return []
  stored.read(private_rows.read_as(mama_id))?.planned else []
}

pub spec fn all_surprises_fit(db: State) -> Bool {
  every mama_id: Text { surprises_fit(db, mama_id) }
}

fn surprises_still_fit(before: State, after: State) -> Bool {
  after.boxes.all_changes(before.boxes, (mama_id, _, _) => surprises_fit(after, mama_id))
    and after.surprises.all_changes(before.surprises, (key, _, _) => surprises_fit(after, key.0))
}

fn surprises_fit(db: State, mama_id: Str) -> Bool {
  box = db.boxes.get(mama_id) else return true
  surprises_in(db, mama_id, box.number).sum(surprise => surprise.size) <= box.settings.surprise_room
}

// While a box is open, its bought surprises stay just as they are, unless one is ticked or
// unticked.
fn bought_surprises_stay_in(before: State, after: State) -> Bool {
  after.surprises.all_changes(before.surprises, ((mama_id, number), _, _) => {
    if closed_box(before, after, mama_id) is not none { return true }
    (was, now) = (surprises_in(before, mama_id, number), surprises_in(after, mama_id, number))
    was.filter(it => it.is_bought) == now.filter(it => it.is_bought)
      or (before.boxes.get(mama_id) == after.boxes.get(mama_id) and differ_by_one_tick(was, now))
  })
}

pub fn differ_by_one_tick(was: [Surprise], now: [Surprise]) -> Bool {
  was.size == now.size and any at in 0..was.size {
    now[at] == Surprise { ..was[at], is_bought: not was[at].is_bought }
      and every other in 0..was.size { other == at or now[other] == was[other] }
  }
}

fn surprises_carry_over(before: State, after: State) -> Bool {
  after.boxes.all_changes(before.boxes, (mama_id, old_box, new_box) => {
    (some(closed), some(next)) = (old_box, new_box) else return true
    if closed.number == next.number { return true }
    was = surprises_in(before, mama_id, closed.number)
    surprises_in(after, mama_id, closed.number) == was.filter(it => it.is_bought)
      and surprises_in(after, mama_id, next.number) == was.filter(it => not it.is_bought)
  })
}

fn only_open_surprises_change(before: State, after: State) -> Bool {
  after.surprises.all_changes(before.surprises, ((mama_id, number), _, _) => {
    before.boxes.get(mama_id)?.number == number or after.boxes.get(mama_id)?.number == number
  })
}
