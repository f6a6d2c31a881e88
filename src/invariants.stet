// What's true of all the rows at all times. Each fact is stated for the prover, and then as a test
// of the rows that have changed.
import ./rows { Wish }
import ./state { State }
import ./surprise_rules { planned }

pub spec fn nobody_is_in_two_families(db: State) -> Bool {
  every id: Text { not is_in_two(db, id) }
}

pub fn nobody_joins_two_families(before: State, after: State) -> Bool {
  after.families.all_changes(before.families, (id, _, _) => not is_in_two(after, id))
    and after.children.all_changes(before.children, (id, _, _) => not is_in_two(after, id))
    and after.requests.all_changes(before.requests, (id, _, _) => not is_in_two(after, id))
}

// Asking to join counts too, since Mama may say yes at any time.
fn is_in_two(db: State, id: Str) -> Bool {
  (is_mama, is_child, is_asking) = (db.families.has(id), db.children.has(id), db.requests.has(id))
  (is_mama and is_child) or (is_mama and is_asking) or (is_child and is_asking)
}

pub spec fn no_list_has_repeats(db: State) -> Bool {
  every id: Text {
    if db.children.row(id) is some(child) { has_no_repeats(child.wishes) }
  }
}

pub fn no_list_gets_repeats(before: State, after: State) -> Bool {
  after.children.all_changes(before.children, (_, _, now) => has_no_repeats(now?.wishes else []))
}

pub fn has_no_repeats(wishes: [Wish]) -> Bool {
  wishes.all(wish => wishes.count(other => other.thing_id == wish.thing_id) <= 1)
}

pub spec fn every_wish_has_its_thing(db: State) -> Bool {
  every id: Text {
    if db.children.row(id) is some(child) {
      every wish in child.wishes { db.things.row((child.mama_id, wish.thing_id)) is not none }
    }
  }
}

pub spec fn all_surprises_fit(db: State) -> Bool {
  every mama_id: Text { surprises_fit(db, mama_id) }
}

pub fn surprises_still_fit(before: State, after: State) -> Bool {
  after.boxes.all_changes(before.boxes, (mama_id, _, _) => surprises_fit(after, mama_id))
    and after.surprises.all_changes(before.surprises, (key, _, _) => surprises_fit(after, key.0))
}

fn surprises_fit(db: State, mama_id: Str) -> Bool {
  box = db.boxes.get(mama_id) else return true
  planned(db, mama_id, box.number).sum(surprise => surprise.size) <= box.settings.surprise_room
}
