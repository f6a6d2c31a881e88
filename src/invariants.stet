// What's true of all the rows at all times. Each `spec fn` states a fact for the prover, and the
// function below it tests that fact on the rows that have changed.
import ./rows { has_no_repeats }
import ./state { State }

pub spec fn nobody_is_in_two_families(db: State) -> Bool {
  every id: Text { not is_in_two(db, id) }
}

pub fn nobody_joins_two_families(before: State, after: State) -> Bool {
  after.families.all_changes(before.families, (id, _, _) => not is_in_two(after, id))
    and after.children.all_changes(before.children, (id, _, _) => not is_in_two(after, id))
    and after.requests.all_changes(before.requests, (id, _, _) => not is_in_two(after, id))
}

// Asking to join counts too, since Mama may say yes at any time.
fn is_in_two(db: State, id: Str) -> Bool {
  (is_mama, is_child, is_asking) = (db.families.has(id), db.children.has(id), db.requests.has(id))
  (is_mama and is_child) or (is_mama and is_asking) or (is_child and is_asking)
}

pub spec fn no_list_has_repeats(db: State) -> Bool {
  every id: Text {
    if db.children.row(id) is some(child) { has_no_repeats(child.wishes) }
  }
}

pub fn no_list_gets_repeats(before: State, after: State) -> Bool {
  after.children.all_changes(before.children, (_, _, now) => has_no_repeats(now?.wishes else []))
}

// This one is only proved. Reading a wish that had no thing would panic.
pub spec fn every_wish_has_its_thing(db: State) -> Bool {
  every id: Text {
    if db.children.row(id) is some(child) {
      every wish in child.wishes { db.things.row((child.mama_id, wish.thing_id)) is not none }
    }
  }
}
