// The things that Mama can buy, which are what her children choose from.
import calls { Edit, Seen }
import unicode
import server/backend { Tx, User }
import ../share/family_size { max_things }
import ../share/gifts { Thing }
import ./access { Mama }
import ./boxes
import ./state { State }
import ./usual_things { pasalubong }

pub data ListedThing { key id: Text, thing: Thing }

export query list(user: User, db: State) -> List<ListedThing> {
  listed(db.things_of(access.as_mama(db, user).id))
}

// A family's things, by kind and then by name.
pub fn listed(rows: [(Text, Thing)]) -> List<ListedThing> {
  unsorted = rows.map(((id, thing)) => ListedThing { id, thing })
  unsorted.sorted_by(it => (Int(it.thing.kind), unicode.lower(it.thing.name)))
}

// Returns the new thing's id.
// allow(mass-assignment): Mama is meant to set every field.
export mutation add(user: User, edit db: State, edit tx: Tx, thing: Thing) -> Text {
  mama = access.as_mama(db, user)
  id = tx.new_id()
  save_new(edit db, mama, id, thing)
  id
}

// Gives Mama a list to start from. It leaves alone any of these that she already has.
export mutation add_usual(user: User, edit db: State, edit tx: Tx) {
  mama = access.as_mama(db, user)
  for thing in pasalubong {
    invariant every key: (Text, Text) {
      (old db).things.row(key) is none or db.things.row(key) == (old db).things.row(key)
    }

    if id_named(db, mama, thing.name) is none { save_new(edit db, mama, tx.new_id(), thing) }
  }
}

// allow(mass-assignment): Mama is meant to set every field.
export mutation update(user: User, edit db: State, id: Text, change: Edit<Thing>) -> Thing {
  mama = access.as_mama(db, user)
  was = db.thing(mama.id, id)
  thing = change.over(was)
  save(edit db, mama, id, thing)
  if thing.size == was.size
      and thing.is_available == was.is_available
      and thing.price == was.price {
    boxes.reword(edit db, mama.id)
  } else {
    boxes.refill(edit db, mama.id)
  }

  thing
}

// allow(mass-assignment): What she saw is only compared.
export mutation delete(user: User, edit db: State, seen: Seen<ListedThing>) {
  mama = access.as_mama(db, user)
  id = seen.value.id
  seen.check_unchanged(ListedThing { id, thing: db.thing(mama.id, id) })
  for (_, child) in db.children_of(mama.id) {
    if child.rank_of(id) is none { continue }
    fail calls.invalid("{child.name} is wishing for that. Switch off “I can get this now” instead.")
  }

  db.things.remove((mama.id, id))
}

fn save_new(edit db: State, mama: Mama, id: Str, thing: Thing) {
  if db.things.has((mama.id, id)) { panic("a new id isn't in use") }
  save(edit db, mama, id, thing)
}

fn save(edit db: State, mama: Mama, id: Str, thing: Thing) {
  if id_named(db, mama, thing.name) is some(other_id) and other_id != id {
    fail calls.invalid("You've already listed something by that name.", field: "name")
  }

  db.things.put((mama.id, id), thing)
  if db.things.count_under(mama.id) > max_things {
    fail calls.invalid("You can list up to {max_things} things. Delete one first.")
  }
}

fn id_named(db: State, mama: Mama, name: Str) -> Text? {
  key = unicode.name_key(name)
  (id, _) =
    try db.things_of(mama.id).first_where(((_, thing)) => unicode.name_key(thing.name) == key)
  id
}
