// Starting a family or asking to join one, and finding out where one stands.
import calls
import server/backend { After, Tx, User }
import ../share/words { Name }
import ./access { Role }
import ./family_code
import ./rows { Family, OpenBox, Request }
import ./state { State }
import ./surprises

pub data Me { id: Text, name: Text, role: Role, family_name: Text }

export query me(user: User, db: State) -> Me {
  access.Standing { role, family_name } = access.standing(db, user)
  Me { id: user.id, name: db.names.get(user.id) else "", role, family_name }
}

// Whoever starts a family is its Mama. Its code is drawn before the transaction, which is `save`.
export mutation start(_user: User, name: Name) -> After<NewFamily, ()> {
  After(NewFamily { name, code: family_code.random() })
}

data NewFamily { name: Name, code: Text }

NewFamily is backend.Change {
  fn save(self, user: User, edit db: State, edit _tx: Tx) {
    check_has_no_family(db, user)
    db.families.put(user.id, Family { name: @name, code: @code })
    db.add_first_box(user.id)
  }
}

export mutation ask_to_join(user: User, edit db: State, edit tx: Tx, code: Text) {
  check_has_no_family(db, user)
  (mama_id, _) = db.families.find(it => it.code, family_code.tidy(code))
    else fail calls.invalid("No family has that code. Check it with Mama.", field: "code")
  name = db.names.get(user.id) else panic("joining saves a name")
  email = tx.members.get(user.id)?.name else panic("the caller has an account")
  db.requests.put(user.id, Request { mama_id, name, email })
}

export mutation stop_asking(user: User, edit db: State) { db.requests.remove(user.id) }

// This is for someone who started a family when they meant to join one.
export mutation delete(user: User, edit db: State) {
  mama = access.as_mama(db, user)
  if not db.children_of(mama.id).is_empty() {
    fail calls.invalid("A family that has children can't be deleted.")
  }

  box = db.open_box(mama.id)
  if box.number > 1 {
    fail calls.invalid("A family that has sent a box can't be deleted.")
  }

  if not box.bought().is_empty() or surprises.in_open_box(db, mama).any(it => it.is_bought) {
    fail calls.invalid("You've already bought something for this box. Untick it first.")
  }

  for id in db.requests.all_with_key(it => it.mama, mama.id).keys() { db.requests.remove(id) }
  for key in db.things.all().under(mama.id).keys() { db.things.remove(key) }
  db.remove_first_box(mama)
  db.families.remove(mama.id)
}

fn check_has_no_family(db: State, user: User) {
  match access.standing(db, user).role {
    :newcomer => {}
    :waiting => fail calls.invalid("You've already asked to join a family.")
    :child | :mama => fail calls.invalid("You're already in a family.")
  }
}
