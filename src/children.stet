// How Mama decides who is in her family.
import calls
import server/backend { Tx, User }
import ../share/family_size { max_children }
import ../share/words { Name }
import ./access
import ./boxes
import ./rows { Child }
import ./state { State }

pub data Member { key id: Text, name: Text, is_little: Bool }
pub data Applicant { key id: Text, name: Text, email: Text }
pub data Roster { code: Text, members: List<Member>, applicants: List<Applicant> }

export query roster(user: User, db: State) -> Roster {
  mama = access.as_mama(db, user)
  requests = db.requests_to(mama.id)
  Roster {
    code: db.family(mama.id).code,
    members: db.children_of(mama.id)
      .map(((id, child)) => Member { id, name: child.name, is_little: child.is_little }),
    applicants: requests.map(((id, asking)) => Applicant {
      id,
      name: asking.name,
      email: asking.email,
    }),
  }
}

export mutation let_in(user: User, edit db: State, edit tx: Tx, id: Text) {
  mama = access.as_mama(db, user)
  name = access.request_to(db, mama, id).name
  db.requests.remove(id)
  add_child(edit db, id, Child { mama_id: mama.id, name, is_little: false, joined_at: tx.now })
}

export mutation turn_down(user: User, edit db: State, id: Text) {
  _ = access.request_to(db, access.as_mama(db, user), id)
  db.requests.remove(id)
}

// Adds a child who is too young for an account, and returns their id.
export mutation add_little_one(user: User, edit db: State, edit tx: Tx, name: Name) -> Text {
  mama = access.as_mama(db, user)
  id = tx.new_id()
  if db.families.has(id) or db.requests.has(id) { panic("a new id is no account's") }
  add_child(edit db, id, Child { mama_id: mama.id, name, is_little: true, joined_at: tx.now })
  id
}

fn add_child(edit db: State, id: Str, take child: Child) {
  if db.children.count_by(it => it.mama, child.mama_id) >= max_children {
    fail calls.invalid("A family can have up to {max_children} children here.")
  }

  boxes.hold_tie_order(edit db, child.mama_id, id)
  db.children.insert(id, child)
}

// Their wishes go, but what she has already bought for them stays in the box.
export mutation remove(user: User, edit db: State, id: Text) {
  mama = access.as_mama(db, user)

  // She may have done it already, on another device. Refusing someone else's child would tell her
  // that they've since joined a family.
  if not access.is_her_child(db, mama, id) { return }
  boxes.hold_tie_order(edit db, mama.id, id)
  db.children.remove(id)
  boxes.refill(edit db, mama.id)
}
