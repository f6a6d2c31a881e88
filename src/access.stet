// Who may see and do what. Queries and mutations ask these functions, and don't test the caller
// themselves. No export takes a family's id, so a caller can only ever reach their own.
import calls
import server/backend { User }
import ./rows { Child, Request }
import ./state { State }

pub type Role = newcomer | waiting | child | mama

// Where someone stands. Anyone may know this much about themselves.
pub data Standing { role: Role, family_name: Text = "" }

pub fn standing(db: State, user: User) -> Standing {
  (role, mama_id) = role_and_mama(db, user)
  Standing { role, family_name: db.families.get(mama_id)?.name else "" }
}

fn role_and_mama(db: State, user: User) -> (Role, Text) {
  if db.families.has(user.id) { return (:mama, user.id) }
  if db.children.get(user.id) is some(child) { return (:child, child.mama_id) }
  if db.requests.get(user.id) is some(asking) { return (:waiting, asking.mama_id) }
  (:newcomer, "")
}

// A caller who is the Mama of a family. Only this module can make one.
pub check Mama { pub readonly id: Text }

pub fn as_mama(db: State, user: User) -> Mama {
  claim succeeds == db.families.has(user.id)
  claim if succeeds { result.id == user.id }

  if not db.families.has(user.id) { fail calls.forbidden("Only Mama can do that.") }
  Mama { id: user.id }
}

pub fn her_child(db: State, mama: Mama, id: Str) -> Child {
  if db.children.get(id) is some(child) and child.mama_id == mama.id { return child }
  fail calls.not_found("That child isn't in your family.")
}

pub fn request_to(db: State, mama: Mama, id: Str) -> Request {
  if db.requests.get(id) is some(asking) and asking.mama_id == mama.id { return asking }
  fail calls.not_found("They're no longer asking to join.")
}
