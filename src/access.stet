// Who may see and do what. Queries and mutations ask these functions, and don't test the caller
// themselves. No export takes a family's id, so a caller can only ever reach their own.
import calls
import server/backend { User }
import ../share/gifts { BoxSettings, Gift }
import ../share/money { Limits }
import ./rows { Child, Request }
import ./state { State }

pub type Role = newcomer | waiting | child | mama

// Where someone stands. Anyone may know this much about themselves.
pub data Standing { role: Role, family_name: Text = "" }

pub fn standing(db: State, user: User) -> Standing {
  (role, mama_id) = role_and_mama(db, user)
  if role == :newcomer { return Standing { role } }
  Standing { role, family_name: db.families.get(mama_id)?.name else "" }
}

fn role_and_mama(db: State, user: User) -> (Role, Text) {
  if db.families.has(user.id) { return (:mama, user.id) }
  if db.children.get(user.id) is some(child) { return (:child, child.mama_id) }
  if db.requests.get(user.id) is some(asking) { return (:waiting, asking.mama_id) }
  (:newcomer, "")
}

// A caller who is the Mama of a family. Only this module can make one.
pub check Mama { pub readonly id: Text }

pub fn as_mama(db: State, user: User) -> Mama {
  claim succeeds == db.families.has(user.id)
  claim if succeeds { result.id == user.id }

  if not db.families.has(user.id) { fail calls.forbidden("Only Mama can do that.") }
  Mama { id: user.id }
}

// A caller who is in a family, as its Mama or as a child whom she has let in.
pub check Relative { id: Text, pub readonly mama_id: Text, is_mama: Bool }

pub fn as_relative(db: State, user: User) -> Relative {
  (role, mama_id) = role_and_mama(db, user)
  match role {
    :mama | :child => Relative { id: user.id, mama_id, is_mama: role == :mama }
    :waiting => fail calls.forbidden("Mama hasn't let you in yet.")
    :newcomer => fail calls.forbidden("You aren't in a family yet.")
  }
}

// Only Mama is sent any amount.
pub fn visible_gifts(relative: Relative, gifts: [Gift]) -> List<Gift> {
  if relative.is_mama { gifts } else { gifts.map(gift => gift.unpriced()) }
}

pub fn visible_settings(relative: Relative, settings: BoxSettings) -> BoxSettings {
  if relative.is_mama { settings } else { BoxSettings { ..settings, limits: Limits {} } }
}

// The page is sent this answer too, so it offers only what the server would allow.
pub fn keeps_list(relative: Relative, child_id: Str, child: Child) -> Bool {
  child.keeper(child_id) == relative.id
}

pub fn list_to_edit(db: State, user: User, child_id: Str) -> Child {
  claim if succeeds {
    if result.is_little { result.mama_id == user.id } else { child_id == user.id }
  }

  relative = as_relative(db, user)
  child = child_in(db, relative.mama_id, child_id)
  if keeps_list(relative, child_id, child) { return child }
  fail calls.forbidden(
    "Only {if child.is_little { "Mama" } else { child.name }} can change that list."
  )
}

pub fn is_her_child(db: State, mama: Mama, id: Str) -> Bool {
  db.children.get(id)?.mama_id == mama.id
}

fn child_in(db: State, mama_id: Str, id: Str) -> Child {
  if db.children.get(id) is some(child) and child.mama_id == mama_id { return child }
  fail calls.not_found("That child isn't in your family.")
}

pub fn request_to(db: State, mama: Mama, id: Str) -> Request {
  if db.requests.get(id) is some(asking) and asking.mama_id == mama.id { return asking }
  fail calls.not_found("They're no longer asking to join.")
}
