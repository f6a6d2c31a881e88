// Who may see and do what. Queries and mutations ask these functions, and don't test the caller
// themselves.
import server/backend { User }
import ./state { State }

pub type Role = newcomer | mama

// Where someone stands. Anyone may know this much about themselves.
pub data Standing { role: Role, family_name: Text = "" }

pub fn standing(db: State, user: User) -> Standing {
  family = db.families.get(user.id) else return Standing { role: :newcomer }
  Standing { role: :mama, family_name: family.name }
}
