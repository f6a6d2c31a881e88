// Starting a family, and finding out where one stands.
import calls
import server/backend { After, Tx, User }
import ../share/words { Name }
import ./access { Role }
import ./family_code
import ./state { Family, State }

pub data Me { id: Text, name: Text, role: Role, family_name: Text }

export query me(user: User, db: State) -> Me {
  access.Standing { role, family_name } = access.standing(db, user)
  Me { id: user.id, name: db.names.get(user.id) else "", role, family_name }
}

// Whoever starts a family is its Mama. Its code is drawn before the transaction, which is `save`.
export mutation start(_user: User, name: Name) -> After<NewFamily, ()> {
  After(NewFamily { name, code: family_code.random() })
}

data NewFamily { name: Name, code: Text }

NewFamily is backend.Change {
  fn save(self, user: User, edit db: State, edit _tx: Tx) {
    if access.standing(db, user).role != :newcomer {
      fail calls.invalid("You're already in a family.")
    }

    db.families.put(user.id, Family { name: @name, code: @code })
  }
}
