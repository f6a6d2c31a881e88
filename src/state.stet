// What the server saves, and the rules that every change has to follow. Rows are held in memory,
// and each change is synced to a log on disk before the reply is sent.
import server/members
import server/saved_state
import server/store
import ../share/words { Name }

// Children ask to join by giving `code`.
pub data Family { name: Name, code: Text }

pub data FamilyIndexes { code: store.Index<Text> }

pub FamilyIndexes is store.Indexes<Text, Family> {
  fn add_keys(edit self, _mama_id: Text, family: Family) { @code.add_unique(family.code) }
}

// A family has no id of its own. It goes by the id of Mama's account.
pub type State {
  // By account.
  pub names: store.Table<Text, Name> = store.Table(),
  // By Mama.
  pub families: store.Table<Text, Family, store.InMemory, FamilyIndexes> = store.Table(),
}

pub State is store.Tables

pub const database = saved_state.Database<State>.new()

// Users sign in with an email address that they've shown is theirs. Their session is in a cookie.
pub const store_options: saved_state.Options = saved_state.Options {
  members: members.Options { token_transport: :cookie, names: :confirmed_emails },
}

pub State is saved_state.Stored {
  keeps_members = true
  keeps_jobs = true

  // This runs after every change, and if a rule is broken, nothing is saved. `proved require` also
  // has the prover show that no mutation can break it.
  fn rules(before: State, after: State, edit tx: saved_state.Tx) {
    State { names, families } = after

    only_own_name = names.all_changes(before.names, (id, _, _) => id == tx.user_id)
    tx.guard_rule("nobody sets someone else's name", only_own_name)

    only_mama = families.all_changes(before.families, (id, _, _) => id == tx.user_id)
    kept_only_mama = tx.keeps_rule("only Mama changes what's hers", only_mama)
    proved require kept_only_mama
  }
}
