// What the server saves, and the rules that every change has to follow. Rows are held in memory,
// and each change is synced to a log on disk before the reply is sent.
import calls
import server/members
import server/private_rows { Private }
import server/saved_state
import server/store
import ../share/gifts { Thing }
import ../share/words { Name }
import ./rows {
  Child, ChildIndexes, Family, FamilyIndexes, OpenBox, Request, RequestIndexes, Surprises,
}

// A family has no id of its own. It goes by the id of Mama's account.
pub type State {
  // By account.
  pub names: store.Table<Text, Name> = store.Table(),
  pub requests: store.Table<Text, Request, store.InMemory, RequestIndexes> = store.Table(),
  pub children: store.Table<Text, Child, store.InMemory, ChildIndexes> = store.Table(),
  // By Mama.
  pub families: store.Table<Text, Family, store.InMemory, FamilyIndexes> = store.Table(),
  pub boxes: store.Table<Text, OpenBox> = store.Table(),
  // By Mama and id.
  pub things: store.Table<(Text, Text), Thing> = store.Table(),
  // By Mama and box number.
  pub surprises: store.Table<(Text, Int), Private<Surprises>> = store.Table(),
}

pub State is store.Tables

pub fn State.family(self, mama_id: Str) -> Family {
  @families.get(mama_id) else panic("a family isn't deleted while anyone is in it")
}

pub fn State.open_box(self, mama_id: Str) -> OpenBox {
  @boxes.get(mama_id) else panic("a family always has an open box")
}

// A family's children and their ids, in the order that they joined.
pub fn State.children_of(self, mama_id: Str) -> List<(Text, Child)> {
  @children
    .all_with_key(it => it.mama, mama_id)
    .to_list()
    .sorted_by(((_, child)) => child.joined_at)
}

// A family's things and their ids.
pub fn State.things_of(self, mama_id: Str) -> List<(Text, Thing)> {
  @things.all().under(mama_id).map(row => (row.key().1, row.value()))
}

pub fn State.thing(self, mama_id: Str, id: Str) -> Thing {
  @things.get((mama_id, id)) else fail calls.not_found("That's no longer one of Mama's things.")
}

pub const database = saved_state.Database<State>.new()

// Users sign in with an email address that they've shown is theirs. Their session is in a cookie.
pub const store_options: saved_state.Options = saved_state.Options {
  members: members.Options { token_transport: :cookie, names: :confirmed_emails },
}

pub State is saved_state.Stored {
  keeps_members = true
  keeps_jobs = true

  // This runs after every change, and if a rule is broken, nothing is saved. `proved require` also
  // has the prover show that no mutation can break it.
  fn rules(before: State, after: State, edit tx: saved_state.Tx) {
    State { names, requests, children, families, boxes, things, surprises } = after

    only_own_name = names.all_changes(before.names, (id, _, _) => id == tx.user_id)
    tx.guard_rule("nobody sets someone else's name", only_own_name)

    only_mama = families.all_changes(before.families, (id, _, _) => id == tx.user_id)
      and things.all_changes(before.things, (key, _, _) => key.0 == tx.user_id)
      and surprises.all_changes(before.surprises, (key, _, _) => key.0 == tx.user_id)
    kept_only_mama = tx.keeps_rule("only Mama changes what's hers", only_mama)
    proved require kept_only_mama

    asks_for_self = requests.all_changes(before.requests, (id, was, now) => {
      id == tx.user_id or (now is none and was?.mama_id == tx.user_id)
    })

    kept_asking = tx.keeps_rule("people ask for themselves, and their Mama answers", asks_for_self)
    proved require kept_asking

    joins_by_consent = children.all_changes(before.children, (id, was, now) => match (was, now) {
      (none, some(child)) => child.mama_id == tx.user_id
        and (child.is_little or before.requests.get(id)?.mama_id == tx.user_id)
      (some(child), none) => child.mama_id == tx.user_id
      else => was?.mama_id == now?.mama_id and was?.is_little == now?.is_little
    })

    kept_joining =
      tx.keeps_rule("only Mama lets in a child who has asked, or removes one", joins_by_consent)
    proved require kept_joining

    only_own_list = children.all_changes(before.children, (id, was, now) => {
      child = now else return true
      child.wishes == (was?.wishes else [])
        or tx.user_id == if child.is_little { child.mama_id } else { id }
    })

    kept_lists = tx.keeps_rule("children edit only their own lists", only_own_list)
    proved require kept_lists

    // A child's wishes change what's chosen, and nothing else about the box.
    only_chooses = boxes.all_changes(before.boxes, (mama_id, was, now) => {
      mama_id == tx.user_id
        or (children.get(tx.user_id)?.mama_id == mama_id
          and was?.number == now?.number
          and was?.settings == now?.settings)
    })

    kept_settings = tx.keeps_rule("only Mama sets up the box", only_chooses)
    proved require kept_settings

    // Mama reorders the little ones' lists, so even she can't change both a list and the purchases.
    lists_are_unchanged = children.all_changes(before.children, (_, _, _) => false)
    bought_stays = boxes.all_changes(before.boxes, (mama_id, was, now) => {
      was?.bought() == now?.bought() or (mama_id == tx.user_id and lists_are_unchanged)
    })

    kept_bought = tx.keeps_rule("something bought stays in until Mama unticks it", bought_stays)
    proved require kept_bought

    // Only Mama can change her surprises or their room, so hers are the only ones to look at.
    surprises_fit = if boxes.get(tx.user_id) is some(box)
        and surprises.get((tx.user_id, box.number)) is some(stored) {
      stored.read(private_rows.read_as(tx.user_id)) is some(hers)
        and hers.planned.sum(surprise => surprise.size) <= box.settings.surprise_room
    } else {
      true
    }

    tx.guard_rule("the surprises fit in the room kept for them", surprises_fit)
  }

  // These are about all the rows, so a release also tests them on the data that it starts with.
  fn invariants(before: State, after: State, edit checks: saved_state.Checks) {
    never_overflows = after.boxes.all_new_values(
      before.boxes,
      box => box.gifts.sum(gift => gift.size) + box.settings.surprise_room <= box.settings.space,
      fits => fits,
    )
    kept_space = checks.keeps_rule("a box never holds more than its space", never_overflows)
    proved require kept_space
  }
}
