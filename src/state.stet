// What the server saves, and the rules that every change has to follow. Rows are held in memory,
// and each change is synced to a log on disk before the reply is sent.
part rules, surprise_rules

import calls
import server/members
import server/private_rows { Private }
import server/saved_state
import server/store
import ../share/gifts { BoxSettings, Gift, Thing, are_same_gifts, copies }
import ../share/words { Name }
import ./access { Mama }
import ./fairness { all_boxes_are_fair }
import ./invariants { every_wish_has_its_thing, no_list_has_repeats, nobody_is_in_two_families }
import ./rows {
  Child, ChildIndexes, Family, FamilyIndexes, OpenBox, Request, RequestIndexes, SentBox, Surprise,
  Surprises,
}

// A family has no id of its own. It goes by the id of Mama's account.
pub type State {
  // By account.
  pub names: store.Table<Text, Name> = store.Table(),
  pub requests: store.Table<Text, Request, store.InMemory, RequestIndexes> = store.Table(),
  pub children: store.Table<Text, Child, store.InMemory, ChildIndexes> = store.Table(),
  // By Mama.
  pub families: store.Table<Text, Family, store.InMemory, FamilyIndexes> = store.Table(),
  pub readonly boxes: store.Table<Text, OpenBox> = store.Table(),
  // By Mama and id.
  pub things: store.Table<(Text, Text), Thing> = store.Table(),
  // By Mama and box number.
  pub sent_boxes: store.Table<(Text, Int), SentBox> = store.Table(),
  surprises: store.Table<(Text, Int), Private<Surprises>> = store.Table(),
}

pub State is store.Tables

pub type Children = store.Table<Text, Child, store.InMemory, ChildIndexes>
pub type Things = store.Table<(Text, Text), Thing>

pub fn State.family(self, mama_id: Str) -> Family {
  @families.get(mama_id) else panic("a family isn't deleted while anyone is in it")
}

pub fn State.open_box(self, mama_id: Str) -> OpenBox {
  @boxes.get(mama_id) else panic("a family always has an open box")
}

// The box that Mama was looking at, so that a request that arrives late doesn't count in the next.
pub fn State.box_still_open(self, mama: Mama, box_number: Int) -> OpenBox {
  box = @open_box(mama.id)
  if box.number != box_number { fail calls.invalid("That box has been closed.") }
  box
}

pub fn State.add_first_box(edit self, mama_id: Str) {
  if @surprises.has((mama_id, 1)) { panic("a deleted family's surprises go with it") }
  @boxes.insert(mama_id, OpenBox {})
}

// Saves a box, which has to keep its purchases for as long as it's open.
pub fn State.save_box(edit self, mama_id: Str, take box: OpenBox) {
  proved require if @boxes.row(mama_id) is some(was) and was.number == box.number {
    is_permutation(was.bought(), box.bought())
  }

  @boxes.put(mama_id, box)
}

// These three are the only ways to change an open box's purchases, and each requires the change
// that it's named for. They're separate so that main.stet can leave each to its own mutation.
pub fn State.save_tick(edit self, mama_id: Str, take box: OpenBox) {
  proved require @boxes.row(mama_id) is some(was) and (is_tick(was, box) or is_untick(was, box))

  @boxes.put(mama_id, box)
}

pub fn State.save_bought_anyway(edit self, mama_id: Str, take box: OpenBox) {
  proved require @boxes.row(mama_id) is some(was) and adds_one(self, mama_id, was, box.bought())

  @boxes.put(mama_id, box)
}

pub fn State.save_correction(edit self, mama_id: Str, take box: OpenBox) {
  proved require @boxes.row(mama_id) is some(was) and corrects_one(was.bought(), box.bought())

  @boxes.put(mama_id, box)
}

pub fn State.remove_first_box(edit self, mama: Mama) {
  @surprises.remove((mama.id, 1))
  @boxes.remove(mama.id)
}

// The table is private, so this is the only way for an export to learn anything of it, even a
// count.
pub fn State.her_surprises(self, mama: Mama, box_number: Int) -> List<Surprise> {
  claim result.is_empty() or @surprises.get((mama.id, box_number))?.owner == mama.id
  claim identical(result, surprises_in(self, mama.id, box_number))

  stored = @surprises.get((mama.id, box_number)) else return []
  stored.read(private_rows.read_as(mama.id))?.planned else []
}

pub fn State.save_surprises(edit self, key: (Text, Int), take surprises: Private<Surprises>) {
  @surprises.put(key, surprises)
}

pub spec fn State.differs_only_in_surprises(self, other: State) -> Bool {
  identical(self, State { ..other, surprises: @surprises })
}

// A family's children and their ids, in the order that they joined.
pub fn State.children_of(self, mama_id: Str) -> List<(Text, Child)> {
  claim every (id, child) in result { @children.row(id) == child and child.mama_id == mama_id }
  claim every id: Text {
    if @children.row(id) is some(child) and child.mama_id == mama_id { result.has((id, child)) }
  }

  claim result.all_distinct(((id, _)) => id)
  claim every at in 1..result.size {
    (result[at - 1].1.joined_at, result[at - 1].0) < (result[at].1.joined_at, result[at].0)
  }

  @children
    .all_with_key(it => it.mama, mama_id)
    .to_list()
    .sorted_by(((_, child)) => child.joined_at)
}

// A family's things and their ids.
pub fn State.things_of(self, mama_id: Str) -> List<(Text, Thing)> {
  claim every (id, thing) in result { @things.row((mama_id, id)) == thing }
  claim every id: Text {
    if @things.row((mama_id, id)) is some(thing) { result.has((id, thing)) }
  }

  claim every at in 1..result.size { result[at - 1].0 < result[at].0 }

  @things.all().under(mama_id).to_list().map(((key, thing)) => (key.1, thing))
}

// The same without their prices, for the wish lists.
pub fn State.unpriced_things_of(self, mama_id: Str) -> List<(Text, Thing)> {
  claim every (id, thing) in result { @things.row((mama_id, id))?.unpriced() == thing }
  claim every id: Text {
    if @things.row((mama_id, id)) is some(thing) { result.has((id, thing.unpriced())) }
  }

  claim every at in 1..result.size { result[at - 1].0 < result[at].0 }

  @things_of(mama_id).map(((id, thing)) => (id, thing.unpriced()))
}

// Those who are asking to join a family, and their ids.
pub fn State.requests_to(self, mama_id: Str) -> List<(Text, Request)> {
  claim every (id, asking) in result { @requests.row(id) == asking and asking.mama_id == mama_id }
  claim every id: Text {
    if @requests.row(id) is some(asking) and asking.mama_id == mama_id { result.has((id, asking)) }
  }

  claim every at in 1..result.size { result[at - 1].0 < result[at].0 }

  @requests.all_with_key(it => it.mama, mama_id).to_list()
}

pub fn State.thing(self, mama_id: Str, id: Str) -> Thing {
  @things.get((mama_id, id)) else fail calls.not_found("That's no longer one of Mama's things.")
}

pub const database = saved_state.Database<State>.new()

// Users sign in with an email address that they've shown is theirs. Their session is in a cookie.
pub const store_options: saved_state.Options = saved_state.Options {
  members: members.Options { token_transport: :cookie, names: :confirmed_emails },
}

pub State is saved_state.Stored {
  keeps_members = true
  keeps_jobs = true

  // This runs after every change, and if a rule is broken, nothing is saved. `proved require` also
  // has the prover show that no mutation can break it.
  fn rules(before: State, after: State, edit tx: saved_state.Tx) {
    // A new table won't compile until it's listed here, which is a reminder to give it a rule.
    State {
      names,
      sent_boxes,
      boxes: _,
      surprises: _,
      requests: _,
      children: _,
      families: _,
      things: _,
    } = after

    only_own_name = names.all_changes(before.names, (id, _, _) => id == tx.user_id)
    kept_names = tx.keeps_rule("nobody sets someone else's name", only_own_name)
    proved require kept_names

    kept_only_mama = tx.keeps_rule(
      "only Mama changes what's hers",
      only_mama_changes_hers(before, after, tx.user_id),
    )
    proved require kept_only_mama

    kept_asking = tx.keeps_rule(
      "people ask for themselves, and their Mama answers",
      asks_for_self(before, after, tx.user_id),
    )
    proved require kept_asking

    kept_joining = tx.keeps_rule(
      "only Mama lets in a child who has asked, or removes one",
      joins_by_consent(before, after, tx.user_id),
    )
    proved require kept_joining

    kept_lists = tx.keeps_rule(
      "children edit only their own lists",
      edits_only_own_list(before, after, tx.user_id),
    )
    proved require kept_lists

    kept_settings =
      tx.keeps_rule("only Mama sets up the box", only_mama_sets_up(before, after, tx.user_id))
    proved require kept_settings

    kept_bought = tx.keeps_rule(
      "something bought stays in until Mama unticks it",
      bought_stays_in(before, after, tx.user_id),
    )
    proved require kept_bought

    kept_still = tx.keeps_rule("words and ticks move nothing", words_move_nothing(before, after))
    proved require kept_still

    kept_history = tx.keeps_rule(
      "a closed box never changes",
      sent_boxes.all_old_rows(before.sent_boxes, _ => false)
        and only_open_surprises_change(before, after),
    )
    proved require kept_history

    kept_order = tx.keeps_rule("each box follows the last", boxes_follow_in_order(before, after))
    proved require kept_order

    kept_surprises = tx.keeps_rule(
      "a bought surprise stays in until Mama unticks it",
      bought_surprises_stay_in(before, after),
    )
    proved require kept_surprises

    kept_unsent = tx.keeps_rule(
      "closing sends the bought surprises, and carries the others over",
      surprises_carry_over(before, after),
    )
    proved require kept_unsent

    // These are true of a new store, and every change keeps them true.
    if not tx.skips_proof {
      proved require if all_surprises_fit(before) { all_surprises_fit(after) }
      proved require if nobody_is_in_two_families(before) { nobody_is_in_two_families(after) }
      proved require if no_list_has_repeats(before) { no_list_has_repeats(after) }
      proved require if every_wish_has_its_thing(before) { every_wish_has_its_thing(after) }
      proof fairness.still_boxes_stay_fair(before, after)
      proved require if all_boxes_are_fair(before)
          and no_list_has_repeats(before)
          and every_wish_has_its_thing(before) {
        all_boxes_are_fair(after)
      }
    }
  }

  // These are about all the rows, so a release also tests them on the data that it starts with.
  fn invariants(before: State, after: State, edit checks: saved_state.Checks) {
    never_overflows = after.boxes.all_new_values(
      before.boxes,
      box => box.gifts.sum(gift => gift.size) + box.settings.surprise_room <= box.settings.space,
      fits => fits,
    )
    kept_space = checks.keeps_rule("a box never holds more than its space", never_overflows)
    proved require kept_space

    never_overspends =
      after.boxes.all_new_values(before.boxes, box => box.plans_no_overspending(), holds => holds)
    kept_limits = checks.keeps_rule("a box never plans overspending", never_overspends)
    proved require kept_limits

    // `rules` proves that no mutation breaks these three.
    checks.guard_rule(
      "the surprises fit in the room kept for them",
      surprises_still_fit(before, after),
    )
    checks.guard_rule(
      "nobody is in two families",
      invariants.nobody_joins_two_families(before, after),
    )
    checks.guard_rule(
      "a thing is on a list at most once",
      invariants.no_list_gets_repeats(before, after),
    )
  }
}

pub proof fn a_new_store_is_valid() {
  claim all_surprises_fit(State {})
  claim nobody_is_in_two_families(State {})
  claim no_list_has_repeats(State {})
  claim every_wish_has_its_thing(State {})
  claim all_boxes_are_fair(State {})
}
