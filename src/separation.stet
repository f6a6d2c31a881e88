// Proofs that families can't see one another. Nothing calls these.
part proofs/separation

import calls { Edit, Seen }
import server/backend { Tx, User }
import ../share/gifts { Gift }
import ../share/money { Amount }
import ../share/words { Note }
import ./children
import ./replies { outcome, all_replies }
import ./shopping { LeftOut }
import ./state { State }
import ./wishes

// The family that someone is the Mama of, or has been let into. This doesn't ask access.stet, or a
// mistake there would be in the proof too.
spec fn family_of(db: State, id: Text) -> Text? {
  if db.families.row(id) is not none { id } else { db.children.row(id)?.mama_id }
}

// Whether two stores agree on this person and their family. All other rows may differ. Someone who
// has only asked to join may know the family's name.
spec fn look_alike(one: State, other: State, id: Text) -> Bool {
  one.names.row(id) == other.names.row(id)
    and one.families.row(id) == other.families.row(id)
    and one.children.row(id) == other.children.row(id)
    and one.requests.row(id) == other.requests.row(id)
    and (if one.requests.row(id) is some(asking) {
      one.families.row(asking.mama_id)?.name == other.families.row(asking.mama_id)?.name
    })
    and if family_of(one, id) is some(mama_id) { agree_on_family(one, other, mama_id) }
}

spec fn agree_on_family(one: State, other: State, mama_id: Text) -> Bool {
  one.families.row(mama_id) == other.families.row(mama_id)
    and one.boxes.row(mama_id) == other.boxes.row(mama_id)
    and (every id: Text {
      one.things.row((mama_id, id)) == other.things.row((mama_id, id))
    })
    and (every number: Int {
      one.sent_boxes.row((mama_id, number)) == other.sent_boxes.row((mama_id, number))
    })
    and (every number: Int {
      state.surprises_in(one, mama_id, number) == state.surprises_in(other, mama_id, number)
    })
    and (every id: Text {
      if one.children.row(id)?.mama_id == mama_id or other.children.row(id)?.mama_id == mama_id {
        one.children.row(id) == other.children.row(id)
      }
    })
    and every id: Text {
      if one.requests.row(id)?.mama_id == mama_id or other.requests.row(id)?.mama_id == mama_id {
        one.requests.row(id) == other.requests.row(id)
      }
    }
}

// Whatever is saved about other families and people, each query gives the same reply or refusal.
pub fn queries_show_only_their_family(
  one: State,
  other: State,
  user: User,
  list_id: Text,
  number: Int,
) -> ProofOnly<Bool> fails nothing {
  claim result

  spec are_alike = look_alike(one, other, user.id)
  spec mama_id = family_of(one, user.id) else ""
  proof same_children(one, other, mama_id)
  proof same_requests(one, other, mama_id)
  proof same_things(one, other, mama_id)
  (first, second) =
    (all_replies(one, user, list_id, number), all_replies(other, user, list_id, number))
  prove if are_alike { identical(first.box, second.box) }
  prove if are_alike { identical(first.choices, second.choices) }
  prove if are_alike { identical(first.past_box, second.past_box) }
  prove if are_alike { identical(first.last_box, second.last_box) }
  prove if are_alike { identical(first.me, second.me) }
  prove if are_alike { identical(first.roster, second.roster) }
  prove if are_alike { identical(first.things, second.things) }
  prove if are_alike { identical(first.surprises, second.surprises) }
  prove if are_alike { identical(first.surprises_in_box, second.surprises_in_box) }
  proof_only(if are_alike { identical(first, second) })
}

// Each mutation that's given a person's id. Any other id is only looked up within the family.
pub type Mutation =
  | let_in
  | turn_down
  | remove_child
  | add_wish(Text)
  | move_wish(Text, Text?)
  | set_note(Text, Edit<Note>)
  | remove_wish(Text)
  | set_bought(Int, Gift, Bool)
  | buy_anyway(Int, LeftOut)
  | correct_price(Int, Text, Edit<Amount?>)

fn run(edit db: State, edit tx: Tx, user: User, id: Text, call: Mutation) {
  match call {
    :let_in => children.let_in(user, edit db, edit tx, id)
    :turn_down => children.turn_down(user, edit db, id)
    :remove_child => children.remove(user, edit db, id)
    :add_wish(thing_id) => wishes.add(user, edit db, id, thing_id)
    :move_wish(thing_id, before) => wishes.move(user, edit db, id, thing_id, before)
    :set_note(thing_id, change) => { _ = wishes.set_note(user, edit db, id, thing_id, change) }
    :remove_wish(thing_id) => wishes.remove(user, edit db, id, thing_id)
    :set_bought(number, gift, is_bought) => {
      shopping.set_bought(user, edit db, number, Seen.of(Gift { ..gift, child_id: id }), is_bought)
    }
    :buy_anyway(number, wish) => {
      gift = Gift { ..wish.gift, child_id: id }
      shopping.buy_anyway(user, edit db, number, Seen.of(LeftOut { ..wish, gift }))
    }
    :correct_price(number, thing_id, change) => {
      _ = shopping.correct_price(user, edit db, number, id, thing_id, change)
    }
  }
}

// Naming someone from outside the family tells nothing about them, not even that they exist.
pub fn mutations_tell_nothing_of_strangers(
  edit one: State,
  edit other: State,
  edit tx: Tx,
  user: User,
  id: Text,
  call: Mutation,
) -> ProofOnly<Bool> fails nothing {
  claim result

  spec is_stranger = look_alike(one, other, user.id)
    and if family_of(one, user.id) is some(mama_id) {
      one.children.row(id)?.mama_id != mama_id and one.requests.row(id)?.mama_id != mama_id
    }

  first = outcome(() => run(edit one, edit tx, user, id, call))
  second = outcome(() => run(edit other, edit tx, user, id, call))
  prove if is_stranger and call is :set_bought(_, _, _) { identical(first, second) }
  prove if is_stranger and call is :buy_anyway(_, _) { identical(first, second) }
  proof_only(if is_stranger { identical(first, second) })
}
