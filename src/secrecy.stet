// Proofs that the surprises stay secret. Nothing calls these. main.stet lists the only exports that
// can read the surprises, so those are all that have to be covered here.
import calls { Edit, Seen }
import server/backend { Tx, User }
import server/private_rows { Private }
import ../share/gifts { BoxSettings, Liters }
import ../share/words { Name, Note }
import ./boxes
import ./family
import ./replies { all_replies }
import ./rows { Surprise, Surprises }
import ./sending { Closing }
import ./state { State }
import ./surprises

// Whatever is done to the surprises of any box, a child's queries give the same replies and
// refusals as before.
pub fn children_cannot_tell(
  edit db: State,
  user: User,
  list_id: Text,
  number: Int,
  box: (Text, Int),
  other: Private<Surprises>,
) -> ProofOnly<Bool> fails nothing {
  claim result

  if db.families.has(user.id) { return proof_only(true) }
  before = all_replies(db, user, list_id, number)
  db.save_surprises(box, other)
  after = all_replies(db, user, list_id, number)
  proof_only(identical(before, after))
}

// Each mutation that can read the surprises, with its arguments.
pub type Mutation =
  | add(Name, Liters, Note)
  | set_bought(Text, Int, Bool)
  | remove(Seen<Surprise>)
  | change_settings(Edit<BoxSettings>)
  | close(Seen<Closing>)
  | delete_family

fn run(edit db: State, edit tx: Tx, user: User, call: Mutation) {
  match call {
    :add(name, size, note) => surprises.add(user, edit db, edit tx, name, size, note)
    :set_bought(id, number, is_bought) => surprises.set_bought(user, edit db, id, number, is_bought)
    :remove(seen) => surprises.remove(user, edit db, seen)
    :change_settings(change) => { _ = boxes.change_settings(user, edit db, change) }
    :close(seen) => sending.close(user, edit db, edit tx, seen)
    :delete_family => family.delete(user, edit db)
  }
}

// A child who tries one always gets the very same refusal.
pub fn children_are_refused(
  edit db: State,
  edit tx: Tx,
  user: User,
  call: Mutation,
) -> ProofOnly<Bool> fails nothing {
  claim result

  if db.families.has(user.id) { return proof_only(true) }
  run(edit db, edit tx, user, call) catch refusal {
    return proof_only(
      refusal is calls.CallError(error)
        and identical(error, calls.forbidden("Only Mama can do that."))
    )
  }

  proof_only(false)
}

// ## Nothing about the surprises is copied to where a child could read it
// `family.delete` needs no proof here, since it leaves no child to read anything.

pub fn planning_leaves_no_trace(
  edit db: State,
  edit tx: Tx,
  user: User,
  call: Mutation,
) -> ProofOnly<Bool> fails nothing {
  claim result

  if call is :change_settings(_) | :close(_) | :delete_family { return proof_only(true) }
  run(edit db, edit tx, user, call) catch _ { return proof_only(true) }
  proof_only(db.differs_only_in_surprises(old db))
}

pub fn resizing_leaves_no_trace(
  edit one: State,
  edit other: State,
  user: User,
  change: Edit<BoxSettings>,
) -> ProofOnly<Bool> fails nothing {
  claim result

  spec were_alike = one.differs_only_in_surprises(other)
  _ = boxes.change_settings(user, edit one, change) catch _ { return proof_only(true) }
  _ = boxes.change_settings(user, edit other, change) catch _ { return proof_only(true) }
  proof_only(not were_alike or one.differs_only_in_surprises(other))
}

pub fn closing_leaves_no_trace(
  edit one: State,
  edit other: State,
  edit tx: Tx,
  user: User,
  seen: Seen<Closing>,
) -> ProofOnly<Bool> fails nothing {
  claim result

  spec were_alike = one.differs_only_in_surprises(other)
  sending.close(user, edit one, edit tx, seen) catch _ { return proof_only(true) }
  sending.close(user, edit other, edit tx, seen) catch _ { return proof_only(true) }
  proof_only(not were_alike or one.differs_only_in_surprises(other))
}
