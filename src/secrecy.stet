// A proof that the surprises stay secret. Nothing calls this.
import server/backend { User }
import server/private_rows { Private }
import ./boxes
import ./children
import ./family
import ./rows { Surprises }
import ./sending
import ./state { State }
import ./surprises
import ./things
import ./wishes

type Outcome<T, E> = replied(T) | refused(E)

fn outcome<T, E>(ask: fn() -> T fails E) -> Outcome<T, E> {
  :replied(ask() catch failure { return :refused(failure) })
}

// Whatever is done to the surprises of any box, a child's queries give the same replies and
// refusals as before.
pub fn children_cannot_tell(
  edit db: State,
  user: User,
  list_id: Text,
  number: Int,
  box: (Text, Int),
  other: Private<Surprises>,
) -> ProofOnly<Bool> fails nothing {
  claim result

  if db.families.has(user.id) { return proof_only(true) }
  before = (
    outcome(() => boxes.current(user, db)),
    outcome(() => wishes.choices(user, db, list_id)),
    outcome(() => sending.past_boxes(user, db)),
    outcome(() => family.me(user, db)),
    outcome(() => children.roster(user, db)),
    outcome(() => things.list(user, db)),
    outcome(() => surprises.list(user, db)),
    outcome(() => surprises.in_box(user, db, number)),
  )
  db.surprises.put(box, other)
  after = (
    outcome(() => boxes.current(user, db)),
    outcome(() => wishes.choices(user, db, list_id)),
    outcome(() => sending.past_boxes(user, db)),
    outcome(() => family.me(user, db)),
    outcome(() => children.roster(user, db)),
    outcome(() => things.list(user, db)),
    outcome(() => surprises.list(user, db)),
    outcome(() => surprises.in_box(user, db, number)),
  )
  proof_only(identical(before, after))
}
