// What every query tells one person, for the proofs in secrecy.stet, hidden_amounts.stet and
// separation.stet to compare.
import calls { CallError }
import error
import server/backend { User }
import ./boxes { CurrentBox }
import ./children { Roster }
import ./family { Me }
import ./rows { SentBox, Surprise }
import ./sending { PastBox }
import ./state { State }
import ./surprises
import ./things { ListedThing }
import ./wishes

pub type Outcome<T> = replied(T) | refused(CallError) | failed(error.Error)

pub fn outcome<T>(ask: fn() -> T fails CallError | error.Error) -> Outcome<T> {
  :replied(ask() catch failure {
    return match failure {
      CallError(refusal) => :refused(refusal)
      error.Error(problem) => :failed(problem)
    }
  })
}

pub data Replies {
  box: Outcome<CurrentBox>,
  choices: Outcome<List<ListedThing>>,
  past_box: Outcome<PastBox?>,
  last_box: Outcome<PastBox?>,
  me: Outcome<Me>,
  roster: Outcome<Roster>,
  things: Outcome<List<ListedThing>>,
  surprises: Outcome<List<Surprise>>,
  surprises_in_box: Outcome<List<Surprise>>,
}

pub fn all_replies(db: State, user: User, list_id: Text, number: Int) -> Replies fails nothing {
  Replies {
    box: outcome(() => boxes.current(user, db)),
    choices: outcome(() => wishes.choices(user, db, list_id)),
    past_box: outcome(() => sending.past_box(user, db, number)),
    last_box: outcome(() => sending.past_box(user, db, none)),
    me: outcome(() => family.me(user, db)),
    roster: outcome(() => children.roster(user, db)),
    things: outcome(() => things.list(user, db)),
    surprises: outcome(() => surprises.list(user, db)),
    surprises_in_box: outcome(() => surprises.in_box(user, db, number)),
  }
}

// A family can send any number of boxes, so a reply that had them all could grow without limit. No
// query depends on any but the one that's asked for and the last. Nothing calls this proof.
pub fn replies_leave_out_other_boxes(
  edit db: State,
  user: User,
  list_id: Text,
  number: Int,
  key: (Text, Int),
  other: SentBox,
) -> ProofOnly<Bool> fails nothing {
  claim result

  spec is_wanted = key.1 == number or db.boxes.row(key.0)?.number == key.1 + 1
  before = all_replies(db, user, list_id, number)
  db.sent_boxes.put(key, other)
  after = all_replies(db, user, list_id, number)
  proof_only(is_wanted or identical(before, after))
}
