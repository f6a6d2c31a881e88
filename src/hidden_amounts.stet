// A proof that a child is sent no price, limit or total. Nothing calls it.
part proofs/hidden_amounts

import server/backend { User }
import ../share/gifts { BoxSettings, Gift, Thing }
import ../share/money { Limits }
import ./replies { all_replies }
import ./rows { OpenBox, SentBox }
import ./state { State }

// Whether two stores have the same people, things and boxes, with the same gifts in them. Every
// price and limit may differ. This doesn't use the code that leaves those out of a reply.
spec fn differ_only_in_amounts(one: State, other: State) -> Bool {
  identical(one.names, other.names)
    and identical(one.requests, other.requests)
    and identical(one.children, other.children)
    and identical(one.families, other.families)
    and (every key: (Text, Text) {
      blank_thing(one.things.row(key)) == blank_thing(other.things.row(key))
    })
    and (every mama_id: Text {
      blank_box(one.boxes.row(mama_id)) == blank_box(other.boxes.row(mama_id))
    })
    and every key: (Text, Int) {
      blank_sent_box(one.sent_boxes.row(key)) == blank_sent_box(other.sent_boxes.row(key))
    }
}

spec fn blank_thing(thing: Thing?) -> Thing? { Thing { ..try thing, price: none } }

spec fn blank_box(saved: OpenBox?) -> (Int, Text?, BoxSettings, [Gift])? {
  box = try saved
  (
    box.number,
    box.first_child,
    BoxSettings { ..box.settings, limits: Limits {} },
    blank_gifts(box.gifts),
  )
}

spec fn blank_sent_box(saved: SentBox?) -> (Moment, BoxSettings, [Gift])? {
  box = try saved
  (box.closed_at, BoxSettings { ..box.settings, limits: Limits {} }, blank_gifts(box.gifts))
}

spec fn blank_gifts(chosen: [Gift]) -> [Gift] { chosen.map(gift => Gift { ..gift, price: none }) }

// Whatever the amounts are, each query gives anyone who isn't a Mama the same reply or refusal. So
// they can only learn of the amounts from which gifts were chosen.
pub fn only_mama_is_sent_amounts(
  one: State,
  other: State,
  user: User,
  list_id: Text,
  number: Int,
) -> ProofOnly<Bool> fails nothing {
  claim result

  spec are_alike = differ_only_in_amounts(one, other) and not one.families.has(user.id)
  spec mama_id = one.children.row(user.id)?.mama_id else ""
  proof same_unpriced_things(one, other, mama_id)
  (first, second) =
    (all_replies(one, user, list_id, number), all_replies(other, user, list_id, number))
  prove if are_alike { identical(first.box, second.box) }
  prove if are_alike { identical(first.choices, second.choices) }
  prove if are_alike { identical(first.past_box, second.past_box) }
  prove if are_alike { identical(first.last_box, second.last_box) }
  proof_only(if are_alike { identical(first, second) })
}
