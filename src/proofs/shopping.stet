// Lemmas that a change to the purchases is the same change once sharing out has reordered them.
part of shopping

proof fn any_order_corrects_one(was: [Gift], now: [Gift], reordered: [Gift]) {
  require corrects_one(was, now), is_permutation(now, reordered)
  claim corrects_one(was, reordered)
}

proof fn any_order_adds_one(db: State, mama_id: Str, was: OpenBox, added: Gift, now: [Gift]) {
  require not fairness.has_wish(was.gifts, added.child_id, added.thing_id)
  require is_on_offer(db, mama_id, added), is_permutation(was.bought() + [added], now)
  claim adds_one(db, mama_id, was, now)
}
