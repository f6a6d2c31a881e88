// The tests behind `State.rules`. Each is given the data before and after a change, and the id of
// whoever made it.
import ../share/gifts { are_same_gifts }
import ./rows { OpenBox }
import ./state { State }

pub fn only_mama_changes_hers(before: State, after: State, user_id: Str) -> Bool {
  after.families.all_changes(before.families, (id, _, _) => id == user_id)
    and after.things.all_changes(before.things, (key, _, _) => key.0 == user_id)
    and after.surprises.all_changes(before.surprises, (key, _, _) => key.0 == user_id)
    and after.sent_boxes.all_changes(before.sent_boxes, (key, _, _) => key.0 == user_id)
}

pub fn asks_for_self(before: State, after: State, user_id: Str) -> Bool {
  after.requests.all_changes(before.requests, (id, was, now) => {
    id == user_id or (now is none and was?.mama_id == user_id)
  })
}

pub fn joins_by_consent(before: State, after: State, user_id: Str) -> Bool {
  after.children.all_changes(before.children, (id, was, now) => match (was, now) {
    (none, some(child)) =>
      child.mama_id == user_id and (child.is_little or before.requests.get(id)?.mama_id == user_id)
    (some(child), none) => child.mama_id == user_id
    else => was?.mama_id == now?.mama_id and was?.is_little == now?.is_little
  })
}

// Closing a box takes what was sent off the lists, and has to leave the rest as it was.
pub fn edits_only_own_list(before: State, after: State, user_id: Str) -> Bool {
  after.children.all_changes(before.children, (id, was, now) => {
    child = now else return true
    old_wishes = was?.wishes else []
    if closed_box(before, after, child.mama_id) is some(box) {
      return child.wishes == box.unmet(id, old_wishes)
    }

    child.wishes == old_wishes or user_id == if child.is_little { child.mama_id } else { id }
  })
}

// A child's wishes change what's chosen, and nothing else about the box.
pub fn only_mama_sets_up(before: State, after: State, user_id: Str) -> Bool {
  after.boxes.all_changes(before.boxes, (mama_id, was, now) => {
    is_same_box = was?.number == now?.number and was?.settings == now?.settings
    mama_id == user_id or (is_same_box and after.children.get(user_id)?.mama_id == mama_id)
  })
}

// Mama reorders the little ones' lists, so even she can't change both a list and the purchases.
// When she closes the box, exactly what was bought has to be sent.
pub fn bought_stays_in(before: State, after: State, user_id: Str) -> Bool {
  lists_are_unchanged = after.children.all_changes(before.children, (_, _, _) => false)
  after.boxes.all_changes(before.boxes, (mama_id, was, now) => {
    if closed_box(before, after, mama_id) is some(box) {
      return after.sent_boxes.get((mama_id, box.number))?.gifts == box.bought()
    }

    if mama_id == user_id and lists_are_unchanged { return true }
    (some(old_box), some(new_box)) = (was, now) else return false
    are_same_gifts(old_box.bought(), new_box.bought())
  })
}

// Only a change to the rankings, to the things' sizes or whether Mama can get them, or to the room
// may move a wish into or out of a box. So may an untick, but words and ticks never do.
pub fn words_move_nothing(before: State, after: State) -> Bool {
  same_rankings = after.children.all_changes(before.children, (_, was, now) => {
    was?.wishes.map(wish => wish.thing_id) == now?.wishes.map(wish => wish.thing_id)
  })

  same_things = after.things.all_changes(before.things, (_, was, now) => {
    was?.size == now?.size and was?.is_available == now?.is_available
  })

  if not same_rankings or not same_things { return true }
  after.boxes.all_changes(before.boxes, (_, old_box, new_box) => {
    (some(was), some(now)) = (old_box, new_box) else return true
    was.number != now.number
      or was.settings.space != now.settings.space
      or was.settings.surprise_room != now.settings.surprise_room
      or now.bought().size < was.bought().size
      or was.without_words() == now.without_words()
  })
}

// The family's box as it was, if this change closes it.
fn closed_box(before: State, after: State, mama_id: Str) -> OpenBox? {
  (was, now) = (try before.boxes.get(mama_id), try after.boxes.get(mama_id))
  if was.number == now.number { none } else { was }
}
