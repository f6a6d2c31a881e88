// How a box is shared out: the next wish that fits goes to whoever has used the least space.
import ../share/gifts { Gift, share_of, total_size }

// Returns what goes in `room` liters, in the order that it was chosen. `wishes` has each child's
// list from first choice to last, and the children in the order in which they win ties.
//
// A purchase takes its turn at its place in `wishes`. Any that the turns leave out go in first, in
// the order of `bought`, and the turns are taken again.
pub fn fill(room: Int, bought: [Gift], wishes: [Gift]) -> List<Gift> {
  // Buying something that would have got its turn anyway costs nobody anything.
  spec plain_turns = take_turns(room, [], wishes)
  claim if (every gift in bought { plain_turns.has(gift) }) { result == plain_turns }

  // What's bought stays in, whatever the wishes are, and the rest was wished for.
  claim every gift in bought { result.has(gift) }
  claim every gift in result { bought.has(gift) or wishes.has(gift) }

  // The box never overflows, and no wish is left out that would still fit.
  claim if total_size(bought) <= room { total_size(result) <= room }
  claim every wish in wishes { result.has(wish) or total_size(result) + wish.size > room }

  // Only a purchase ever goes in out of turn.
  claim every turn in 0..result.size {
    bought.has(result[turn]) or next_wish(room, result[..turn], wishes) == result[turn]
  }

  var first = List<Gift>()
  loop {
    packed = take_turns(room, first, wishes)
    if bought.all(gift => packed.has(gift)) { return packed }
    first = bought.filter(gift => first.has(gift) or not packed.has(gift))
  }
}

fn take_turns(room: Int, first: [Gift], wishes: [Gift]) -> List<Gift> {
  claim result.size >= first.size and result[..first.size] == first
  claim every gift in result[first.size..] { wishes.has(gift) }
  claim if total_size(first) <= room { total_size(result) <= room }
  claim every wish in wishes { result.has(wish) or total_size(result) + wish.size > room }

  // Every turn follows the rule that `next_wish` states.
  claim every turn in first.size..result.size {
    next_wish(room, result[..turn], wishes) == result[turn]
  }

  var packed: List<Gift> = first
  while next_wish(room, packed, wishes) is some(wish) { packed.push(wish) }
  packed
}

fn next_wish(room: Int, packed: [Gift], wishes: [Gift]) -> Gift? {
  claim (result is none) == (every wish in wishes { not can_add(room, packed, wish) })
  claim if result is some(chosen) {
    any at in 0..wishes.size {
      wishes[at] == chosen and is_fair_turn(room, packed, wishes, at)
    }
  }

  var best: Size? = none
  for at, wish in wishes {
    if not can_add(room, packed, wish) { continue }
    if best is some(leader)
        and share_of(packed, wishes[leader].child_id) <= share_of(packed, wish.child_id) {
      continue
    }

    best = at
  }

  wishes[try best]
}

fn can_add(room: Int, packed: [Gift], wish: Gift) -> Bool {
  not packed.has(wish) and total_size(packed) + wish.size <= room
}

// The wish at this position fits. Any other that fits belongs to someone who has used more space,
// or has used the same and comes later. So a child never gets a lower wish while a higher one fits.
spec fn is_fair_turn(room: Int, packed: [Gift], wishes: [Gift], at: Int) -> Bool {
  chosen = wishes.get(at) else return false
  least = share_of(packed, chosen.child_id)
  can_add(room, packed, chosen) and every other in 0..wishes.size {
    used = share_of(packed, wishes[other].child_id)
    if can_add(room, packed, wishes[other]) { used > least or (used == least and other >= at) }
  }
}
