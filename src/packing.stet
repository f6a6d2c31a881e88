// How a box is shared out: the next wish that fits goes to whoever has used the least space.
import ../share/gifts { Gift, copies, share_of, total_size }

// Returns what goes in `room` liters, in the order that it was chosen. `wishes` has each child's
// list from first choice to last, and the children in the order in which they win ties.
//
// A purchase takes its turn at its place in `wishes`. Any that the turns leave out go in first, in
// the order of `bought`, and the turns are taken again.
pub fn fill(room: Int, bought: [Gift], wishes: [Gift]) -> List<Gift> {
  require bought.all(gift => copies(bought, gift) == 1)

  // Buying something that would have got its turn anyway costs nobody anything.
  spec plain_turns = take_turns(room, [], wishes)
  claim if (every gift in bought { plain_turns.has(gift) }) { result == plain_turns }

  // What's bought stays in, whatever the wishes are, and the rest was wished for.
  claim every gift in bought { result.count_of(gift) == 1 }
  claim every gift in result { bought.has(gift) or wishes.has(gift) }
  claim every gift in result { result.count_of(gift) == 1 }

  // The box never overflows, and no wish is left out that would still fit.
  claim if total_size(bought) <= room { total_size(result) <= room }
  claim every wish in wishes { result.has(wish) or total_size(result) + wish.size > room }

  // Only a purchase ever goes in out of turn.
  claim every turn in 0..result.size {
    bought.has(result[turn]) or is_fair_choice(room, result[..turn], wishes, result[turn])
  }

  // Each round puts at least one more purchase first, so this ends.
  var first = List<Gift>()
  loop {
    invariant every gift in bought { first.count_of(gift) <= 1 }

    packed = take_turns(room, first, wishes)
    if bought.all(gift => packed.has(gift)) { return packed }
    first = bought.filter(gift => first.has(gift) or not packed.has(gift))
  }
}

fn take_turns(room: Int, first: [Gift], wishes: [Gift]) -> List<Gift> {
  claim result.size >= first.size and result[..first.size] == first
  claim every gift in result[first.size..] { wishes.has(gift) }
  claim every gift: Gift { result.count_of(gift) <= max(1, first.count_of(gift)) }
  claim if total_size(first) <= room { total_size(result) <= room }
  claim every wish in wishes { result.has(wish) or total_size(result) + wish.size > room }

  claim every turn in first.size..result.size {
    is_fair_choice(room, result[..turn], wishes, result[turn])
  }

  // `fill` may take the turns once for each purchase, so this keeps count as it goes.
  var packed: List<Gift> = first
  var standings = wishes.map(wish => standing(first, wish))
  while next_wish(room, packed, wishes, standings) is some(chosen) {
    for at, wish in wishes {
      if wish.child_id != chosen.child_id { continue }
      standings[at].used += chosen.size
      if wish == chosen { standings[at].is_packed = true }
    }

    packed.push(chosen)
  }

  packed
}

// Whether a wish is in the box yet, and how much space its child has used.
data Standing { is_packed: Bool, used: Int }

fn standing(packed: [Gift], wish: Gift) -> Standing {
  Standing { is_packed: packed.has(wish), used: share_of(packed, wish.child_id) }
}

fn next_wish(room: Int, packed: [Gift], wishes: [Gift], standings: [Standing]) -> Gift? {
  proved require standings.size == wishes.size
  proved require every at in 0..wishes.size { standings[at] == standing(packed, wishes[at]) }
  claim (result is none) == (every wish in wishes { not can_add(room, packed, wish) })
  claim if result is some(chosen) { is_fair_choice(room, packed, wishes, chosen) }

  taken = total_size(packed)
  var best: Size? = none
  for at, wish in wishes {
    if standings[at].is_packed or taken + wish.size > room { continue }
    if best is some(leader) and standings[leader].used <= standings[at].used { continue }
    best = at
  }

  wishes[try best]
}

pub spec fn can_add(room: Int, packed: [Gift], wish: Gift) -> Bool {
  not packed.has(wish) and total_size(packed) + wish.size <= room
}

pub spec fn is_fair_choice(room: Int, packed: [Gift], wishes: [Gift], chosen: Gift) -> Bool {
  any at in 0..wishes.size {
    wishes[at] == chosen and is_fair_turn(room, packed, wishes, at)
  }
}

// The wish at this position fits. Any other that fits belongs to someone who has used more space,
// or has used the same and comes later. So a child never gets a lower wish while a higher one fits.
spec fn is_fair_turn(room: Int, packed: [Gift], wishes: [Gift], at: Int) -> Bool {
  chosen = wishes.get(at) else return false
  least = share_of(packed, chosen.child_id)
  can_add(room, packed, chosen) and every other in 0..wishes.size {
    used = share_of(packed, wishes[other].child_id)
    if can_add(room, packed, wishes[other]) { used > least or (used == least and other >= at) }
  }
}
