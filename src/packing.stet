// How a box is shared out: the next wish that fits goes to whoever has used the least space.
// A wish fits if there's room for it, and its price takes neither the box nor its child past a
// limit.
import ../share/gifts { Gift, cents, cents_for, cents_in, copies, share_of, total_cost, total_size }
import ../share/money { Amount, Limits, Money, is_within }

// Returns what goes in `room` liters, in the order that it was chosen. `wishes` has each child's
// list from first choice to last, and the children in the order in which they win ties.
//
// A purchase takes its turn at its place in `wishes`. Any that the turns leave out go in first, in
// the order of `bought`, and the turns are taken again.
pub fn fill(room: Int, limits: Limits, bought: [Gift], wishes: [Gift]) -> List<Gift> {
  require bought.all(gift => copies(bought, gift) == 1)

  // Buying something that would have got its turn anyway costs nobody anything.
  spec plain_turns = take_turns(room, limits, [], wishes)
  claim if (every gift in bought { plain_turns.has(gift) }) { result == plain_turns }

  // What's bought stays in, whatever the wishes are, and the rest was wished for.
  claim every gift in bought { result.count_of(gift) == 1 }
  claim every gift in result { bought.has(gift) or wishes.has(gift) }
  claim every gift in result { result.count_of(gift) == 1 }

  // The box never overflows, and no wish is left out that would still fit.
  claim if total_size(bought) <= room { total_size(result) <= room }
  claim every wish in wishes { not can_add(room, limits, result, wish) }

  // Only a purchase ever goes in out of turn.
  claim every turn in 0..result.size {
    bought.has(result[turn]) or is_fair_choice(room, limits, result[..turn], wishes, result[turn])
  }

  // Those that go in out of turn come first, so nothing after a wish's turn overspends.
  claim every turn in 0..result.size {
    bought.has(result[turn]) or are_affordable_from(limits, result, turn)
  }

  // Only purchases can take the box or a child past a limit, and then nothing adds to it.
  claim every gift in result { bought.has(gift) or keeps_limits(limits, result, gift) }

  // Each round puts at least one more purchase first, so this ends.
  var first = List<Gift>()
  loop {
    invariant every gift in bought { first.count_of(gift) <= 1 }

    packed = take_turns(room, limits, first, wishes)
    if bought.all(gift => packed.has(gift)) { return packed }
    first = bought.filter(gift => first.has(gift) or not packed.has(gift))
  }
}

fn take_turns(room: Int, limits: Limits, first: [Gift], wishes: [Gift]) -> List<Gift> {
  claim result.size >= first.size and result[..first.size] == first
  claim every gift in result[first.size..] { wishes.has(gift) }
  claim every gift: Gift { result.count_of(gift) <= max(1, first.count_of(gift)) }
  claim if total_size(first) <= room { total_size(result) <= room }
  claim every wish in wishes { not can_add(room, limits, result, wish) }

  claim every turn in first.size..result.size {
    is_fair_choice(room, limits, result[..turn], wishes, result[turn])
  }

  claim are_affordable_from(limits, result, first.size)
  claim every gift in result[first.size..] { keeps_limits(limits, result, gift) }

  // `fill` may take the turns once for each purchase, so this keeps count as it goes.
  var packed: List<Gift> = first
  var tallies = wishes.map(wish => tally(first, wish))
  while next_wish(room, limits, packed, wishes, tallies) is some(chosen) {
    invariant tallies.size == wishes.size
    invariant every at in 0..wishes.size { tallies[at].describes(packed, wishes[at]) }

    spec was = tallies
    packed.push(chosen)
    for at, wish in wishes {
      invariant tallies.size == wishes.size
      invariant every done in 0..at { tallies[done].describes(packed, wishes[done]) }
      invariant every rest in at..wishes.size { tallies[rest] == was[rest] }

      if wish.child_id != chosen.child_id { continue }
      tallies[at].used += chosen.size
      tallies[at].spent += chosen.cost()
      if wish == chosen { tallies[at].is_packed = true }
    }
  }

  packed
}

// Whether a wish is in the box yet, and how much space and money its child has used.
data Tally { is_packed: Bool, used: Int, spent: Money }

spec fn Tally.describes(self, packed: [Gift], wish: Gift) -> Bool {
  @is_packed == packed.has(wish)
    and @used == share_of(packed, wish.child_id)
    and @spent.units == cents_for(packed, wish.child_id)
}

// A full box spends most of its time here, so this goes through it only once.
fn tally(packed: [Gift], wish: Gift) -> Tally {
  claim result.describes(packed, wish)

  var is_packed = false, used = 0, spent: Money = 0
  for gift in packed {
    if gift.child_id != wish.child_id { continue }
    if gift == wish { is_packed = true }
    used += gift.size
    spent += gift.cost()
  }

  Tally { is_packed, used, spent }
}

fn next_wish(room: Int, limits: Limits, packed: [Gift], wishes: [Gift], tallies: [Tally]) -> Gift? {
  proved require tallies.size == wishes.size
  proved require every at in 0..wishes.size { tallies[at].describes(packed, wishes[at]) }
  claim (result is none) == (every wish in wishes { not can_add(room, limits, packed, wish) })
  claim if result is some(chosen) { is_fair_choice(room, limits, packed, wishes, chosen) }

  (taken, spent) = (total_size(packed), total_cost(packed))
  var best: Size? = none
  for at, wish in wishes {
    if tallies[at].is_packed or taken + wish.size > room { continue }
    if best is some(leader) and tallies[leader].used <= tallies[at].used { continue }
    cost = wish.cost()
    if cost > 0 and not is_within(spent + cost, limits.budget) { continue }
    if cost > 0 and not is_within(tallies[at].spent + cost, limits.per_child) { continue }
    best = at
  }

  wishes[try best]
}

pub spec fn can_add(room: Int, limits: Limits, packed: [Gift], wish: Gift) -> Bool {
  not packed.has(wish)
    and total_size(packed) + wish.size <= room
    and can_afford(limits, packed, wish.child_id, wish.price)
}

// What's free needs only room, even in a box that's already past a limit.
pub spec fn can_afford(limits: Limits, packed: [Gift], child_id: Str, price: Amount?) -> Bool {
  cents(price) == 0
    or ((if limits.budget is some(most) { cents_in(packed) + cents(price) <= most.units })
      and if limits.per_child is some(most) {
        cents_for(packed, child_id) + cents(price) <= most.units
      })
}

pub spec fn are_affordable_from(limits: Limits, packed: [Gift], start: Size) -> Bool {
  every turn in start..packed.size {
    can_afford(limits, packed[..turn], packed[turn].child_id, packed[turn].price)
  }
}

// Whether this gift is free, or else the whole box and all of its child's share are within limits.
pub spec fn keeps_limits(limits: Limits, packed: [Gift], gift: Gift) -> Bool {
  cents(gift.price) == 0
    or ((if limits.budget is some(most) { cents_in(packed) <= most.units })
      and if limits.per_child is some(most) { cents_for(packed, gift.child_id) <= most.units })
}

pub spec fn is_fair_choice(
  room: Int,
  limits: Limits,
  packed: [Gift],
  wishes: [Gift],
  chosen: Gift,
) -> Bool {
  any at in 0..wishes.size {
    wishes[at] == chosen and is_fair_turn(room, limits, packed, wishes, at)
  }
}

// The wish at this position fits. Any other that fits belongs to someone who has used more space,
// or has used the same and comes later. So a child never gets a lower wish while a higher one fits.
spec fn is_fair_turn(room: Int, limits: Limits, packed: [Gift], wishes: [Gift], at: Int) -> Bool {
  chosen = wishes.get(at) else return false
  least = share_of(packed, chosen.child_id)
  can_add(room, limits, packed, chosen) and every other in 0..wishes.size {
    used = share_of(packed, wishes[other].child_id)
    if can_add(room, limits, packed, wishes[other]) {
      used > least or (used == least and other >= at)
    }
  }
}
