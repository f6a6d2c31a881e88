import ../share/gifts { Liters }
import ../share/money { Amount }
import ../share/words { Name }

fn wish(child: Str, name: Name, size: Liters) -> Gift {
  Gift { child_id: child, child_name: child, thing_id: name, name, kind: :other, size }
}

fn purchase(child: Str, name: Name, size: Liters) -> Gift {
  Gift { ..wish(child, name, size), is_bought: true }
}

fn names(gifts: [Gift]) -> Text { gifts.map(gift => gift.name).join(" ") }

test "a child with a big wish waits until the other has caught up" {
  ana = [wish("ana", "shoes", 10), wish("ana", "bag", 5)]
  jun = [wish("jun", "cap", 3), wish("jun", "ball", 8), wish("jun", "toy", 5)]
  expect names(fill(26, Limits {}, [], ana[..] + jun)) == "shoes cap ball bag"
}

test "room that one child doesn't use is passed along" {
  wishes = [wish("ana", "pen", 1), wish("jun", "ball", 9), wish("jun", "shoes", 10)]
  expect names(fill(20, Limits {}, [], wishes)) == "pen ball shoes"
}

test "a wish that's too big is passed over for the next one" {
  wishes = [wish("ana", "guitar", 21), wish("ana", "shoes", 10), wish("ana", "bag", 11)]
  expect names(fill(20, Limits {}, [], wishes)) == "shoes"
}

test "a purchase that's on no list goes in first, and counts toward its child's share" {
  bought = [purchase("ana", "shoes", 10)]
  expect names(fill(15, Limits {}, bought, [wish("ana", "bag", 5), wish("jun", "cap", 5)]))
    == "shoes cap"
}

test "if a purchase that goes in first pushes out another, both go in first" {
  (cap, pen) = (purchase("ana", "cap", 3), purchase("ana", "pen", 2))
  wishes = [wish("ana", "shoes", 10), cap, pen, wish("ana", "ball", 8)]
  expect names(take_turns(13, Limits {}, [], wishes)) == "shoes cap"
  expect names(take_turns(13, Limits {}, [pen], wishes)) == "pen shoes"
  expect names(fill(13, Limits {}, [cap, pen], wishes)) == "cap pen ball"
}

test "nothing goes in when there's no room, or no wish" {
  expect fill(0, Limits {}, [], [wish("ana", "pen", 1)]).is_empty()
  expect fill(100, Limits {}, [], []).is_empty()
}

fn at(price: Amount, gift: Gift) -> Gift { Gift { ..gift, price } }

test "turns go by space, and not by money" {
  ana = [at(90, wish("ana", "ring", 1)), at(5, wish("ana", "pen", 1))]
  jun = [at(1, wish("jun", "ball", 8)), at(5, wish("jun", "cap", 3))]
  expect names(fill(20, Limits { budget: 100 }, [], ana[..] + jun)) == "ring ball pen"
}

test "a limit of zero isn't a blank one, and lets in only what's free or unpriced" {
  wishes = [at(0.01, wish("ana", "pen", 1)), at(0, wish("ana", "map", 1)), wish("ana", "cap", 1)]
  for limits in [Limits { budget: 0 }, Limits { per_child: 0 }] {
    expect names(fill(9, limits, [], wishes)) == "map cap"
  }
}

test "a child who is past their limit gets only what's free, and the others go on" {
  shoes = at(70, purchase("ana", "shoes", 10))
  ana = [at(1, wish("ana", "pen", 1)), shoes, at(0, wish("ana", "map", 1))]
  wishes = ana[..] + [at(60, wish("jun", "ball", 8))]
  expect names(fill(30, Limits { per_child: 60 }, [shoes], wishes)) == "shoes ball map"
}

type SmallSize = Int where 1 <= it <= 12
type SmallRoom = Int where 0 <= it <= 80

// This shares the box as a family would at the kitchen table, crossing wishes off three lists.
// With both limits blank, what they cost makes no difference.
test "it agrees with taking turns by hand" (
  room: SmallRoom,
  ana: List<(SmallSize, Amount)>,
  jun: List<(SmallSize, Amount)>,
  bea: List<(SmallSize, Amount)>,
) {
  var lists = List<List<Gift>>()
  for child, hopes in [ana, jun, bea] {
    lists.push(
      List.filled_by(
        hopes.size,
        rank => at(hopes[rank].1, wish("{child}", "{child}.{rank}", hopes[rank].0)),
      )
    )
  }

  packed = fill(room, Limits {}, [], lists.flat_map(list => list))
  var expected = List<Gift>(), used = [0, 0, 0]
  while [0, 1, 2].filter(it => not lists[it].is_empty()).min_by(it => (used[it], it))
      is some(child) {
    top = lists[child].remove(0)
    if used.sum() + top.size > room { continue }
    used[child] += top.size
    expected.push(top)
  }

  expect packed == expected
}
