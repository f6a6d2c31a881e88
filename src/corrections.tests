// Mama corrects what she paid for a purchase.
import tasks
import server/scenarios { kill, start }
import ./main { play }
import ./santos { Santos, new_thing, refusal }
import ./wishes

with scenarios

test "a correction shares the box out again, and unticking forgets it" {
  play(() => {
    home = Santos.on_a_budget()
    home.buy("Shoes")
    home.correct("Shoes", 75)
    kill()
    start([])
    expect home.contents() == "Ana: Shoes ✓, Jun: Cap, Jun: Ball"
    expect home.prices() == [75, 9.99, 20] and home.listed("Shoes").thing.price == 60

    home.luz.send(home.ticking("Shoes", false))
    expect home.contents() == "Ana: Shoes, Jun: Cap, Jun: Ball, Ana: Jeans"
    expect home.prices() == [60, 9.99, 20, 25.50]
  })
}

test "a correction may go over the budget, and then only what costs nothing goes in" {
  play(() => {
    home = Santos.on_a_budget()
    home.buy("Shoes")
    home.correct("Shoes", 130)
    expect home.contents() == "Ana: Shoes ✓"
    home.jun.send(Server.wishes.add(home.jun_id, new_thing(home.luz, "Stickers", 1)))
    expect home.contents() == "Ana: Shoes ✓, Jun: Stickers"
  })
}

test "a correction is refused from a child, or from a screen that's out of date" {
  play(() => {
    home = Santos.on_a_budget()
    expect refusal(home.luz, home.correcting("Shoes", 75)) == "That's no longer ticked as bought."
    for name in ["Shoes", "Cap"] { home.buy(name) }
    (late, late_closing) = (home.correcting("Shoes", 75), home.closing())
    expect refusal(home.ana, late) == "Only Mama can do that."
    home.correct("Shoes", 61)
    expect refusal(home.luz, late).contains("changed")
    expect refusal(home.luz, late_closing).contains("changed since you saw it")

    // The same wish is bought again for the next box, at the price that the correction replaces.
    home.correct("Shoes", 60)
    home.luz.send(home.closing())
    expect refusal(home.luz, late) == "That box has been closed."
    home.set_limits(none, none)
    home.ana.send(Server.wishes.add(home.ana_id, home.thing("Shoes")))
    home.buy("Shoes")
    expect refusal(home.luz, late) == "That box has been closed."
  })
}

test "a correction, a tick and a child's change at once never plan overspending" {
  play(() => {
    home = Santos.on_a_budget()
    home.buy("Shoes")
    (correction, tick) = (home.correcting("Shoes", 75), home.ticking("Jeans", true))
    move = Server.wishes.move(home.jun_id, home.thing("Ball"), home.thing("Cap"))
    simulate(only: [], () => {
      statuses = tasks.map_index(3, i => match i {
        0 => home.luz.post_call(correction).status()
        1 => home.luz.post_call(tick).status()
        else => home.jun.post_call(move).status()
      })

      expect home.contents()
        == if statuses[1] == 200 {
          "Ana: Shoes ✓, Ana: Jeans ✓, Jun: Cap"
        } else {
          "Ana: Shoes ✓, Jun: Ball, Jun: Cap"
        }
    })
  })
}
