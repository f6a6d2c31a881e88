// Mama corrects what she paid for a purchase.
import tasks
import test_tabs { css }
import server/scenarios { kill, start, wait }
import ./children
import ./main { play }
import ./santos { Santos, closing, correcting, new_thing, refusal, ticking, within_budget }
import ./wishes

with scenarios

test "a correction shares the box out again, and unticking forgets it" {
  play(() => {
    home = Santos.on_a_budget()
    home.buy("Shoes")
    home.correct("Shoes", 75)
    kill()
    start([])
    expect home.contents() == "Ana: Shoes ✓, Jun: Cap, Jun: Ball"
    expect home.prices() == [75, 9.99, 20] and home.listed("Shoes").thing.price == 60

    home.luz.send(ticking(home.luz, "Shoes", false))
    expect home.contents() == within_budget
    expect home.prices() == [60, 9.99, 20, 25.50]
  })
}

test "a correction may go over the budget, and then only what costs nothing goes in" {
  play(() => {
    home = Santos.on_a_budget()
    home.buy("Shoes")
    home.correct("Shoes", 130)
    expect home.contents() == "Ana: Shoes ✓"
    home.jun.send(Server.wishes.add(home.jun_id, new_thing(home.luz, "Stickers", 1)))
    expect home.contents() == "Ana: Shoes ✓, Jun: Stickers"
  })
}

test "a removed child's purchase can be corrected, and counts toward the budget to the cent" {
  play(() => {
    home = Santos.on_a_budget()
    home.buy("Cap")
    home.luz.send(Server.children.remove(home.jun_id))
    home.correct("Cap", 15)
    expect home.contents() == "Jun: Cap ✓, Ana: Shoes, Ana: Perfume" and home.cost() == 120
    home.correct("Cap", 15.01)
    expect home.contents() == "Jun: Cap ✓, Ana: Shoes, Ana: Jeans" and home.cost() == 100.51
  })
}

test "a correction is refused from a child, or from a screen that's out of date" {
  play(() => {
    home = Santos.on_a_budget()
    expect refusal(home.luz, correcting(home.luz, "Shoes", 75))
      == "That's no longer ticked as bought."
    for name in ["Shoes", "Cap"] { home.buy(name) }
    (late, late_closing) = (correcting(home.luz, "Shoes", 75), closing(home.luz))
    expect refusal(home.ana, late) == "Only Mama can do that."
    home.correct("Shoes", 61)
    expect refusal(home.luz, late).contains("changed")
    expect refusal(home.luz, late_closing).contains("changed since you saw it")

    // The same wish is bought again for the next box, at the price that the correction replaces.
    home.correct("Shoes", 60)
    home.close()
    expect refusal(home.luz, late) == "That box has been closed."
    home.set_limits(none, none)
    home.ana.send(Server.wishes.add(home.ana_id, home.thing("Shoes")))
    home.buy("Shoes")
    expect refusal(home.luz, late) == "That box has been closed."
  })
}

test "a correction, a tick and a child's change at once never plan overspending" {
  play(() => {
    home = Santos.on_a_budget()
    home.buy("Shoes")
    (correction, tick) = (correcting(home.luz, "Shoes", 75), ticking(home.luz, "Jeans", true))
    move = Server.wishes.move(home.jun_id, home.thing("Ball"), home.thing("Cap"))
    simulate(only: [], () => {
      statuses = tasks.map_index(3, i => match i {
        0 => home.luz.post_call(correction).status()
        1 => home.luz.post_call(tick).status()
        else => home.jun.post_call(move).status()
      })

      expect home.contents()
        == if statuses[1] == 200 {
          "Ana: Shoes ✓, Ana: Jeans ✓, Jun: Cap"
        } else {
          "Ana: Shoes ✓, Jun: Ball, Jun: Cap"
        }
    })
  })
}

// ## Through the page

const correct_shoes = "Correct what you paid: Shoes for Ana"

test "Mama ticks, corrects, unticks and ticks again, and then closes the box" with test_tabs {
  play(() => {
    home = Santos.on_a_budget()
    tab = home.luz.open_tab("/shopping")
    expect not tab.is_visible(correct_shoes)
    tab.click("Shoes for Ana")
    tab.click(correct_shoes)
    expect tab.value("What you paid") == "60.00"
    tab.type("What you paid", "75")
    tab.click("Save")
    expect tab.texts(css(".purchases .price")) == ["20.00", "9.99", "75.00"]
    expect tab.texts(css(".spending dd")) == ["75.00", "29.99", "15.01"]

    tab.click("Shoes for Ana")
    tab.click("Untick")
    expect tab.texts(css(".spending dd")) == ["0.00", "115.49", "4.51"]
    tab.click("Shoes for Ana")
    tab.click(correct_shoes)
    tab.type("What you paid", "")
    tab.click("Save")
    expect tab.is_visible("1 gift has no price.")
    tab.click("Close the box")
    tab.click("Tape it shut")
    expect tab.texts(css(".paid p"))
      == ["You paid 0.00 in all for their wishes.", "1 gift has no price."]
  })
}

test "a tick isn't saved at a price that changed while it was on its way" with test_tabs {
  play(() => {
    home = Santos.on_a_budget()
    tab = home.luz.open_tab("/shopping")
    tab.set_network(:late_request(5s))
    tab.click("Shoes for Ana")
    home.set_price("Shoes", 61)
    wait(12s)
    expect not tab.is_checked("Shoes for Ana") and not home.contents().contains("✓")
  })
}
