// The amounts that Mama's screens show, and that a child's never do.
import calls { Seen }
import test_tabs { css }
import server/scenarios { Reply, becomes_true }
import server/two_worlds
import ../share/money { Amount }
import ./children
import ./family
import ./main { play }
import ./santos { Santos, correcting, new_thing }
import ./things
import ./wishes

with scenarios

const figures = ".spending dt, .spending dd, .spending p"

test "the shopping list has each price and the totals, and each share its cost" with test_tabs {
  play(() => {
    home = Santos.on_a_budget()
    tab = home.luz.open_tab("/")
    expect tab.texts(css(".share h2, .cost")) == ["Ana", "Cost 85.50", "Jun", "Cost 29.99"]
    tab.click("Shopping")
    expect tab.texts(css(".purchases b, .purchases .price"))
      == ["Ball", "20.00", "Cap", "9.99", "Jeans", "25.50", "Shoes", "60.00"]
    expect tab.texts(css(figures))
      == ["Spent", "0.00", "Still to buy", "115.49", "Under the budget", "4.51"]

    tab.click("Cap for Jun")
    home.set_limits(115.49, none)
    expect becomes_true(
      5s,
      () => tab.texts(css(figures))
        == ["Spent", "9.99", "Still to buy", "105.50", "Under the budget", "0.00"],
    )
    home.set_limits(none, none)
    expect becomes_true(
      5s,
      () => tab.texts(css(figures))
        == ["Spent", "9.99", "Still to buy", "150.50", "In all", "160.49"],
    )
  })
}

test "Mama sees how far over she is, and how many gifts have no price" with test_tabs {
  play(() => {
    home = Santos.on_a_budget()
    home.buy("Shoes")
    home.correct("Shoes", 130)
    for name in ["Stickers", "Leaflet"] {
      home.jun.send(Server.wishes.add(home.jun_id, new_thing(home.luz, name, 1)))
    }

    home.set_price("Leaflet", 0)
    tab = home.luz.open_tab("/shopping")
    expect tab.texts(css(".purchases .price")) == ["0.00", "130.00", "No price"]
    expect tab.texts(css(figures)) == [
      "Spent",
      "130.00",
      "Still to buy",
      "0.00",
      "Over the budget",
      "10.00",
      "1 gift has no price.",
    ]

    home.set_limits(120, 100)
    tab.visit("/")
    excess = "30.00 over the limit for one child"
    expect tab.texts(css(".cost > span")) == ["Cost 130.00", excess, "Cost 0.00"]
    home.luz.send(Server.children.remove(home.ana_id))
    tab.reload()
    expect tab.texts(css(".cost > span")) == ["Cost 0.00", "Cost 130.00", excess]
    home.set_limits(120, 130)
    tab.reload()
    expect tab.texts(css(".cost > span")) == ["Cost 0.00", "Cost 130.00"]
  })
}

test "totals are exact, even past the largest amount" with test_tabs {
  play(() => {
    home = Santos.with_prices()
    for name in ["Shoes", "Jeans"] { home.set_price(name, 1_000_000) }
    expect home.luz.open_tab("/shopping").texts(css(".spending dd"))
      == ["0.00", "2000074.99", "2000074.99"]
  })
}

test "a sent box shows Mama what she paid, and no screen shows a child any amount" with test_tabs {
  play(() => {
    home = Santos.on_a_budget()
    for name in ["Shoes", "Cap"] { home.buy(name) }
    home.close()
    home.set_price("Shoes", 99)
    luz = home.luz.open_tab("/sent")
    expect luz.texts(css(".share h2, .cost")) == ["Ana", "Cost 60.00", "Jun", "Cost 9.99"]
    expect luz.texts(css(".paid p")) == ["You paid 69.99 in all for their wishes."]

    jun = home.jun.open_tab("/")
    for address in ["/", "/sent", "/wishes/{home.jun_id}", "/shopping", "/things"] {
      jun.visit(address)
      expect jun.count(css(".cost, .paid, .spending, .price")) == 0
      expect not jun.screen().contains(".00")
    }

    for amount in ["120.00", "60.00", "45.00", "25.50", "9.99", "69.99", "90.50"] {
      expect not jun.received_text().contains(amount)
    }
  })
}

// This plays a scene twice, with amounts that all differ but choose the same gifts, and then has
// the others make every call. It fails if any of their replies differ.
test "nothing that a child reads or does has an amount in it" {
  set_time_limit(5m)
  two_worlds.run(play, worlds => {
    home = Santos.wishing(33, [("Shoes", 10), ("Ring", 1)], [("Cap", 3)])
    _ = worlds.secretly_either(
      owner: home.luz,
      outsiders: [home.ana],
      () => spend(home, 11),
      () => spend(home, 23),
    )

    // The child also tries the calls that can't be guessed.
    cap = copy home.ana.send(Server.wishes.choices(home.ana_id))[0]
    for call in [Server.things.delete(Seen.of(cap)), Server.family.delete()] {
      expect home.ana.send(call) fails _
    }
  })
}

// Leaves amounts in the things, a sent box and the open box. The ring is never in the budget.
fn spend(home: Santos, unit: Amount) -> Reply {
  for name in ["Shoes", "Cap"] { home.set_price(name, unit) }
  home.set_price("Ring", unit * 9)
  home.set_limits(unit * 5, unit * 4)
  home.buy("Shoes")
  home.close()
  home.buy("Cap")
  home.luz.post_call(correcting(home.luz, "Cap", unit * 2))
}
