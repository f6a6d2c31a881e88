// How the two limits change the sharing.
import test_tabs { css }
import server/scenarios { becomes_true }
import ../share/money { Limits }
import ./boxes
import ./children
import ./main { play }
import ./santos { Santos, new_thing, refusal, within_budget }
import ./sending
import ./surprises
import ./wishes

with scenarios

test "a wish is passed over if it would go even a cent past the budget" {
  play(() => {
    home = Santos.on_a_budget()
    expect home.contents() == within_budget and home.cost() == 115.49
    home.set_limits(115.49, none)
    expect home.contents() == within_budget
    home.set_limits(115.48, none)
    expect home.contents() == "Ana: Shoes, Jun: Cap, Jun: Ball" and home.cost() == 89.99
    home.set_limits(none, none)
    expect home.contents() == "Ana: Shoes, Jun: Cap, Jun: Ball, Ana: Perfume, Ana: Jeans"
    expect home.cost() == 160.49
  })
}

test "what one child can't have for their own limit goes to the other" {
  play(() => {
    home = Santos.on_a_budget()
    home.set_limits(120, 60)
    expect home.contents() == "Ana: Shoes, Jun: Cap, Jun: Ball, Jun: Robot"
    expect home.cost() == 119.99
  })
}

test "a new price shares the box out again" {
  play(() => {
    home = Santos.on_a_budget()
    home.set_price("Perfume", 30.01)
    expect home.contents() == "Ana: Shoes, Jun: Cap, Jun: Ball, Ana: Perfume"
  })
}

test "a purchase that the budget would leave out goes in first, at its own price" {
  play(() => {
    home = Santos.on_a_budget()
    home.buy("Jeans")
    home.set_price("Jeans", 99)
    home.set_limits(80, none)
    expect home.contents() == "Ana: Jeans ✓, Jun: Cap, Jun: Ball" and home.cost() == 55.49
  })
}

test "a removed child's purchase counts toward the budget, which can go below what's spent" {
  play(() => {
    home = Santos.on_a_budget()
    home.buy("Shoes")
    home.luz.send(Server.children.remove(home.ana_id))
    expect home.contents() == "Ana: Shoes ✓, Jun: Cap, Jun: Ball, Jun: Robot"
    expect home.cost() == 119.99
    home.set_limits(100, none)
    expect home.contents() == "Ana: Shoes ✓, Jun: Cap, Jun: Ball"
    home.set_limits(0, 0)
    expect home.contents() == "Ana: Shoes ✓"
    expect refusal(home.luz, Server.surprises.add("Watch", 1, "")) == "allowed"
  })
}

test "the next box has the same limits, which a child can neither set nor see" {
  play(() => {
    home = Santos.on_a_budget()
    expect refusal(home.ana, home.limiting(500, none)) == "Only Mama can do that."
    home.set_limits(120, 100)
    for name in ["Shoes", "Cap"] { home.buy(name) }
    home.close()
    expect home.contents() == "Jun: Ball, Ana: Perfume, Ana: Jeans" and home.cost() == 90.50

    for (person, limits) in [
      (home.luz, Limits { budget: 120, per_child: 100 }),
      (home.ana, Limits {}),
    ] {
      expect person.send(Server.boxes.current()).settings.limits == limits
      expect person.send(Server.sending.past_box(1))?.settings.limits == limits
    }
  })
}

// ## Through the page

test "a child is told which wishes were passed over for money, and which for room" with test_tabs {
  play(() => {
    home = Santos.on_a_budget()

    // 3 L is free, which is just enough for the watch, and too little for the robot or the boots.
    for (name, size) in [("Watch", 3), ("Boots", 4)] {
      id = new_thing(home.luz, name, size)
      home.set_price(name, 500)
      home.jun.send(Server.wishes.add(home.jun_id, id))
    }

    expect home.jun.open_tab("/wishes/{home.jun_id}").texts(css(".ranking .badge"))
      == ["Fits", "Fits", "No room", "Not in the budget", "No room"]
    ana = home.ana.open_tab("/")
    expect ana.texts(css(".share p"))
      == ["For another box: Perfume", "For another box: Robot, Watch, Boots"]
    ana.click("How the room was shared")
    expect ana.has_text(css("details"), "A wish can also be passed over for money")
    ana.click("My wishes")
    expect ana.texts(css(".ranking .badge")) == ["Fits", "Not in the budget", "Fits"]
    home.edit_thing("Perfume", perfume => { perfume.is_available = false })
    expect becomes_true(
      5s,
      () => ana.texts(css(".ranking .badge")) == ["Fits", "Can't get it", "Fits"],
    )
  })
}

test "Mama sets and blanks the limits, and what isn't an amount changes nothing" with test_tabs {
  play(() => {
    home = Santos.on_a_budget()
    tab = home.luz.open_tab("/")
    tab.click("Set up the box")
    expect tab.value("Budget for all the wishes") == "120.00"
    for wrong in ["-1", "9.999", "1000000.01", "lots"] {
      tab.type("Budget for all the wishes", wrong)
      tab.click("Save")
      expect tab.count(css(".field-error")) == 1
      expect home.luz.send(Server.boxes.current()).settings.limits == Limits { budget: 120 }
    }

    tab.type("Budget for all the wishes", "")
    tab.type("Most for any one child", "60")
    tab.click("Save")
    expect home.luz.send(Server.boxes.current()).settings.limits == Limits { per_child: 60 }
    expect home.contents() == "Ana: Shoes, Jun: Cap, Jun: Ball, Jun: Robot"
  })
}
