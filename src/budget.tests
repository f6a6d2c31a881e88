// How the two limits change the sharing.
import server/scenarios
import ../share/money { Limits }
import ./boxes
import ./children
import ./main { play }
import ./santos { Santos, refusal }
import ./sending
import ./surprises

with scenarios

const within_budget = "Ana: Shoes, Jun: Cap, Jun: Ball, Ana: Jeans"

test "a wish is passed over if it would go even a cent past the budget" {
  play(() => {
    home = Santos.on_a_budget()
    expect home.contents() == within_budget and home.cost() == 115.49
    home.set_limits(115.49, none)
    expect home.contents() == within_budget
    home.set_limits(115.48, none)
    expect home.contents() == "Ana: Shoes, Jun: Cap, Jun: Ball" and home.cost() == 89.99
    home.set_limits(none, none)
    expect home.contents() == "Ana: Shoes, Jun: Cap, Jun: Ball, Ana: Perfume, Ana: Jeans"
    expect home.cost() == 160.49
  })
}

test "what one child can't have for their own limit goes to the other" {
  play(() => {
    home = Santos.on_a_budget()
    home.set_limits(120, 60)
    expect home.contents() == "Ana: Shoes, Jun: Cap, Jun: Ball, Jun: Robot"
    expect home.cost() == 119.99
  })
}

test "a new price shares the box out again" {
  play(() => {
    home = Santos.on_a_budget()
    home.set_price("Perfume", 30.01)
    expect home.contents() == "Ana: Shoes, Jun: Cap, Jun: Ball, Ana: Perfume"
  })
}

test "a purchase that the budget would leave out goes in first, at its own price" {
  play(() => {
    home = Santos.on_a_budget()
    home.buy("Jeans")
    home.set_price("Jeans", 99)
    home.set_limits(80, none)
    expect home.contents() == "Ana: Jeans ✓, Jun: Cap, Jun: Ball" and home.cost() == 55.49
  })
}

test "a removed child's purchase counts toward the budget, which can go below what's spent" {
  play(() => {
    home = Santos.on_a_budget()
    home.buy("Shoes")
    home.luz.send(Server.children.remove(home.ana_id))
    expect home.contents() == "Ana: Shoes ✓, Jun: Cap, Jun: Ball, Jun: Robot"
    expect home.cost() == 119.99
    home.set_limits(100, none)
    expect home.contents() == "Ana: Shoes ✓, Jun: Cap, Jun: Ball"
    home.set_limits(0, 0)
    expect home.contents() == "Ana: Shoes ✓"
    expect refusal(home.luz, Server.surprises.add("Watch", 1, "")) == "allowed"
  })
}

test "the next box has the same limits, which a child can neither set nor see" {
  play(() => {
    home = Santos.on_a_budget()
    expect refusal(home.ana, home.limiting(500, none)) == "Only Mama can do that."
    home.set_limits(120, 100)
    for name in ["Shoes", "Cap"] { home.buy(name) }
    home.luz.send(home.closing())
    expect home.contents() == "Jun: Ball, Ana: Perfume, Ana: Jeans" and home.cost() == 90.50

    for (person, limits) in [
      (home.luz, Limits { budget: 120, per_child: 100 }),
      (home.ana, Limits {}),
    ] {
      expect person.send(Server.boxes.current()).settings.limits == limits
      expect person.send(Server.sending.past_box(1))?.settings.limits == limits
    }
  })
}
