// What things cost, and what a purchase keeps.
import calls { Edit }
import test_tabs { css }
import server/scenarios { becomes_true, wait }
import ../share/gifts { Thing }
import ../share/money { Amount }
import ./boxes
import ./main { play }
import ./santos { Santos, new_mama, refusal, says, ticking }
import ./sending
import ./surprises
import ./things
import ./wishes

with scenarios

test "a gift follows its thing's price until it's bought, and then keeps it" {
  play(() => {
    home = Santos.with_prices()
    expect home.contents() == "Ana: Shoes, Jun: Cap, Jun: Ball, Ana: Perfume, Ana: Jeans"
    expect home.prices() == [60, 9.99, 20, 45, 25.50]
    home.set_price("Cap", none)
    for name in ["Shoes", "Cap"] { home.buy(name) }
    for name in ["Shoes", "Cap", "Ball"] { home.set_price(name, 7) }
    expect home.prices() == [60, none, 7, 45, 25.50]
    home.luz.send(ticking(home.luz, "Shoes", false))
    expect home.prices() == [7, none, 7, 45, 25.50]
  })
}

test "a tick is refused if the price has changed since Mama saw it" {
  play(() => {
    home = Santos.with_prices()
    late = ticking(home.luz, "Shoes", true)
    home.set_price("Shoes", 61)
    expect refusal(home.luz, late).contains("changed since you saw it")
  })
}

test "a child can't set a price, and is sent none" {
  play(() => {
    home = Santos.with_prices()
    cap = home.listed("Cap")
    cheaper = Edit.of(cap.thing, Thing { ..cap.thing, price: 1 })
    expect refusal(home.jun, Server.things.update(cap.id, cheaper)) == "Only Mama can do that."

    home.buy("Shoes")
    box = home.ana.send(Server.boxes.current())
    expect box.gifts.map(gift => gift.price) == List.filled(5, none)
    expect box.lists.flat_map(list => list.wishes.map(it => it.thing.price)) == List.filled(6, none)
    expect home.ana.send(Server.wishes.choices(home.ana_id)).map(it => it.thing.price)
      == List.filled(3, none)

    home.close()
    expect home.ana.send(Server.sending.past_box(1))?.gifts.map(gift => gift.price) == [none]
    expect home.luz.send(Server.sending.past_box(1))?.gifts.map(gift => gift.price) == [60]
  })
}

// ## Through the page

test "Mama prices a thing as she adds it, and can blank the price" with test_tabs {
  play(() => {
    luz = new_mama()
    tab = luz.open_tab("/things")
    tab.click("Add a thing")
    tab.type("Name", "Cap")
    tab.click("A loaf")
    for wrong in ["-1", "9.999", "1000000.01", "lots"] {
      tab.type("Price", wrong)
      tab.click("Add")
      expect tab.count(css(".field-error")) == 1 and luz.send(Server.things.list()).is_empty()
    }

    tab.type("Price", "1000000")
    tab.click("Add")
    expect luz.send(Server.things.list())[0].thing.price == 1_000_000
    tab.click("Edit Cap")
    expect tab.value("Price") == "1000000.00"
    tab.type("Price", "")
    tab.click("Save")
    expect luz.send(Server.things.list())[0].thing.price is none
  })
}

// In the order of the list: Ball, Cap, Jeans, Perfume, Robot and Shoes.
fn listed_prices(home: Santos) -> List<Amount?> {
  home.luz.send(Server.things.list()).map(it => it.thing.price)
}

test "Mama types prices down her list on a phone, without waiting for each save" with test_tabs {
  play(() => {
    home = Santos.with_prices()
    tab = home.luz.open_tab("/things")
    tab.resize(390, 800)
    tab.set_network(:late_request(2s))
    tab.click("Price of Ball")
    for (name, typed) in [
      ("Ball", "21"), ("Cap", ""), ("Jeans", "0"), ("Perfume", "45"), ("Robot", "7.5"),
      ("Shoes", "61.25"),
    ] {
      expect tab.is_focused("Price of {name}")
      tab.type("Price of {name}", typed)
      tab.press("enter")
    }

    wait(20s)
    expect listed_prices(home) == [21, none, 0, 45, 7.50, 61.25]
    expect tab.value("Price of Robot") == "7.50"
    expect home.prices() == [61.25, none, 21, 45, 0]
  })
}

test "a price in the list is saved as she leaves it, unless it isn't an amount" with test_tabs {
  play(() => {
    home = Santos.with_prices()
    tab = home.luz.open_tab("/things")
    tab.type("Price of Cap", "9.999")
    tab.press("enter")
    expect tab.is_focused("Price of Cap") and tab.count(css(".field-error")) == 1
    expect home.listed("Cap").thing.price == 9.99
    tab.type("Price of Cap", "12")
    tab.press("tab")
    expect home.listed("Cap").thing.price == 12 and tab.count(css(".field-error")) == 0

    // It follows another device, and doesn't undo what that did.
    home.edit_thing("Cap", cap => { (cap.size, cap.price) = (2, 13) })
    expect becomes_true(5s, () => tab.value("Price of Cap") == "13.00")
    tab.type("Price of Cap", "14")
    tab.press("enter")
    expect home.listed("Cap").thing == Thing { name: "Cap", size: 2, price: 14 }
  })
}

test "Enter tries a failed save again, and typing replaces the next price" with test_tabs {
  play(() => {
    home = Santos.with_prices()
    tab = home.luz.open_tab("/things")
    tab.set_network(:offline)
    tab.type("Price of Ball", "3")
    tab.press("enter")
    wait(1m)
    expect tab.is_visible("The server can't be reached. Please try again.")
    tab.set_network(:ok)
    tab.press_in("Price of Ball", "enter")
    for key in ["5", "enter"] { tab.press(key) }
    wait(1m)
    expect listed_prices(home) == [3, 5, 25.50, 45, 30, 60]
  })
}

test "Back saves the price that she has just typed, and the box is planned with it" with test_tabs {
  play(() => {
    home = Santos.on_a_budget()
    tab = home.luz.open_tab("/")
    tab.click("Things")
    tab.type("Price of Ball", "75")
    tab.back()
    wait(5s)
    expect home.listed("Ball").thing.price == 75 and home.cost() == 99.99
    expect tab.address() == "/"
    expect tab.texts(css(".gifts li")) == ["Shoes · 10 L", "Cap · 3 L", "Robot · 6 L"]
  })
}

test "Back saves neither a surprise nor a correction that she's typing" with test_tabs {
  play(() => {
    home = Santos.on_a_budget()
    home.buy("Shoes")
    tab = home.luz.open_tab("/")
    tab.click("Shopping")
    tab.type("Surprise", "Watch")
    tab.type("Liters", "1")
    tab.back()
    wait(5s)
    expect tab.address() == "/" and home.luz.send(Server.surprises.list()).is_empty()

    tab.click("Shopping")
    tab.click("Correct what you paid: Shoes for Ana")
    tab.type("What you paid", "75")
    tab.back()
    wait(5s)
    expect tab.address() == "/" and home.prices() == [60, 9.99, 20, 25.50]
  })
}

type WayOut = link | back | forward

test "however she leaves Things, what she typed is saved then, if it's an amount" with test_tabs {
  set_time_limit(3m)
  (way, is_slow) = (each(WayOut.all), each(false, true))
  entries: [(Str, Amount?, Str)] = [
    ("75", 75, "Cap Robot Shoes"),
    ("", none, "Ball Cap Perfume Shoes"),
    ("9.999", 20, "Ball Cap Jeans Shoes"),
  ]

  play(() => {
    home = Santos.on_a_budget()
    tab = home.luz.open_tab("/shopping")
    for (typed, price, planned) in entries {
      home.set_price("Ball", 20)
      for link in ["Things", "Shopping"] { tab.click(link) }
      tab.back()
      tab.type("Price of Ball", typed)
      wait(10s)
      expect home.listed("Ball").thing.price == 20

      if is_slow { tab.set_network(:late_request(5s), optional: true) }
      match way {
        :link => tab.click("Shopping")
        :back => tab.back()
        :forward => tab.forward()
      }

      wait(10s)
      expect listed_prices(home) == [price, 9.99, 25.50, 45, 30, 60]
      expect tab.address() == "/shopping" and tab.texts(css(".purchases b")).join(" ") == planned
      expect typed == "9.999" or not says(tab, "may not have been saved")
    }
  })
}
