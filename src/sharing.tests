// When the box is shared out again, and what becomes of Mama's purchases then.
import calls { Edit }
import test_tabs { css }
import time
import server/scenarios
import ../share/gifts { BoxSettings }
import ./boxes
import ./children
import ./main { play }
import ./santos { Santos, new_thing, ticking_surprise }
import ./surprises
import ./wishes

with scenarios

// There's 20 L for wishes. The box holds Ana's shoes, Jun's cap and her jeans, and Mama has bought
// only the jeans. If those went in first, Jun's backpack would take the room of the shoes.
fn with_jeans_bought() -> Santos {
  home = Santos.wishing(25, [("Shoes", 10), ("Jeans", 4)], [("Cap", 3), ("Backpack", 12)])
  home.buy("Jeans")
  home
}

fn free_liters(home: Santos) -> Int {
  box = home.luz.send(Server.boxes.current())
  box.settings.room_for_wishes() - box.gifts.sum(gift => gift.size)
}

// ## Words move nothing

test "noting a shoe size leaves the shoes in, and Mama sees the note" with test_tabs {
  play(() => {
    home = with_jeans_bought()
    _ = home.ana.send(
      Server.wishes.set_note(home.ana_id, home.thing("Shoes"), Edit.of("", "size 7"))
    )
    expect home.contents() == "Ana: Shoes, Jun: Cap, Ana: Jeans ✓"
    tab = home.luz.open_tab("/")
    expect tab.texts(css(".totals dd")) == ["17 L", "5 L", "3 L"]
    tab.click("Shopping")
    expect tab.texts(css(".purchases b")) == ["Cap", "Jeans", "Shoes"]
    expect tab.texts(css(".purchases small")) == ["For Jun", "For Ana", "For Ana · size 7"]
  })
}

test "a new name or kind moves nothing, and shows on all but what's bought" {
  play(() => {
    home = with_jeans_bought()
    for name in ["Cap", "Jeans"] {
      home.edit_thing(name, thing => {
        thing.name = "Blue {name}"
        thing.kind = :clothes
        thing.note = "On sale"
      })
    }

    expect home.contents() == "Ana: Shoes, Jun: Blue Cap, Ana: Jeans ✓"
    expect home.luz.send(Server.boxes.current()).gifts.map(it => it.kind)
      == [:other, :clothes, :other]
  })
}

test "a closing day moves nothing" {
  play(() => {
    home = with_jeans_bought()
    undated = home.luz.send(Server.boxes.current()).settings
    dated = BoxSettings { ..undated, closes_on: time.Date.of(2027, 3, 20) }
    _ = home.luz.send(Server.boxes.change_settings(Edit.of(undated, dated)))
    expect home.luz.send(Server.boxes.current()).settings == dated
    expect home.contents() == "Ana: Shoes, Jun: Cap, Ana: Jeans ✓"
  })
}

test "saving the box, a thing or a list unchanged moves nothing" {
  play(() => {
    home = with_jeans_bought()
    (list, shoes) = (home.ana_id, home.thing("Shoes"))
    _ = home.luz.send(home.resizing(25, 5))
    home.edit_thing("Shoes", _ => {})
    _ = home.ana.send(Server.wishes.set_note(list, shoes, Edit.of("", "")))
    home.ana.send(Server.wishes.add(list, shoes))
    home.ana.send(Server.wishes.move(list, shoes, home.thing("Jeans")))
    home.ana.send(Server.wishes.remove(list, home.thing("Cap")))
    expect home.contents() == "Ana: Shoes, Jun: Cap, Ana: Jeans ✓"
  })
}

// ## A purchase takes its own turn

test "a last wish that can't fit costs nobody their first" {
  play(() => {
    home = with_jeans_bought()
    home.jun.send(Server.wishes.add(home.jun_id, new_thing(home.luz, "Bike", 40)))
    expect home.contents() == "Ana: Shoes, Jun: Cap, Ana: Jeans ✓"
  })
}

test "Jun can't push the shoes out by putting his backpack first" {
  play(() => {
    home = with_jeans_bought()
    home.jun.send(Server.wishes.move(home.jun_id, home.thing("Backpack"), home.thing("Cap")))
    expect home.contents() == "Ana: Shoes, Jun: Cap, Ana: Jeans ✓"
  })
}

test "a purchase takes its turn at its new place on the list" {
  play(() => {
    home = with_jeans_bought()
    home.ana.send(Server.wishes.move(home.ana_id, home.thing("Jeans"), home.thing("Shoes")))
    expect home.contents() == "Ana: Jeans ✓, Jun: Cap, Jun: Backpack"
    expect free_liters(home) == 1
  })
}

test "a purchase keeps its turn and its size, even if Mama can no longer get it" {
  play(() => {
    home = with_jeans_bought()
    home.edit_thing("Jeans", jeans => {
      jeans.size = 9
      jeans.is_available = false
    })

    expect home.contents() == "Ana: Shoes, Jun: Cap, Ana: Jeans ✓"
    expect free_liters(home) == 3
  })
}

// ## Purchases that the turns leave out

test "only the purchase that a new order would leave out goes in first" {
  play(() => {
    home = with_jeans_bought()
    home.buy("Shoes")
    home.ana.send(Server.wishes.move(home.ana_id, home.thing("Jeans"), home.thing("Shoes")))
    expect home.contents() == "Ana: Shoes ✓, Jun: Cap, Ana: Jeans ✓"
  })
}

test "a purchase that a smaller box would leave out goes in first" {
  play(() => {
    home = with_jeans_bought()
    _ = home.luz.send(home.resizing(19, 5))
    expect home.contents() == "Ana: Jeans ✓, Jun: Cap"
    expect free_liters(home) == 7
  })
}

test "words move nothing, even where sharing out again would" {
  play(() => {
    home = Santos.wishing(27, [("Shoes", 10), ("Jeans", 4)], [("Cap", 3), ("Backpack", 12)])
    (list, shoes) = (home.ana_id, home.thing("Shoes"))
    home.buy("Cap")
    home.jun.send(Server.wishes.move(home.jun_id, home.thing("Backpack"), home.thing("Cap")))
    home.buy("Jeans")
    _ = home.ana.send(Server.wishes.set_note(list, shoes, Edit.of("", "size 7")))
    home.ana.send(Server.wishes.move(list, shoes, home.thing("Jeans")))
    home.edit_thing("Shoes", thing => { thing.name = "Boots" })
    _ = home.luz.send(home.resizing(27, 5))
    home.correct("Jeans", none)
    expect home.contents() == "Jun: Cap ✓, Ana: Boots, Ana: Jeans ✓"

    // The turns alone give the boots and the backpack, so now both purchases go in first.
    home.jun.send(Server.wishes.add(home.jun_id, new_thing(home.luz, "Bike", 40)))
    expect home.contents() == "Jun: Cap ✓, Ana: Jeans ✓, Jun: Backpack"
  })
}

// ## Who goes first

// There's room for only one of these, so it goes to whoever is first.
fn with_room_for_one() -> Santos { Santos.wishing(15, [("Shoes", 10)], [("Ball", 10)]) }

fn send_only_a_surprise(home: Santos) {
  home.luz.send(Server.surprises.add("Watch", 1, ""))
  home.luz.send(ticking_surprise(home.luz, "Watch", true))
  home.close()
}

test "a new child doesn't cost the child who goes first their turn" {
  play(() => {
    home = with_room_for_one()
    for _ in 0..3 { send_only_a_surprise(home) }
    expect home.contents() == "Jun: Ball"
    bea = home.luz.send(Server.children.add_little_one("Bea"))
    home.luz.send(Server.wishes.add(bea, new_thing(home.luz, "Bike", 40)))
    expect home.contents() == "Jun: Ball"

    home.luz.send(Server.wishes.add(bea, new_thing(home.luz, "Doll", 10)))
    for first in ["Bea: Doll", "Ana: Shoes", "Jun: Ball"] {
      send_only_a_surprise(home)
      expect home.contents() == first
    }
  })
}

test "nor does removing another child" {
  play(() => {
    home = with_room_for_one()
    bea = home.luz.send(Server.children.add_little_one("Bea"))
    home.luz.send(Server.wishes.add(bea, new_thing(home.luz, "Doll", 10)))
    send_only_a_surprise(home)
    expect home.contents() == "Jun: Ball"
    home.luz.send(Server.children.remove(home.ana_id))
    expect home.contents() == "Jun: Ball"
    send_only_a_surprise(home)
    expect home.contents() == "Bea: Doll"
  })
}
