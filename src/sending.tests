import calls { Edit }
import test_tabs { css }
import time
import server/scenarios { wait }
import ./main { play }
import ./santos { Santos, closing, new_thing, refusal, says, ticking, ticking_surprise }
import ./wishes
import ./children
import ./family

with scenarios

test "closing sends what's bought, and carries the other wishes and surprises over" {
  play(() => {
    home = Santos()
    luz = home.luz
    home.jun.send(Server.wishes.add(home.jun_id, home.thing("Shoes")))
    for name in ["Shoes", "Ball"] { home.buy(name) }
    for name in ["Watch", "Scarf"] { luz.send(Server.surprises.add(name, 2, "")) }
    luz.send(ticking_surprise(home.luz, "Watch", true))
    home.close()

    expect (home.ana.send(Server.sending.past_box(1))?.gifts else []).map(it => it.name)
      == ["Shoes", "Ball"]
    expect luz.send(Server.surprises.in_box(1)).map(it => it.name) == ["Watch"]
    expect luz.send(Server.surprises.list()).map(it => it.name) == ["Scarf"]
    expect refusal(home.ana, Server.surprises.in_box(1)) == "Only Mama can do that."

    // Only Ana's shoes were sent, so Jun still wants his. It's now his turn to go first.
    lists = luz.send(Server.boxes.current()).lists
    expect lists.map(list => list.wishes.map(it => it.thing.name).join(" "))
      == ["Jeans Bag", "Cap Robot Shoes"]
    expect home.contents() == "Jun: Cap, Ana: Jeans, Jun: Robot, Ana: Bag"
  })
}

test "the next box has the same size and room for surprises, but no closing day" {
  play(() => {
    home = Santos()
    undated = home.luz.send(Server.boxes.current()).settings
    dated = BoxSettings { ..undated, closes_on: time.Date.of(2027, 3, 20) }
    _ = home.luz.send(Server.boxes.change_settings(Edit.of(undated, dated)))
    home.buy("Shoes")
    home.close()
    expect home.luz.send(Server.boxes.current()).settings == undated
  })
}

test "a box isn't closed by a child, while it's empty, or from a screen that's out of date" {
  play(() => {
    home = Santos()
    (while_empty, late_tick) = (closing(home.luz), ticking(home.luz, "Cap", true))
    expect refusal(home.luz, while_empty).starts_with("The box is still empty.")
    home.buy("Shoes")
    expect refusal(home.luz, while_empty).contains("changed since you saw it")
    request = closing(home.luz)
    expect refusal(home.ana, request) == "Only Mama can do that."
    home.luz.send(request)
    expect refusal(home.luz, request) == "That box has already been closed."
    expect refusal(home.luz, late_tick) == "That box has been closed."
  })
}

test "a closing that arrives after a surprise was ticked or unticked is refused" {
  play(() => {
    home = Santos()
    home.buy("Shoes")
    home.luz.send(Server.surprises.add("Watch", 1, ""))
    for is_bought in [true, false] {
      late = closing(home.luz)
      home.luz.send(ticking_surprise(home.luz, "Watch", is_bought))
      expect refusal(home.luz, late).contains("changed since you saw it")
    }

    // One that's only planned carries over, so it's no reason to stop her.
    request = closing(home.luz)
    home.luz.send(Server.surprises.add("Scarf", 1, ""))
    expect refusal(home.luz, request) == "allowed"
  })
}

test "a box is closed once, even if the server crashes or its disk fails" {
  play(() => {
    home = Santos()
    home.buy("Shoes")
    (same_call, request) = (home.luz.with_header("idempotency-key", "closing"), closing(home.luz))
    _ = simulate(() => same_call.post_call(request))
    same_call.send(request)
    expect home.ana.send(Server.sending.past_box(none))?.number == 1
    expect home.contents() == "Jun: Cap, Ana: Jeans, Jun: Ball, Ana: Bag"
  })
}

test "a sent box outlasts its children, and its family can't be deleted" {
  play(() => {
    home = Santos()
    home.buy("Shoes")
    home.close()
    for id in [home.ana_id, home.jun_id] { home.luz.send(Server.children.remove(id)) }
    expect refusal(home.luz, Server.family.delete())
      == "A family that has sent a box can't be deleted."
    expect (home.luz.send(Server.sending.past_box(1))?.gifts else [])[0].child_name == "Ana"
    expect refusal(home.ana, Server.sending.past_box(1)) == "You aren't in a family yet."
  })
}

// ## Through the page

test "Mama closes two boxes, and a child sees what was in each but the surprise" with test_tabs {
  play(() => {
    home = Santos()
    home.luz.send(Server.surprises.add("Ukulele", 3, ""))
    luz = home.luz.open_tab("/sent")
    expect luz.is_visible("No box has been sent yet.")
    luz.click("Shopping")
    expect luz.is_disabled("Close the box")
    for tick in ["Shoes for Ana", "Cap for Jun", "Ball for Jun", "Bought Ukulele"] {
      luz.click(tick)
    }

    luz.click("Close the box")
    expect luz.has_text(css("dialog"), "the 4 things that you've ticked off, and 3 wishes will")
    luz.click("Tape it shut")
    expect luz.address() == "/sent" and luz.texts(css(".surprises b")) == ["Ukulele"]
    home.buy("Bag")
    home.close()

    ana = home.ana.open_tab("/sent")
    expect ana.texts(css(".share li")) == ["Bag · 12 L (bought)"]
    ana.click("Box 1")
    expect ana.texts(css(".share h2, .share .liters")) == ["Ana", "10 L", "Jun", "11 L"]
    expect ana.is_visible("Closed Mar 1, 2027") and not ana.received_text().contains("Ukulele")
    ana.click("My wishes")
    ana.click("Wish for Cap")
    expect ana.texts(css(".ranking small")) == ["5 L · Carried over", "3 L"]
  })
}

test "Mama can still close the box if her purchases change places as she decides" with test_tabs {
  play(() => {
    home = Santos()
    for name in ["Cap", "Ball"] { home.buy(name) }
    luz = home.luz.open_tab("/shopping")
    luz.click("Close the box")
    home.jun.send(Server.wishes.move(home.jun_id, home.thing("Ball"), home.thing("Cap")))
    wait(5s)
    expect home.contents() == "Ana: Shoes, Jun: Ball ✓, Jun: Cap ✓, Ana: Jeans"
    luz.click("Tape it shut")
    expect luz.address() == "/sent"
  })
}

test "the box isn't closed if a surprise is ticked or unticked as Mama decides" with test_tabs {
  play(() => {
    home = Santos()
    home.buy("Shoes")
    home.luz.send(Server.surprises.add("Watch", 1, ""))
    luz = home.luz.open_tab("/shopping")
    for is_bought in [true, false] {
      luz.click("Close the box")
      home.luz.send(ticking_surprise(home.luz, "Watch", is_bought))
      wait(5s)
      luz.click("Tape it shut")
      expect luz.address() == "/shopping" and luz.is_visible("Close the box")
      expect says(luz, "That wasn't saved")
    }

    luz.click("Close the box")
    luz.click("Tape it shut")
    expect luz.address() == "/sent"
  })
}

test "the room that a sent box kept for surprises can be read without a mouse" with test_tabs {
  play(() => {
    home = Santos()
    home.buy("Shoes")
    home.close()
    _ = home.luz.send(home.resizing(50, 9))
    expect home.ana.open_tab("/sent").texts(css(".totals dd")) == ["10 L", "5 L", "18 L"]
  })
}

test "the Sent screen fetches only the box that it shows" with test_tabs {
  play(() => {
    home = Santos.wishing(20, [], [])
    for name in ["Ukulele", "Kite", "Yo-yo"] {
      home.ana.send(Server.wishes.add(home.ana_id, new_thing(home.luz, name, 2)))
      home.buy(name)
      home.close()
    }

    tab = home.ana.open_tab("/sent")
    expect tab.texts(css("[role=tab]")) == ["Box 3", "Box 2", "Box 1"]
    expect tab.texts(css(".share li")) == ["Yo-yo · 2 L (bought)"]
    tab.click("Box 2")
    expect tab.texts(css(".share li")) == ["Kite · 2 L (bought)"]

    // A number that isn't a sent box's shows the last one.
    for number in [0, 4] {
      tab.visit("/sent?number={number}")
      expect tab.texts(css(".share li")) == ["Yo-yo · 2 L (bought)"]
    }

    expect not tab.received_text().contains("Ukulele")
  })
}
