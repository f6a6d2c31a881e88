import calls { Edit }
import tasks
import test_tabs { css }
import server/scenarios { kill, start, wait }
import ./boxes
import ./children
import ./family
import ./main { play }
import ./santos { Santos, buying_anyway, correcting, refusal, says, ticking, ticking_surprise }
import ./surprises
import ./wishes

with scenarios

test "something bought stays in when its wish is moved to the end, and after a restart" {
  play(() => {
    home = Santos()
    home.buy("Shoes")
    home.ana.send(Server.wishes.move(home.ana_id, home.thing("Shoes"), none))
    kill()
    start([])
    expect home.contents() == "Ana: Shoes ✓, Jun: Cap, Jun: Ball, Ana: Jeans"

    home.luz.send(ticking(home.luz, "Shoes", false))
    expect home.contents() == "Ana: Jeans, Jun: Cap, Jun: Ball, Ana: Bag"
  })
}

test "the shopping list holds still while Mama ticks it off, in any order" {
  play(() => {
    home = Santos()
    for name in ["Jeans", "Ball"] { home.buy(name) }
    expect home.contents() == "Ana: Shoes, Jun: Cap, Jun: Ball ✓, Ana: Jeans ✓"
  })
}

test "nothing but Mama's own untick takes a purchase out of the box" {
  play(() => {
    home = Santos()
    home.buy("Shoes")
    (shoes, stays) = (home.thing("Shoes"), "Mama has already bought that, so it stays as it is.")
    expect refusal(home.ana, Server.wishes.remove(home.ana_id, shoes)) == stays
    expect refusal(home.ana, Server.wishes.set_note(home.ana_id, shoes, Edit.of("", "7"))) == stays
    expect refusal(home.jun, ticking(home.luz, "Shoes", false)) == "Only Mama can do that."
    expect refusal(home.luz, home.resizing(14, 5))
      == "That leaves 9 L for wishes, and you've already bought 10 L."
    expect refusal(home.luz, home.resizing(15, 5)) == "allowed"
    home.edit_thing("Shoes", thing => {
      thing.size = 400
      thing.is_available = false
    })

    expect home.contents() == "Ana: Shoes ✓"
    expect home.ana.send(Server.boxes.current()).lists[0].wishes[0].thing.size == 10
  })
}

test "a tick from a screen that's out of date is refused" {
  play(() => {
    home = Santos()
    (shoes, jeans) = (ticking(home.luz, "Shoes", true), ticking(home.luz, "Jeans", true))
    _ = home.ana.send(Server.wishes.set_note(home.ana_id, home.thing("Shoes"), Edit.of("", "7")))
    home.ana.send(Server.wishes.remove(home.ana_id, home.thing("Jeans")))
    expect refusal(home.luz, shoes).contains("changed since you saw it")
    expect refusal(home.luz, jeans) == "The wishes have changed, and that's no longer in the box."
  })
}

test "every change to what's bought is refused once its box has closed, and from a child" {
  play(() => {
    home = Santos.on_a_budget()
    home.buy("Shoes")
    home.luz.send(Server.surprises.add("Watch", 1, ""))
    correction = correcting(home.luz, "Shoes", 75)
    others = [
      ticking(home.luz, "Jeans", true),
      ticking(home.luz, "Shoes", false),
      buying_anyway(home.luz, "Robot"),
      ticking_surprise(home.luz, "Watch", true),
    ]
    home.close()

    for (sender, told) in [
      (home.luz, "That box has been closed."),
      (home.ana, "Only Mama can do that."),
    ] {
      expect refusal(sender, correction) == told
      for call in others { expect refusal(sender, call) == told }
    }

    expect home.contents() == "Jun: Cap, Ana: Perfume, Ana: Jeans, Jun: Ball"
    expect home.luz.send(Server.surprises.list()).map(it => it.is_bought) == [false]
  })
}

test "a box that's too small is refused for its surprises, then their room, then her purchases" {
  play(() => {
    home = Santos.on_a_budget()
    home.buy("Shoes")
    home.luz.send(Server.surprises.add("Watch", 4, ""))
    before = home.luz.send(Server.boxes.current())
    expect refusal(home.luz, home.resizing(2, 3)) == "Your surprises already take 4 L."
    expect refusal(home.luz, home.resizing(4, 5))
      == "The room for surprises can't be bigger than the box."
    expect refusal(home.luz, home.resizing(14, 5))
      == "That leaves 9 L for wishes, and you've already bought 10 L."
    expect home.luz.send(Server.boxes.current()) == before
  })
}

test "if Mama ticks something as both children push it out, it's bought and in, or neither" {
  play(() => {
    home = Santos()
    racing = [
      (home.luz, ticking(home.luz, "Jeans", true)),
      (home.ana, Server.wishes.remove(home.ana_id, home.thing("Jeans"))),
      (home.jun, Server.wishes.move(home.jun_id, home.thing("Robot"), home.thing("Cap"))),
    ]
    simulate(only: [], () => {
      replies = tasks.map_index(3, i => racing[i].0.post_call(racing[i].1))
      expect home.contents()
        == if replies[0].status() == 200 {
          "Ana: Jeans ✓, Jun: Robot, Ana: Shoes, Jun: Cap"
        } else {
          "Ana: Shoes, Jun: Robot, Jun: Cap, Jun: Ball"
        }
    })
  })
}

// ## Through the page

test "Mama's list has just what got into the box, and counts her ticks" with test_tabs {
  play(() => {
    home = Santos()
    _ = home.ana.send(Server.wishes.set_note(home.ana_id, home.thing("Shoes"), Edit.of("", "7")))
    tab = home.luz.open_tab("/shopping")
    expect tab.texts(css(".purchases b")) == ["Ball", "Cap", "Jeans", "Shoes"]
    expect tab.texts(css(".purchases small")) == ["For Jun", "For Jun", "For Ana", "For Ana · 7"]
    expect tab.texts(css(".purchases .liters")) == ["8 L", "3 L", "5 L", "10 L"]
    for box in ["Shoes for Ana", "Cap for Jun", "Shoes for Ana"] { tab.click(box) }
    tab.click("Cancel")
    expect tab.is_checked("Shoes for Ana") and tab.is_visible("2 of 4 bought for box 1")
    tab.click("Shoes for Ana")
    tab.click("Untick")
    expect tab.is_visible("1 of 4 bought for box 1")
    expect ["value", "max"].map(name => tab.attribute(css("progress"), name) else "") == ["1", "4"]
    expect home.contents() == "Ana: Shoes, Jun: Cap ✓, Jun: Ball, Ana: Jeans"
    expect home.ana.open_tab("/shopping").is_visible("Only Mama can do that.")
  })
}

test "a tick shows at once, and Mama is told if a child's change overtakes it" with test_tabs {
  play(() => {
    home = Santos()
    tab = home.luz.open_tab("/shopping")
    tab.set_network(:late_request(5s))
    tab.click("Jeans for Ana")
    expect tab.is_checked("Jeans for Ana") and not tab.is_checked("Shoes for Ana")
    home.jun.send(Server.wishes.move(home.jun_id, home.thing("Robot"), home.thing("Cap")))
    wait(6s)
    expect says(tab, "That's no longer in the box. If you've bought it, find it under “Left out”.")
    expect tab.texts(css(".purchases b")) == ["Ball", "Cap", "Robot", "Shoes"]
  })
}

test "what's bought for a child stays in the box after they're removed" with test_tabs {
  play(() => {
    home = Santos()
    home.buy("Shoes")
    home.luz.send(Server.children.remove(home.ana_id))
    expect home.contents() == "Ana: Shoes ✓, Jun: Cap, Jun: Ball, Jun: Robot"
    tab = home.luz.open_tab("/")
    expect tab.texts(css(".share h2, .share .liters")) == ["Jun", "17 L", "Ana", "10 L"]
    expect tab.count(css(".parcel.bought")) == 1
  })
}

test "Mama is warned before she unticks a removed child's purchase" with test_tabs {
  play(() => {
    home = Santos.on_a_budget()
    home.buy("Cap")
    home.luz.send(Server.children.remove(home.jun_id))
    tab = home.luz.open_tab("/shopping")
    tab.click("Cap for Jun")
    expect tab.has_text(css("dialog"), "it will leave the box for good")
    tab.click("Cancel")
    expect home.contents() == "Jun: Cap ✓, Ana: Shoes, Ana: Perfume"
    tab.click("Cap for Jun")
    tab.click("Untick")
    expect home.contents() == "Ana: Shoes, Ana: Perfume"
  })
}

// What happens after Mama buys Jun's cap.
type Since =
  | nothing
  | moved_last
  | switched_off
  | ana_removed
  | removed
  | let_back_in
  | wished_again

test "an untick says that it's for good just when she can't buy that wish again" with test_tabs {
  (since, is_while_asked) = (each(Since.all), each(false, true))
  play(() => {
    home = Santos.on_a_budget()
    cap = home.thing("Cap")
    home.ana.send(Server.wishes.add(home.ana_id, cap))
    home.buy("Cap")
    tab = home.luz.open_tab("/shopping")
    if is_while_asked { tab.click("Cap for Jun") }

    match since {
      :nothing => {}
      :moved_last => home.jun.send(Server.wishes.move(home.jun_id, cap, none))
      :switched_off => home.edit_thing("Cap", thing => { thing.is_available = false })
      :ana_removed => home.luz.send(Server.children.remove(home.ana_id))
      else => home.luz.send(Server.children.remove(home.jun_id))
    }

    if since is :let_back_in | :wished_again {
      home.jun.send(Server.family.ask_to_join(home.luz.send(Server.children.roster()).code))
      home.luz.send(Server.children.let_in(home.jun_id))
    }

    if since == :wished_again { home.jun.send(Server.wishes.add(home.jun_id, cap)) }

    // The question may have been withdrawn.
    wait(5s)
    if tab.count(css("dialog")) == 0 { tab.click("Cap for Jun") }
    question = copy tab.texts(css("dialog p"))[0]
    tab.click("Untick")
    expect not home.contents().contains("✓")

    home.edit_thing("Cap", thing => { thing.is_available = true })
    wait(5s)
    can_buy_again = tab.count(
      css(`[aria-label="Cap for Jun"], [aria-label="I bought it anyway: Cap for Jun"]`)
    ) > 0
    expect question.contains("for good") != can_buy_again
    expect question.starts_with("The box will be shared out again, and its room") == can_buy_again
  })
}

test "a tick is of one row, even if two children have the same name and wish" with test_tabs {
  play(() => {
    home = Santos.on_a_budget()
    little_id = home.luz.send(Server.children.add_little_one("Jun"))
    home.luz.send(Server.wishes.add(little_id, home.thing("Cap")))
    expect home.contents() == "Ana: Shoes, Jun: Cap, Jun: Cap, Jun: Ball" and home.cost() == 99.98

    tab = home.luz.open_tab("/shopping")
    expect tab.texts(css(".purchases b")) == ["Ball", "Cap", "Cap", "Shoes"]
    checkboxes = [1, 2, 3, 4].map(row => css(".purchases li:nth-child({row}) input"))
    tab.set_network(:late_request(5s))
    tab.click(checkboxes[2])
    expect checkboxes.map(it => tab.is_checked(it)) == [false, false, true, false]
    wait(10s)
    expect checkboxes.map(it => tab.is_checked(it)) == [false, false, true, false]
    bought = home.luz.send(Server.boxes.current()).gifts.filter(it => it.is_bought)
    expect bought.map(it => it.child_id) == [little_id]
    expect tab.texts(css(".spending dd"))[0] == "9.99"
  })
}
