// Mama buys a wish that was left out.
import calls { Edit }
import tasks
import test_tabs { css }
import server/scenarios { becomes_true, kill, start, wait }
import ../share/gifts { total_cost }
import ../share/words { Note }
import ./boxes
import ./children
import ./main { play }
import ./santos { Santos, buying_anyway, refusal, says, ticking, within_budget }
import ./sending
import ./wishes

with scenarios

const changed = "changed since you saw it"
const gone = "That's no longer wished for, or you've switched it off."

test "a wish with no room is bought anyway, others give way, and an untick undoes it" {
  play(() => {
    home = Santos.on_a_budget()
    home.buy_anyway("Robot")
    kill()
    start([])
    expect home.contents() == "Jun: Robot ✓, Ana: Shoes, Jun: Cap, Jun: Ball"
    expect home.prices() == [30, 60, 9.99, 20]

    home.luz.send(ticking(home.luz, "Robot", false))
    expect home.contents() == within_budget
  })
}

test "what a correction pushed out is bought anyway and sent, and a late request is refused" {
  play(() => {
    home = Santos.on_a_budget()
    home.buy("Shoes")
    tick = ticking(home.luz, "Jeans", true)
    home.correct("Shoes", 75)
    expect refusal(home.luz, tick)
      == "That's no longer in the box. If you've bought it, find it under “Left out”."
    home.buy_anyway("Jeans")
    expect home.contents() == "Ana: Shoes ✓, Ana: Jeans ✓, Jun: Cap"
    expect home.prices() == [75, 25.50, 9.99]

    late = buying_anyway(home.luz, "Perfume")
    home.close()
    sent = home.luz.send(Server.sending.past_box(1))?.gifts else []
    expect sent.map(it => it.name).join(" ") == "Shoes Jeans" and total_cost(sent) == 100.50
    expect home.ana.send(Server.boxes.current()).lists[0].wishes.map(it => it.thing.name)
      == ["Perfume"]
    expect refusal(home.luz, late) == "That box has been closed."
    expect home.contents() == "Jun: Cap, Ana: Perfume, Jun: Ball, Jun: Robot"
    expect home.cost() == 104.99
  })
}

test "she isn't pointed to “Left out” for an untick, or for a wish that isn't listed there" {
  play(() => {
    home = Santos.on_a_budget()
    (tick, untick) = (ticking(home.luz, "Jeans", true), ticking(home.luz, "Jeans", false))
    home.set_limits(100, none)
    dropped = "The wishes have changed, and that's no longer in the box."
    expect refusal(home.luz, untick) == dropped
    home.edit_thing("Jeans", thing => { thing.is_available = false })
    expect refusal(home.luz, tick) == dropped
  })
}

test "neither limit stops her, and it follows the other purchases that go in first" {
  play(() => {
    home = Santos.on_a_budget()
    home.buy("Shoes")
    home.correct("Shoes", 130)
    home.buy_anyway("Cap")
    expect home.contents() == "Ana: Shoes ✓, Jun: Cap ✓" and home.cost() == 139.99

    home.set_limits(none, 10)
    home.buy_anyway("Perfume")
    home.correct("Perfume", 40)
    expect home.contents() == "Ana: Shoes ✓, Ana: Perfume ✓, Jun: Cap ✓"
    expect home.prices() == [130, 40, 9.99]
  })
}

test "it's refused if it doesn't fit beside what's bought, until she makes room" {
  play(() => {
    home = Santos.on_a_budget()
    for name in ["Shoes", "Cap", "Ball", "Jeans"] { home.buy(name) }
    _ = home.luz.send(home.resizing(35, 5))
    expect refusal(home.luz, buying_anyway(home.luz, "Robot"))
      == "That takes 6 L, and what you've already bought leaves 5 L. Make the box bigger, or keep less room for surprises."
    expect home.contents() == "Ana: Shoes ✓, Jun: Cap ✓, Jun: Ball ✓, Ana: Jeans ✓"

    _ = home.luz.send(home.resizing(35, 4))
    home.buy_anyway("Robot")
    expect home.prices().size == 5 and home.cost() == 145.49
  })
}

test "a request that arrives twice buys once, and leaves a correction alone" {
  play(() => {
    home = Santos.on_a_budget()
    perfume = buying_anyway(home.luz, "Perfume")
    for _ in 0..2 {
      home.luz.send(perfume)
      expect home.contents() == "Ana: Perfume ✓, Jun: Cap, Ana: Shoes"
      expect home.prices() == [45, 9.99, 60]
    }

    home.correct("Perfume", 44)
    home.edit_thing("Perfume", thing => { thing.is_available = false })
    before = home.luz.send(Server.boxes.current())
    home.luz.send(perfume)
    expect home.luz.send(Server.boxes.current()) == before
  })
}

type Meanwhile =
  | noted
  | removed
  | child_left
  | switched_off
  | renamed
  | resized
  | priced
  | recast
  | described

test "it's refused, and nothing changes, if the wish or the thing isn't as she saw it" {
  meanwhile = each(Meanwhile.all)
  play(() => {
    home = Santos.on_a_budget()
    (request, robot) = (buying_anyway(home.luz, "Robot"), home.thing("Robot"))
    match meanwhile {
      :noted => {
        _ = home.jun.send(Server.wishes.set_note(home.jun_id, robot, Edit.of("", "the blue one")))
      }
      :removed => home.jun.send(Server.wishes.remove(home.jun_id, robot))
      :child_left => home.luz.send(Server.children.remove(home.jun_id))
      :switched_off => home.edit_thing("Robot", thing => { thing.is_available = false })
      :renamed => home.edit_thing("Robot", thing => { thing.name = "Droid" })
      :resized => home.edit_thing("Robot", thing => { thing.size = 7 })
      // At this price and size it goes into the box, which doesn't make it an ordinary tick.
      :priced => home.edit_thing("Robot", thing => { (thing.price, thing.size) = (1, 1) })
      :recast => home.edit_thing("Robot", thing => { thing.kind = :toys })
      :described => home.edit_thing("Robot", thing => { thing.note = "Only in red" })
    }

    before = home.luz.send(Server.boxes.current())
    expect refusal(home.luz, request)
      .contains(if meanwhile is :removed | :child_left | :switched_off { gone } else { changed })
    expect home.luz.send(Server.boxes.current()) == before
  })
}

test "only Mama buys anyway, and a wish that has only moved on its list is still bought" {
  play(() => {
    home = Santos.on_a_budget()
    request = buying_anyway(home.luz, "Perfume")
    for child in [home.ana, home.jun] { expect refusal(child, request) == "Only Mama can do that." }
    expect home.contents() == within_budget

    home.ana.send(Server.wishes.move(home.ana_id, home.thing("Perfume"), none))
    home.luz.send(request)
    expect home.contents() == "Ana: Perfume ✓, Jun: Cap, Ana: Shoes"
  })
}

test "if the wish has since gone into the box, it's an ordinary tick" {
  play(() => {
    home = Santos.on_a_budget()
    request = buying_anyway(home.luz, "Perfume")
    home.set_limits(none, none)
    home.luz.send(request)
    expect home.contents() == "Ana: Shoes, Jun: Cap, Jun: Ball, Ana: Perfume ✓, Ana: Jeans"
    expect home.cost() == 160.49
  })
}

test "if she buys from two devices as Jun takes the wish off, it's bought once or not at all" {
  play(() => {
    home = Santos.on_a_budget()
    racing = [
      (home.luz, buying_anyway(home.luz, "Robot")),
      (home.luz, buying_anyway(home.luz, "Robot")),
      (home.jun, Server.wishes.remove(home.jun_id, home.thing("Robot"))),
    ]
    simulate(only: [], () => {
      worked = tasks.map_index(3, i => racing[i].0.post_call(racing[i].1).status() == 200)
      expect worked[0] == worked[1] and worked[0] != worked[2]
      expect home.contents()
        == if worked[0] { "Jun: Robot ✓, Ana: Shoes, Jun: Cap, Jun: Ball" } else { within_budget }
    })
  })
}

// ## Through the page

const heading = ".left-out summary"
const rows = ".left-out :is(b, small, .price, .liters, .status)"
const robot_button = "I bought it anyway: Robot for Jun"
const perfume_button = "I bought it anyway: Perfume for Ana"

test "“Left out” starts folded, lists each wish, and goes when there are none" with test_tabs {
  play(() => {
    home = Santos.on_a_budget()
    tab = home.luz.open_tab("/shopping")
    expect tab.texts(css(heading)) == ["Left out (2)"] and not tab.is_visible(robot_button)
    tab.click("Left out (2)")
    expect tab.texts(css(rows)) == [
      "Perfume", "For Ana", "45.00", "1 L", "Not in the budget",
      "Robot", "For Jun", "30.00", "6 L", "No room",
    ]

    home.edit_thing("Robot", thing => { thing.is_available = false })
    expect becomes_true(5s, () => tab.texts(css(heading)) == ["Left out (1)"])
    expect tab.is_visible(perfume_button)
    home.edit_thing("Perfume", thing => { thing.is_available = false })
    expect becomes_true(5s, () => tab.count(css(".left-out")) == 0)
  })
}

test "it's in the shopping list's order, and buys for the child whose row it is" with test_tabs {
  play(() => {
    home = Santos.wishing(13, [("Shoes", 8), ("Bag", 5)], [("Robot", 6), ("Atlas", 2)])
    home.edit_thing("Robot", thing => { thing.kind = :toys })
    home.jun.send(Server.wishes.add(home.jun_id, home.thing("Bag")))
    _ = home.jun.send(Server.wishes.set_note(home.jun_id, home.thing("Bag"), Edit.of("", "Red")))
    tab = home.luz.open_tab("/shopping")
    tab.click("Left out (4)")
    expect tab.texts(css(".left-out :is(b, small)"))
      == ["Robot", "For Jun", "Atlas", "For Jun", "Bag", "For Ana", "Bag", "For Jun · Red"]

    tab.click("I bought it anyway: Bag for Jun")
    tab.click("I bought it")
    expect tab.is_checked("Bag for Jun")
    expect tab.texts(css(".purchases :is(b, small, .price)"))
      == ["Atlas", "For Jun", "No price", "Bag", "For Jun · Red", "No price"]
  })
}

test "a carried-over wish is bought anyway with its child's note, not Mama's" with test_tabs {
  play(() => {
    home = Santos.on_a_budget()
    for name in ["Shoes", "Cap"] { home.buy(name) }
    home.close()
    expect home.contents() == "Jun: Ball, Ana: Perfume, Ana: Jeans"
    home.edit_thing("Robot", thing => { thing.note = "Needs batteries" })
    _ = home.jun.send(Server.wishes.set_note(home.jun_id, home.thing("Robot"), Edit.of("", "blue")))

    tab = home.luz.open_tab("/shopping")
    tab.click("Left out (1)")
    expect tab.texts(css(rows)) == ["Robot", "For Jun · blue", "30.00", "6 L", "Not in the budget"]
    tab.click(robot_button)
    tab.click("I bought it")
    expect home.contents() == "Jun: Robot ✓, Ana: Perfume, Ana: Jeans" and home.cost() == 100.50
    expect tab.texts(css(rows)) == ["Ball", "For Jun", "20.00", "8 L", "Not in the budget"]
  })
}

test "a wish that's switched off is for another box, but isn't under “Left out”" with test_tabs {
  play(() => {
    home = Santos.on_a_budget()
    home.edit_thing("Robot", thing => { thing.is_available = false })
    tab = home.luz.open_tab("/")
    expect tab.texts(css(".share p")) == ["For another box: Perfume", "For another box: Robot"]
    tab.click("Shopping")
    tab.click("Left out (1)")
    expect tab.texts(css(".left-out b")) == ["Perfume"]
  })
}

test "Mama is asked first, and then everyone's screen follows" with test_tabs {
  play(() => {
    home = Santos.on_a_budget()
    tab = home.luz.open_tab("/shopping")
    tab.click("Left out (2)")
    tab.click(robot_button)
    expect tab.has_text(css("dialog"), "wishes that are still to buy may give way")
    tab.click("Cancel")
    expect home.contents() == within_budget

    tab.click(robot_button)
    tab.set_network(:lost_reply(1))
    tab.click("I bought it")
    expect becomes_true(30s, () => tab.is_visible("1 of 4 bought for box 1"))
    expect tab.is_checked("Robot for Jun")
    expect tab.texts(css(".spending dd")) == ["30.00", "89.99", "0.01"]
    expect tab.texts(css(".left-out b")) == ["Jeans", "Perfume"]
    expect home.jun.open_tab("/wishes/{home.jun_id}").texts(css(".ranking .badge"))
      == ["Fits", "Fits", "Bought"]
    expect home.ana.open_tab("/wishes/{home.ana_id}").texts(css(".ranking .badge"))
      == ["Fits", "Not in the budget", "No room"]

    tab.click("Robot for Jun")
    tab.click("Untick")
    expect home.contents() == within_budget
      and tab.texts(css(".left-out b")) == ["Perfume", "Robot"]
  })
}

test "Mama goes down her receipt, and buys the jeans that her correction pushed out"
    with test_tabs {
  play(() => {
    tab = Santos.on_a_budget().luz.open_tab("/shopping")
    tab.click("Shoes for Ana")
    tab.click("Correct what you paid: Shoes for Ana")
    tab.type("What you paid", "75")
    tab.click("Save")
    tab.click("Left out (3)")
    tab.click("I bought it anyway: Jeans for Ana")
    tab.click("I bought it")
    expect tab.texts(css(".purchases b")) == ["Cap", "Jeans", "Shoes"]
    expect tab.texts(css(".spending dd")) == ["100.50", "9.99", "9.51"]
    tab.click("Close the box")
    tab.click("Tape it shut")
    expect tab.texts(css(".paid p")) == ["You paid 100.50 in all for their wishes."]
  })
}

test "the totals count what she bought anyway, even past the budget" with test_tabs {
  play(() => {
    home = Santos.on_a_budget()
    home.buy("Shoes")
    home.correct("Shoes", 130)
    tab = home.luz.open_tab("/shopping")
    tab.click("Left out (5)")
    tab.click("I bought it anyway: Cap for Jun")
    tab.click("I bought it")
    expect tab.texts(css(".spending dd")) == ["139.99", "0.00", "19.99"]
    expect tab.is_visible("Over the budget")
  })
}

test "a note that's written while she's being asked stops her once" with test_tabs {
  play(() => {
    home = Santos.on_a_budget()
    tab = home.luz.open_tab("/shopping")
    tab.click("Left out (2)")
    tab.click(robot_button)
    note: Edit<Note> = Edit.of("", "the blue one")
    _ = home.jun.send(Server.wishes.set_note(home.jun_id, home.thing("Robot"), note))
    wait(5s)
    tab.click("I bought it")
    expect home.contents() == within_budget and says(tab, "changed")

    tab.click(robot_button)
    tab.click("I bought it")
    expect tab.is_checked("Robot for Jun") and tab.is_visible("For Jun · the blue one")
  })
}

test "a late request ticks a wish that has gone in, and she's told of one that's gone"
    with test_tabs {
  play(() => {
    home = Santos.on_a_budget()
    tab = home.luz.open_tab("/shopping")
    tab.click("Left out (2)")
    tab.click(perfume_button)
    tab.set_network(:late_request(5s))
    tab.click("I bought it")
    home.set_limits(none, none)
    wait(20s)
    expect home.contents() == "Ana: Shoes, Jun: Cap, Jun: Ball, Ana: Perfume ✓, Ana: Jeans"
    expect tab.is_checked("Perfume for Ana")

    tab.click(robot_button)
    tab.set_network(:late_request(5s))
    tab.click("I bought it")
    home.jun.send(Server.wishes.remove(home.jun_id, home.thing("Robot")))
    wait(20s)
    expect says(tab, gone) and not home.contents().contains("Robot")
  })
}

test "she's told if a wish leaves “Left out” while she's being asked" with test_tabs {
  play(() => {
    home = Santos.on_a_budget()
    tab = home.luz.open_tab("/shopping")
    tab.click("Left out (2)")
    tab.click(perfume_button)
    home.set_limits(none, none)
    wait(5s)
    expect says(tab, "changed before you could answer “Did you buy Perfume for Ana?”")
    expect not tab.is_checked("Perfume for Ana")
  })
}
