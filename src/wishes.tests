import calls { Seen }
import test_tabs { css }
import server/scenarios { becomes_true, wait }
import ./children
import ./main { play }
import ./santos { Santos, id_of, new_applicant, new_mama, new_thing, refusal }

with scenarios

test "the box is shared out again after each change to a list, a thing or the family" {
  play(() => {
    home = Santos()
    expect home.contents() == "Ana: Shoes, Jun: Cap, Jun: Ball, Ana: Jeans"
    home.jun.send(Server.wishes.move(home.jun_id, home.thing("Robot"), home.thing("Cap")))
    expect home.contents() == "Ana: Shoes, Jun: Robot, Jun: Cap, Jun: Ball"
    home.jun.send(Server.wishes.remove(home.jun_id, home.thing("Ball")))
    expect home.contents() == "Ana: Shoes, Jun: Robot, Jun: Cap, Ana: Jeans"
    home.edit_thing("Shoes", shoes => { shoes.is_available = false })
    expect home.contents() == "Ana: Jeans, Jun: Robot, Ana: Bag, Jun: Cap"
    home.luz.send(Server.children.remove(home.jun_id))
    expect home.contents() == "Ana: Jeans, Ana: Bag"
  })
}

test "nobody else can edit a child's list, not even Mama" {
  play(() => {
    home = Santos()
    (list, shoes) = (home.ana_id, home.thing("Shoes"))
    for (person, answer) in [
      (home.jun, "Only Ana can change that list."),
      (home.luz, "Only Ana can change that list."),
      (new_applicant(home.luz, "Cy"), "Mama hasn't let you in yet."),
      (new_mama("Tess"), "That child isn't in your family."),
    ] {
      expect refusal(person, Server.wishes.add(list, home.thing("Cap"))) == answer
      expect refusal(person, Server.wishes.move(list, shoes, none)) == answer
      expect refusal(person, Server.wishes.set_note(list, shoes, Edit.of("", "Pink"))) == answer
      expect refusal(person, Server.wishes.remove(list, shoes)) == answer
    }
  })
}

test "only Mama keeps a little one's list, which holds twenty wishes, each of them once" {
  play(() => {
    home = Santos()
    bea = home.luz.send(Server.children.add_little_one("Bea"))
    wishing = Server.wishes.add(bea, home.thing("Cap"))
    expect refusal(home.ana, wishing) == "Only Mama can change that list."
    for _ in 0..2 { home.luz.send(wishing) }
    for number in 2..=20 {
      home.luz.send(Server.wishes.add(bea, new_thing(home.luz, "Toy {number}", 1)))
    }

    expect refusal(home.luz, Server.wishes.add(bea, home.thing("Ball")))
      == "A list holds 20 wishes. Take one off first."
  })
}

test "a thing that's wished for can't be deleted, and one that Mama can't get can't be wished for" {
  play(() => {
    home = Santos()
    home.edit_thing("Cap", cap => { cap.is_available = false })
    expect refusal(home.ana, Server.wishes.add(home.ana_id, home.thing("Cap")))
      == "Mama can't get that right now."
    expect refusal(home.luz, Server.things.delete(Seen.of(home.listed("Cap"))))
      .starts_with("Jun is wishing for that.")
  })
}

// ## Through the page

test "a child adds, ranks, describes and removes wishes, and sees which fit" with test_tabs {
  play(() => {
    home = Santos()
    home.buy("Ball")
    tab = home.jun.open_tab("/")
    expect not tab.is_visible("Edit wishes for Ana")
    tab.click("My wishes")
    expect tab.texts(css(".choices b, .choices .liters"))
      == ["Bag", "12 L", "Jeans", "5 L", "Shoes", "10 L"]
    tab.click("Wish for Jeans")
    tab.click("Change Robot")
    tab.click("Put it first")
    expect tab.texts(css(".ranking b")) == ["Robot", "Cap", "Ball", "Jeans"]
    expect tab.texts(css(".ranking .badge")) == ["Fits", "Fits", "Bought", "No room"]
    expect tab.is_visible("They take 17 L of the box, which has 1 L free.")
    expect tab.is_disabled("Change Ball")

    tab.click("Change Jeans")
    tab.click("Say which size or color")
    tab.type("Note for Mama", "Waist 28")
    tab.click("Save")
    tab.click("Change Robot")
    tab.click("Take it off the list")
    expect tab.texts(css(".ranking small")) == ["3 L", "8 L", "5 L · Waist 28"]
    home.edit_thing("Cap", cap => { cap.is_available = false })
    expect becomes_true(
      5s,
      () => tab.texts(css(".ranking .badge")) == ["Can't get it", "Bought", "Fits"],
    )
  })
}

test "a dragged wish moves at once, and goes back if that can't be saved" with test_tabs {
  play(() => {
    home = Santos()
    tab = home.jun.open_tab("/wishes/{home.jun_id}")
    tab.drag(css(".ranking b", text: "Robot"), css(".ranking b", text: "Cap"))
    expect home.contents() == "Ana: Shoes, Jun: Robot, Jun: Cap, Jun: Ball"
    wait(1s)
    tab.set_network(:offline)
    tab.drag(css(".ranking b", text: "Ball"), css(".ranking b", text: "Robot"))
    expect tab.texts(css(".ranking b")) == ["Ball", "Robot", "Cap"]
    wait(1m)
    expect tab.texts(css(".ranking b")) == ["Robot", "Cap", "Ball"]
  })
}

test "Mama opens a little one's list, but a child can't open a sibling's" with test_tabs {
  play(() => {
    home = Santos()
    _ = home.luz.send(Server.children.add_little_one("Bea"))
    tab = home.luz.open_tab("/")
    tab.click("Edit wishes for Bea")
    tab.type("Search", "rob")
    expect tab.texts(css(".choices b")) == ["Robot"]
    tab.click("Wish for Robot")
    expect home.contents() == "Ana: Shoes, Jun: Cap, Bea: Robot, Jun: Ball"
    expect home.jun.open_tab("/wishes/{home.ana_id}").is_visible("Only Ana can change that list.")
  })
}
