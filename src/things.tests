import test_tabs { css }
import server/scenarios { wait }
import ./main { play }
import ./santos { new_child, new_mama, new_thing, refusal }

with scenarios

test "Mama lists a thing, is told of her mistakes, edits it and deletes it" with test_tabs {
  play(() => {
    luz = new_mama()
    _ = new_thing(luz, "Cap", 3)
    tab = luz.open_tab("/things")
    tab.click("Add a thing")
    tab.type("Name", "cap ")
    tab.type("Space in liters", "0")
    tab.click("Add")
    expect tab.is_visible("Enter a whole number of liters, from 1 to 500.")
    tab.click("A shoebox")
    tab.click("Add")
    expect tab.is_visible("You've already listed something by that name.")
    tab.type("Name", "Sandals")
    tab.type(css("dialog select"), "shoes")
    tab.click("Add")
    expect tab.texts(css("td"))
      == ["Sandals", "Shoes", "10 L", "", "", "Cap", "Other", "3 L", "", ""]

    tab.click("Edit Cap")
    tab.type("Space in liters", "2")
    tab.click("I can get this now")
    tab.click("Save")
    tab.click("Edit Sandals")
    tab.click("Delete")
    expect tab.texts(css("td")) == ["Cap", "Can't get it now", "2 L", "", ""]
  })
}

test "the usual things are added once, even if the reply is lost" with test_tabs {
  play(() => {
    luz = new_mama()
    tab = luz.open_tab("/things")
    tab.set_network(:lost_reply(1))
    tab.click("Start with the usual pasalubong")
    wait(45s)
    expect luz.send(Server.things.list()).size == 16
    luz.send(Server.things.add_usual())
    expect luz.send(Server.things.list()).size == 16
  })
}

test "a child can't change Mama's things" {
  play(() => {
    luz = new_mama()
    (ana, _) = (new_child(luz, "Ana"), new_thing(luz, "Cap", 3))
    cap = copy luz.send(Server.things.list())[0]
    smaller = Thing { ..cap.thing, size: 1 }
    expect refusal(ana, Server.things.add(smaller)) == "Only Mama can do that."
    expect refusal(ana, Server.things.update(cap.id, Edit.of(cap.thing, smaller)))
      == "Only Mama can do that."
    expect refusal(ana, Server.things.delete(Seen.of(cap))) == "Only Mama can do that."
  })
}
