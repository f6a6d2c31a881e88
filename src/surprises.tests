import calls { Edit }
import test_tabs { css }
import server/scenarios { anonymous, wait }
import server/two_worlds
import ./main { play }
import ./santos { Santos, closing, correcting, new_mama, refusal, says, ticking, ticking_surprise }
import ./things

with scenarios

test "the surprises never take more than the room kept for them" {
  play(() => {
    home = Santos()
    luz = home.luz
    luz.send(Server.surprises.add("Watch", 3, ""))
    expect refusal(luz, Server.surprises.add("Scarf", 3, ""))
      == "Only 2 L is left for surprises. Keep more room first."
    expect refusal(luz, Server.surprises.add("Scarf", 2, "")) == "allowed"
    expect refusal(luz, home.resizing(33, 4)) == "Your surprises already take 5 L."
    expect refusal(luz, home.resizing(33, 34))
      == "The room for surprises can't be bigger than the box."
  })
}

test "a child can't list, add, tick or remove a surprise" {
  play(() => {
    home = Santos()
    home.luz.send(Server.surprises.add("Watch", 1, ""))
    watch = copy home.luz.send(Server.surprises.list())[0]
    expect refusal(home.ana, Server.surprises.list()) == "Only Mama can do that."
    for call in [
      Server.surprises.add("Pony", 5, ""),
      Server.surprises.set_bought(watch.id, 1, true),
      Server.surprises.remove(Seen.of(watch)),
    ] {
      expect refusal(home.ana, call) == "Only Mama can do that."
    }
  })
}

// This plays a scene twice, with a different surprise, and then has the others make every call. It
// fails if any of their replies differ.
test "nothing that a child reads or does tells them what a surprise is" {
  set_time_limit(5m)
  two_worlds.run(play, worlds => {
    home = Santos()
    _ = worlds.secretly_either(
      owner: home.luz,
      outsiders: [home.ana, new_mama("Tess"), anonymous()],
      () => home.luz.post_call(Server.surprises.add("Watch", 1, "For Ana")),
      () => home.luz.post_call(Server.surprises.add("Ukulele", 5, "For Jun")),
    )

    // The surprise is carried over, and the child also tries the calls that can't be guessed.
    home.buy("Cap")
    home.correct("Cap", 1)
    home.close()
    bag = home.listed("Bag")
    expect home.ana.send(Server.things.update(bag.id, Edit.of(bag.thing, bag.thing))) fails _
    for call in [ticking(home.luz, "Ball", true), closing(home.luz)] {
      expect home.ana.send(call) fails _
    }

    expect home.ana.send(correcting(home.luz, "Ball", 1)) fails _
  })
}

test "Mama adds, ticks and removes surprises, and none reaches a child's browser" with test_tabs {
  play(() => {
    home = Santos()
    (tab, child_tab) = (home.luz.open_tab("/shopping"), home.ana.open_tab("/"))
    for (name, size) in [("Ukulele", "3"), ("Scarf", "1")] {
      tab.type("Surprise", name)
      tab.type("Liters", size)
      tab.click("Add surprise")
    }

    tab.click("Bought Ukulele")
    expect tab.is_visible("They take 4 of the 5 L that you've kept.")
    expect tab.is_visible("1 of 6 bought for box 1")
    ukulele = Seen.of(home.luz.send(Server.surprises.list())[0])
    expect refusal(home.luz, Server.surprises.remove(ukulele)).ends_with("Untick it first.")
    expect tab.is_disabled("Remove Ukulele")
    tab.click("Remove Scarf")
    tab.click(css("dialog button", text: "Remove"))
    expect tab.texts(css(".surprises b")) == ["Ukulele"]

    child_tab.reload()
    expect child_tab.texts(css(".totals dd")) == ["26 L", "5 L", "2 L"]
    expect not child_tab.received_text().contains("Ukulele")
  })
}

test "a tick that arrives after its box has closed isn't put in the next one" with test_tabs {
  play(() => {
    home = Santos()
    home.buy("Shoes")
    home.luz.send(Server.surprises.add("Watch", 1, ""))
    tab = home.luz.open_tab("/shopping")
    tab.set_network(:late_request(5s))
    tab.click("Bought Watch")
    home.close()
    wait(6s)
    expect home.luz.send(Server.surprises.list()).map(it => it.is_bought) == [false]
    expect says(tab, "That box has been closed.")
  })
}

fn planned_names(home: Santos) -> List<Text> {
  home.luz.send(Server.surprises.list()).map(it => Text(it.name))
}

test "Mama is asked, by its name, before a surprise is removed" with test_tabs {
  play(() => {
    home = Santos.on_a_budget()
    for name in ["Watch", "Scarf"] { home.luz.send(Server.surprises.add(name, 1, "")) }
    tab = home.luz.open_tab("/shopping")
    tab.click("Remove Watch")
    expect planned_names(home) == ["Watch", "Scarf"]
    expect tab.texts(css("dialog h2")) == ["Remove Watch?"]
    tab.click("Cancel")
    expect planned_names(home) == ["Watch", "Scarf"]
    tab.click("Remove Watch")
    tab.click(css("dialog button", text: "Remove"))
    expect planned_names(home) == ["Scarf"] and tab.texts(css(".surprises b")) == ["Scarf"]
  })
}

test "a surprise that's ticked elsewhere as she's asked isn't removed" with test_tabs {
  has_heard = each(true, false)
  play(() => {
    home = Santos.on_a_budget()
    home.luz.send(Server.surprises.add("Watch", 1, ""))
    tab = home.luz.open_tab("/shopping")
    tab.click("Remove Watch")
    if not has_heard { tab.set_network(:offline) }
    home.luz.send(ticking_surprise(home.luz, "Watch", true))
    wait(5s)
    tab.click(css("dialog button", text: "Remove"))
    tab.set_network(:ok)
    wait(30s)
    expect planned_names(home) == ["Watch"] and tab.is_checked("Bought Watch")
    expect says(tab, "changed")
  })
}
