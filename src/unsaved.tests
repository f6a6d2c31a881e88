// Mama tries to close the box while her changes to what's bought are still on their way.
import test_tabs { BrowserTab, css }
import server/scenarios { wait }
import ./main { play }
import ./santos { Santos }
import ./sending
import ./surprises
import ./wishes

with scenarios, test_tabs

// The Shoes are ticked and saved, and a Watch is planned.
fn shopping_family() -> Santos {
  home = Santos.on_a_budget()
  home.buy("Shoes")
  home.luz.send(Server.surprises.add("Watch", 1, ""))
  home
}

// Returns the question that she said yes to, or none if she didn't get that far.
fn try_to_close(tab: BrowserTab) -> Text? {
  if tab.is_disabled("Close the box") { return none }
  tab.click("Close the box")
  if not tab.is_visible("Tape it shut") { return none }
  question = copy tab.texts(css("dialog p"))[0]
  tab.click("Tape it shut")
  question
}

// What box 1 was sent with, by name. It's empty while that box is open.
fn sent(home: Santos) -> List<Text> {
  box = home.luz.send(Server.sending.past_box(1)) else return []
  surprises = home.luz.send(Server.surprises.in_box(1))
  (box.gifts.map(it => Text(it.name)) + surprises.map(it => Text(it.name))).sorted()
}

fn says(tab: BrowserTab, words: Str) -> Bool { tab.has_text(css("body"), words) }

type Change = tick | untick | surprise | anyway

fn make(tab: BrowserTab, change: Change) {
  clicks: List<Text> = match change {
    :tick => ["Jeans for Ana"]
    :untick => ["Jeans for Ana", "Untick"]
    :surprise => ["Bought Watch"]
    :anyway => ["Left out (2)", "I bought it anyway: Robot for Jun", "I bought it"]
  }

  for target in clicks { tab.click(target) }
}

table subject_of(change: Change) -> Str {
  :tick or :untick => "Jeans for Ana"
  :surprise        => "Watch"
  :anyway          => "Robot for Jun"
}

test "a tick in an outage keeps the box open, whenever the connection returns" {
  back_at = each(21s, 31s, 33s, 38s, 47s, 60s, 90s)
  play(() => {
    home = shopping_family()
    tab = home.luz.open_tab("/shopping")
    tab.set_network(:offline)
    make(tab, :tick)
    wait(20s)
    _ = try_to_close(tab)
    wait(back_at - 20s)
    tab.set_network(:ok)
    wait(2m)
    expect sent(home) == []
    expect tab.is_checked("Jeans for Ana") == (back_at == 21s)
    expect says(tab, "Jeans for Ana: The server can't be reached.") == (back_at > 21s)
  })
}

test "a change that's given up keeps the box open and is named, and she can make it again" {
  (change, visits_things) = (each(Change.all), each(false, true))
  play(() => {
    home = shopping_family()
    if change == :untick { home.buy("Jeans") }
    tab = home.luz.open_tab("/shopping")
    tab.set_network(:offline)
    make(tab, change)
    if visits_things {
      for link in ["Things", "Shopping"] { tab.click(link) }
    }

    wait(20s)
    _ = try_to_close(tab)
    wait(18s)
    tab.set_network(:ok)
    wait(2m)
    expect sent(home) == []
    expect says(tab, "{subject_of(change)}: The server can't be reached.")

    if change == :anyway { tab.click("Left out (2)") }  // `make` unfolds it again.
    make(tab, change)
    expect not says(tab, "can't be reached")
    _ = try_to_close(tab)
    expect sent(home).join(" ") == match change {
      :tick => "Jeans Shoes"
      :untick => "Shoes"
      :surprise => "Shoes Watch"
      :anyway => "Robot Shoes"
    }
  })
}

test "a slow tick that a child's change gets refused keeps the box open, and is named" {
  play(() => {
    home = shopping_family()
    tab = home.luz.open_tab("/shopping")
    tab.set_network(:late_request(5s))
    make(tab, :tick)
    home.jun.send(Server.wishes.move(home.jun_id, home.thing("Robot"), home.thing("Cap")))
    _ = try_to_close(tab)
    wait(1m)
    expect home.contents() == "Ana: Shoes ✓, Jun: Robot, Jun: Cap, Jun: Ball"
    expect says(tab, "Jeans for Ana: That's no longer in the box.")

    for target in ["Left out (2)", "I bought it anyway: Jeans for Ana", "I bought it"] {
      tab.click(target)
    }

    _ = try_to_close(tab)
    expect sent(home) == ["Jeans", "Shoes"]
    expect tab.texts(css(".paid p")) == ["You paid 85.50 in all for their wishes."]
  })
}
