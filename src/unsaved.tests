// Mama tries to close the box while her changes to what's bought are still on their way.
import test_tabs { BrowserTab, css, role }
import server/scenarios { wait }
import ./account { sign_in_by_form }
import ./main { play }
import ./santos { Santos, says }
import ./sending
import ./surprises
import ./wishes

with scenarios, test_tabs

// The Shoes are ticked and saved, and a Watch is planned.
fn shopping_family() -> Santos {
  home = Santos.on_a_budget()
  home.buy("Shoes")
  home.luz.send(Server.surprises.add("Watch", 1, ""))
  home
}

// Opens her Shopping screen, with "Left out" unfolded.
fn open_shopping(home: Santos) -> BrowserTab {
  tab = home.luz.open_tab("/shopping")
  tab.click("Left out (2)")
  tab
}

// Returns the question that she said yes to, or none if she didn't get that far.
fn try_to_close(tab: BrowserTab) -> Text? {
  if tab.is_disabled("Close the box") { return none }
  tab.click("Close the box")
  if not tab.is_visible("Tape it shut") { return none }
  question = copy tab.texts(css("dialog p"))[0]
  tab.click("Tape it shut")
  question
}

// What box 1 was sent with, by name. It's empty while that box is open.
fn sent(home: Santos) -> List<Text> {
  box = home.luz.send(Server.sending.past_box(1)) else return []
  surprises = home.luz.send(Server.surprises.in_box(1))
  (box.gifts.map(it => Text(it.name)) + surprises.map(it => Text(it.name))).sorted()
}

// What she may change. The Shoes start out ticked and the Robot left out, and the Jeans are left
// out if Jun puts the Robot first.
table Item | word: Str | title: Str      | checkbox: Str {
  jeans    | "Jeans"   | "Jeans for Ana" | "Jeans for Ana"
  watch    | "Watch"   | "Watch"         | "Bought Watch"
  robot    | "Robot"   | "Robot for Jun" | "Robot for Jun"
  shoes    | "Shoes"   | "Shoes for Ana" | "Shoes for Ana"
}

fn shows_ticked(tab: BrowserTab, item: Item) -> Bool {
  tab.is_visible(role(:checkbox, item.checkbox)) and tab.is_checked(item.checkbox)
}

// Ticks it, unticks it or buys it anyway, and says yes if that's one that asks first.
fn flip(tab: BrowserTab, item: Item) {
  clicks: List<Text> = if not tab.is_visible(role(:checkbox, item.checkbox)) {
    ["I bought it anyway: {item.title}", "I bought it"]
  } else if shows_ticked(tab, item) and item != :watch {
    [item.checkbox, "Untick"]
  } else {
    [item.checkbox]
  }

  for target in clicks { tab.click(target) }
}

test "a tick in an outage keeps the box open, whenever the connection returns" {
  back_at = each(21s, 31s, 33s, 38s, 47s, 60s, 90s)
  play(() => {
    home = shopping_family()
    tab = home.luz.open_tab("/shopping")
    tab.set_network(:offline)
    flip(tab, :jeans)
    wait(20s)
    _ = try_to_close(tab)
    wait(back_at - 20s)
    tab.set_network(:ok)
    wait(2m)
    expect sent(home) == []
    expect tab.is_checked("Jeans for Ana") == (back_at == 21s)
    expect says(tab, "Jeans for Ana: The server can't be reached.") == (back_at > 21s)
  })
}

test "a change that's given up keeps the box open and is named, and she can make it again" {
  (item, visits_things) = (each(Item.all), each(false, true))
  play(() => {
    home = shopping_family()
    if item == :shoes { home.buy("Jeans") }  // so that unticking them doesn't empty the box
    tab = open_shopping(home)
    tab.set_network(:offline)
    flip(tab, item)
    if visits_things {
      for link in ["Things", "Shopping"] { tab.click(link) }
    }

    wait(20s)
    _ = try_to_close(tab)
    wait(18s)
    tab.set_network(:ok)
    wait(2m)
    expect sent(home) == []
    expect says(tab, "{item.title}: The server can't be reached.")

    flip(tab, item)
    expect not says(tab, "can't be reached")
    _ = try_to_close(tab)
    expect sent(home).join(" ") == match item {
      :jeans => "Jeans Shoes"
      :watch => "Shoes Watch"
      :robot => "Robot Shoes"
      :shoes => "Jeans"
    }
  })
}

test "a slow tick that a child's change gets refused keeps the box open, and is named" {
  play(() => {
    home = shopping_family()
    tab = home.luz.open_tab("/shopping")
    tab.set_network(:late_request(5s))
    flip(tab, :jeans)
    home.jun.send(Server.wishes.move(home.jun_id, home.thing("Robot"), home.thing("Cap")))
    _ = try_to_close(tab)
    wait(1m)
    expect home.contents() == "Ana: Shoes ✓, Jun: Robot, Jun: Cap, Jun: Ball"
    expect says(tab, "Jeans for Ana: That's no longer in the box.")

    for target in ["Left out (2)", "I bought it anyway: Jeans for Ana", "I bought it"] {
      tab.click(target)
    }

    _ = try_to_close(tab)
    expect sent(home) == ["Jeans", "Shoes"]
    expect tab.texts(css(".paid p")) == ["You paid 85.50 in all for their wishes."]
  })
}

const held_off = "Your changes are still being saved, so the box can't be closed yet."

test "she's told why she has to wait, even for her first tick, and has to press again" {
  play(() => {
    home = Santos.on_a_budget()
    tab = home.luz.open_tab("/shopping")
    tab.set_network(:offline)
    flip(tab, :jeans)
    expect not says(tab, held_off)
    expect try_to_close(tab) is none and says(tab, held_off)
    tab.set_network(:ok)
    wait(1m)
    expect not says(tab, held_off) and sent(home) == []
    _ = try_to_close(tab)
    expect sent(home) == ["Jeans"]
  })
}

test "the question names the changes that weren't saved, until they're put right" {
  play(() => {
    home = shopping_family()
    tab = open_shopping(home)
    tab.set_network(:offline)
    for item in [Item.jeans, :watch, :robot] { flip(tab, item) }
    wait(1m)
    tab.set_network(:ok)
    tab.click("Close the box")
    expect says(
      tab,
      "Your last change to “Jeans for Ana” and “Watch” and “Robot for Jun” wasn't saved.",
    )
    tab.click("Cancel")

    // She ticks one again here, and another on her other phone.
    flip(tab, :watch)
    home.buy("Jeans")
    wait(5s)
    tab.click("Close the box")
    expect says(tab, "Your last change to “Robot for Jun” wasn't saved. The box goes with the 3")
  })
}

test "the question doesn't name a change that was lost from an earlier box" {
  play(() => {
    home = Santos.on_a_budget()
    tab = home.luz.open_tab("/shopping")
    tab.click("Shoes for Ana")
    tab.set_network(:offline)
    tab.click("Jeans for Ana")
    wait(1m)
    tab.set_network(:ok)
    home.close()
    wait(1m)
    tab.click("Cap for Jun")
    tab.click("Close the box")
    expect tab.is_visible("Close box 2?")
    expect tab.texts(css("dialog p"))[0]
      == "It goes with the 1 thing that you've ticked off, and 4 wishes will carry over to the next box. You can't reopen it."
  })
}

test "a closing that's given up doesn't happen later" {
  play(() => {
    home = shopping_family()
    tab = home.luz.open_tab("/shopping")
    tab.set_network(:offline)
    expect try_to_close(tab) is not none
    wait(45s)
    tab.set_network(:ok)
    wait(5m)
    expect sent(home) == [] and says(tab, "The server can't be reached.")
  })
}

test "a notice that names a surprise is hidden while her session has ended" {
  play(() => {
    home = shopping_family()
    tab = home.luz.open_tab("/shopping")
    tab.set_network(:offline)
    flip(tab, :watch)
    wait(1m)
    tab.set_network(:ok)
    home.luz.send(Server.account.change_password("a-password", "another-password"))
    wait(1m)
    sign_in_by_form(tab, "Luz", "a-password")
    expect says(tab, "Those details don't match an account.") and not says(tab, "Watch")
    sign_in_by_form(tab, "Luz", "another-password")
    expect says(tab, "Watch: The server can't be reached.")
  })
}

// ## Whatever she does, and whatever her connection does

type Trouble = offline | late_requests | late_replies | lost_requests | lost_replies | calm
type Fives = Int where 0 <= it <= 8  // A wait, in fives of seconds.

fn begin(tab: BrowserTab, trouble: Trouble) {
  match trouble {
    :offline => tab.set_network(:offline)
    :late_requests => tab.set_network(:late_request(40s), optional: true)
    :late_replies => tab.set_network(:late_reply(40s), optional: true)
    :lost_requests => tab.set_network(:lost_request(100), optional: true)
    :lost_replies => tab.set_network(:lost_reply(100), optional: true)
    :calm => {}
  }
}

test "a box closes with just what Mama sees as bought, or stays open" (
  first: Item,
  others: List<Item>,
  trouble: Trouble,
  is_overtaken: Bool,
  waits: (Fives, Fives),
) {
  set_time_limit(5m)
  play(() => {
    home = shopping_family()
    tab = open_shopping(home)
    begin(tab, trouble)
    var meant = Map<Item, Bool>()
    for item in Set.of([first] + others) {
      meant[item] = not shows_ticked(tab, item)
      flip(tab, item)
      wait(1s)
    }

    if is_overtaken {
      home.jun.send(Server.wishes.move(home.jun_id, home.thing("Robot"), home.thing("Cap")))
    }

    wait(5s * waits.0)
    if close_as_seen(home, tab, meant, 5s * waits.1) { return }

    // Once her connection is back, nothing keeps her from closing it.
    is_empty = not Item.all.any(item => shows_ticked(tab, item))
    expect close_as_seen(home, tab, meant, 0s) == not is_empty
  })
}

// She tries to close the box, and her connection is back after `delay`. Returns whether it's sent.
fn close_as_seen(home: Santos, tab: BrowserTab, meant: Map<Item, Bool>, delay: Duration) -> Bool {
  shown = Item.all.filter(item => shows_ticked(tab, item))
  question = try_to_close(tab)
  wait(delay)
  tab.set_network(:ok)
  wait(2m)
  if sent(home).is_empty() { return false }

  expect question is not none and sent(home) == shown.map(it => Text(it.word)).sorted()
  for item, is_bought in meant {
    // A change that didn't count, as when she bought it anyway, was named before she said yes.
    expect (question else "").contains(item.title) == (shown.has(item) != is_bought)
  }

  true
}
