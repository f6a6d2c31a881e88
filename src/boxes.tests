import test_tabs { css }
import server/scenarios { becomes_true, wait }
import ./children
import ./main { play }
import ./santos { Santos, new_mama }

with scenarios, test_tabs

test "a child sees the totals, each share and the order of the turns" {
  play(() => {
    home = Santos()
    home.buy("Ball")
    tab = home.ana.open_tab("/")
    expect tab.texts(css(".totals dd")) == ["26 L", "5 L", "2 L"]
    expect tab.texts(css(".share h2, .share .liters")) == ["Ana", "15 L", "Jun", "11 L"]
    expect tab.texts(css(".share li"))
      == ["Shoes · 10 L", "Jeans · 5 L", "Cap · 3 L", "Ball · 8 L (bought)"]
    expect tab.texts(css(".share p")) == ["For another box: Bag", "For another box: Robot"]
    expect not tab.is_visible("Set up the box")
    tab.click("How the room was shared")
    expect tab.texts(css(".turns li")) == [
      "Ana had 0 L, and got Shoes (10 L).",
      "Jun had 0 L, and got Cap (3 L).",
      "Jun had 3 L, and got Ball (8 L). Bought",
      "Ana had 10 L, and got Jeans (5 L).",
    ]
  })
}

test "the drawing is to scale" {
  play(() => {
    home = Santos()
    home.buy("Ball")
    tab = home.ana.open_tab("/")
    for (part, style) in [
      (".layer.kin-0", "height: 45.45%"),
      (".layer.kin-1", "height: 33.33%"),
      (".layer:last-child", "height: 15.15%"),
      (".layer.kin-0 .parcel:first-child", "width: 66.66%"),
      (".parcel.bought", "width: 72.72%"),
    ] {
      expect (tab.attribute(css(part), "style") else "").contains(style)
    }
  })
}

test "each child's layer is named, even after they've left or the box has gone" {
  play(() => {
    home = Santos()
    _ = home.luz.send(Server.children.add_little_one("Bea"))
    tab = home.jun.open_tab("/")
    expect tab.texts(css(".carton .names span")) == ["Ana", "Jun"]
    expect tab.attribute(css(".names .kin-1"), "style") is some(style)
      and style.contains("grow: 11")

    for name in ["Shoes", "Cap"] { home.buy(name) }
    home.luz.send(Server.children.remove(home.ana_id))
    home.close()
    tab.visit("/sent")
    expect tab.texts(css(".carton .names span")) == ["Jun", "Ana"]
  })
}

test "each size that the drawing tells a mouse is also written out, on either screen" {
  play(() => {
    // No two sizes or totals are the same.
    home = Santos.wishing(50, [("Shoes", 10), ("Jeans", 4)], [("Cap", 3), ("Ball", 8)])
    for name in ["Shoes", "Ball"] { home.buy(name) }
    home.close()
    for address in ["/", "/sent"] {
      tab = home.ana.open_tab(address)
      written = tab.texts(css("main dd, main li")).join(" ")
      expect tab.count(css("[data-tip]")) == 3
      for layer in 1..=3 {
        tip = tab.attribute(css(".layer:nth-child({layer}) [data-tip]"), "data-tip") else ""
        expect " {written}".contains(tip.cut_last(',').1 else "no size")
      }
    }
  })
}

test "Mama gets a bigger box, and the children's screens follow" {
  play(() => {
    home = Santos()
    (luz, jun) = (home.luz.open_tab("/"), home.jun.open_tab("/"))
    luz.click("Set up the box")
    luz.type("Liters kept for surprises", "40")
    luz.click("Save")
    expect luz.is_visible("The room for surprises can't be bigger than the box.")
    luz.click("Medium")
    luz.type("When you plan to close it", "2027-03-02")
    luz.click("Save")
    expect becomes_true(5s, () => jun.texts(css(".totals dd")) == ["44 L", "40 L", "1 L"])
    expect jun.is_visible("Mama plans to close it on Mar 2, 2027.")

    for tab in [luz, jun] { tab.close() }
    wait(72h)
    expect home.jun.open_tab("/")
      .is_visible("Mama planned to close it on Mar 2, 2027, but it's still open.")
  })
}

test "a new family's box is empty, and says what to do first" {
  play(() => {
    tab = new_mama().open_tab("/")
    expect tab.texts(css(".totals dd")) == ["0 L", "15 L", "110 L"]
    tab.click("List what you can buy")
    expect tab.address() == "/things"
  })
}

test "a wish that Mama can't get is listed for another box, and isn't offered to anyone else" {
  play(() => {
    home = Santos()
    home.edit_thing("Shoes", shoes => { shoes.is_available = false })
    tab = home.jun.open_tab("/")
    expect tab.texts(css(".share p")) == ["For another box: Shoes", "For another box: Robot"]
    tab.click("My wishes")
    expect tab.texts(css(".choices b")) == ["Bag", "Jeans"]
  })
}
