// The example in README.md, step by step.
import test_tabs { css, open_tab }
import server/scenarios
import ./account { join_by_form }
import ./main { play }
import ./santos { says }

test "a first box is sent as README.md says" with scenarios, test_tabs {
  play(() => {
    tab = open_tab("/")
    join_by_form(tab, "Luz")
    tab.type("Family name", "Santos family")
    for target in ["Start my family", "Things", "Start with the usual pasalubong"] {
      tab.click(target)
    }

    lists: [(Str, [Str])] = [
      ("Ana", ["Rubber shoes", "Jeans"]),
      ("Jun", ["Basketball", "Teddy bear"]),
    ]
    for (child, wished) in lists {
      tab.click("Family")
      tab.type("Little one's name", child)
      tab.click("Add little one")
      tab.click("Edit wishes for {child}")
      for name in wished { tab.click("Wish for {name}") }
    }

    for target in ["Box", "Set up the box"] { tab.click(target) }
    tab.type("Space in liters", "35")
    tab.type("Liters kept for surprises", "5")
    tab.click("Save")
    expect tab.texts(css(".share :is(h2, .liters, p)"))
      == ["Ana", "14 L", "Jun", "14 L", "For another box: Teddy bear"]

    for target in ["Shopping", "Rubber shoes for Ana", "Basketball for Jun"] { tab.click(target) }
    expect tab.is_visible("2 of 3 bought for box 1")
    tab.click("Close the box")
    expect says(tab, "It goes with the 2 things that you've ticked off, and 2 wishes will carry")
    tab.click("Tape it shut")
    expect tab.address() == "/sent"
    expect tab.texts(css(".parcel.bought")) == ["Rubber shoes", "Basketball"]
    tab.click("Box")
    expect tab.texts(css(".gifts li")) == ["Jeans · 4 L", "Teddy bear · 18 L"]
  })
}
