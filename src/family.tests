import test_tabs { css, open_tab }
import server/scenarios
import ./account { join_by_form, joined }
import ./main { play }

with scenarios

test "a mother signs up and starts her family" with test_tabs {
  play(() => {
    tab = open_tab("/")
    join_by_form(tab, "Luz")
    tab.type("Family name", "Santos family")
    tab.click("Start my family")
    expect tab.texts(css(".brand small")) == ["Santos family"]
  })
}

test "nobody starts a second family" {
  play(() => {
    luz = joined("Luz")
    luz.send(Server.family.start("Santos family"))
    expect luz.send(Server.family.start("Reyes family")) fails e
      and e.message == "You're already in a family."
    expect luz.send(Server.family.me()).family_name == "Santos family"
  })
}
