import test_tabs { css, open_tab }
import server/scenarios { becomes_true }
import ./account { join_by_form, joined }
import ./children
import ./main { play }
import ./santos { Santos, id_of, new_applicant, new_child, new_mama, refusal, ticking }
import ./surprises

with scenarios

test "a mother signs up and starts her family" with test_tabs {
  play(() => {
    tab = open_tab("/")
    join_by_form(tab, "Luz")
    tab.type("Family name", "Santos family")
    tab.click("Start my family")
    expect tab.texts(css(".brand small")) == ["Santos family"]
  })
}

test "nobody is in two families" {
  play(() => {
    luz = new_mama()
    other_code = new_mama("Tess", "Reyes family").send(Server.children.roster()).code
    (ana, jun) = (new_child(luz, "Ana"), new_applicant(luz, "Jun"))
    for call in [Server.family.start("Cruz family"), Server.family.ask_to_join(other_code)] {
      expect refusal(luz, call) == "You're already in a family."
      expect refusal(ana, call) == "You're already in a family."
      expect refusal(jun, call) == "You've already asked to join a family."
    }
  })
}

test "a family can only be deleted once it has no children, which frees whoever was waiting" {
  play(() => {
    luz = new_mama()
    (ana, jun) = (new_child(luz, "Ana"), new_applicant(luz, "Jun"))
    expect refusal(luz, Server.family.delete()) == "A family that has children can't be deleted."
    expect refusal(ana, Server.family.delete()) == "Only Mama can do that."
    luz.send(Server.children.remove(id_of(ana)))
    luz.send(Server.family.delete())
    for person in [luz, ana, jun] { expect person.send(Server.family.me()).role == :newcomer }
  })
}

const untick_first = "You've already bought something for this box. Untick it first."

test "deleting a family doesn't lose what was bought for a child who has been removed" {
  play(() => {
    home = Santos()
    home.buy("Shoes")
    for id in [home.ana_id, home.jun_id] { home.luz.send(Server.children.remove(id)) }
    expect refusal(home.luz, Server.family.delete()) == untick_first
    home.luz.send(ticking(home.luz, "Shoes", false))
    expect refusal(home.luz, Server.family.delete()) == "allowed"
  })
}

test "deleting a family doesn't lose a surprise that was bought" {
  play(() => {
    luz = new_mama()
    luz.send(Server.surprises.add("Watch", 1, ""))
    watch = copy luz.send(Server.surprises.list())[0].id
    luz.send(Server.surprises.set_bought(watch, 1, true))
    expect refusal(luz, Server.family.delete()) == untick_first
    luz.send(Server.surprises.set_bought(watch, 1, false))
    luz.send(Server.family.delete())
    luz.send(Server.family.start("Santos family"))
    expect luz.send(Server.surprises.list()).is_empty()
  })
}

test "a child mistypes the code, corrects it, and is shown in when Mama agrees" with test_tabs {
  play(() => {
    (luz, ana) = (new_mama(), joined("Ana"))
    tab = ana.open_tab("/")
    tab.type("Family code", "WRONG234")
    tab.click("Ask to join")
    expect tab.is_visible("No family has that code. Check it with Mama.")
    tab.type("Family code", " {luz.send(Server.children.roster()).code.lower_ascii()}")
    tab.click("Ask to join")
    expect tab.is_visible("Waiting for Mama")
    luz.send(Server.children.let_in(id_of(ana)))
    expect becomes_true(5s, () => not tab.is_visible("Waiting for Mama"))
  })
}
