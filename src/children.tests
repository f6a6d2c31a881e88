import tasks
import test_tabs { css, in_row }
import server/scenarios { becomes_true, wait }
import ./account { joined }
import ./family
import ./main { play }
import ./santos { id_of, new_applicant, new_child, new_mama, refusal }

with scenarios

test "only the Mama who was asked can let someone in" {
  play(() => {
    (luz, other_mama) = (new_mama(), new_mama("Tess", "Reyes family"))
    (ana, jun) = (new_child(luz, "Ana"), new_applicant(luz, "Jun"))
    letting_in = Server.children.let_in(id_of(jun))
    expect refusal(jun, letting_in) == "Only Mama can do that."
    expect refusal(ana, letting_in) == "Only Mama can do that."
    expect refusal(other_mama, letting_in) == "They're no longer asking to join."
    other_mama.send(Server.children.remove(id_of(ana)))
    expect ana.send(Server.family.me()).role == :child
    expect jun.send(Server.family.me()).role == :waiting
  })
}

test "Mama can't tell whether a child whom she removed has joined another family" {
  play(() => {
    (luz, tess) = (new_mama(), new_mama("Tess", "Reyes family"))
    ana = new_child(luz, "Ana")
    removing = Server.children.remove(id_of(ana))
    luz.send(removing)
    expect refusal(luz, removing) == "allowed"

    ana.send(Server.family.ask_to_join(tess.send(Server.children.roster()).code))
    tess.send(Server.children.let_in(id_of(ana)))
    expect refusal(luz, removing) == "allowed"
    expect ana.send(Server.family.me()).family_name == "Reyes family"
  })
}

test "someone who withdraws as Mama lets them in is either in or out" {
  play(() => {
    luz = new_mama()
    jun = new_applicant(luz, "Jun")
    jun_id = id_of(jun)
    simulate(only: [], () => {
      replies = tasks.map_index(2, i => {
        if i == 0 {
          luz.post_call(Server.children.let_in(jun_id))
        } else {
          jun.post_call(Server.family.stop_asking())
        }
      })

      role: access.Role = if replies[0].status() == 200 { :child } else { :newcomer }
      expect jun.send(Server.family.me()).role == role
    })
  })
}

test "a thirteenth child is refused, and goes on waiting" {
  play(() => {
    luz = new_mama()
    for number in 1..=12 {
      _ = luz.send(Server.children.add_little_one("Baby {number}"))
    }

    jun = new_applicant(luz, "Jun")
    expect refusal(luz, Server.children.let_in(id_of(jun)))
      == "A family can have up to 12 children here."
    expect jun.send(Server.family.me()).role == :waiting
  })
}

// ## Through the page

test "Mama sends a link, lets one person in, turns one down, and removes a child" with test_tabs {
  play(() => {
    luz = new_mama()
    (tab, code) = (luz.open_tab("/family"), luz.send(Server.children.roster()).code)
    tab.click("Copy a link")
    expect tab.is_visible(code) and (tab.copied() else "").ends_with("/?code={code}")
    joined("Ana").open_tab("/?code={code}").click("Ask to join")
    stranger = new_applicant(luz, "Mal")
    wait(5s)
    tab.click("Box")
    tab.click("Waiting to be let in: Ana, Mal")
    expect tab.texts(css(".applicants small")).sorted() == ["Ana@example.com", "Mal@example.com"]

    tab.click("Turn down Mal")
    tab.click("Let in Ana")
    tab.type("Little one's name", "Bea")
    tab.click("Add little one")
    expect tab.texts(css(".members b")) == ["Ana", "Bea"]
    expect tab.texts(css(".members small")) == ["Keeps their own list", "You keep their list"]
    expect stranger.send(Server.family.me()).role == :newcomer

    tab.click("Remove Ana")
    tab.click(css("dialog button", text: "Remove"))
    expect tab.texts(css(".members b")) == ["Bea"]
    tab.click("Edit wishes for Bea")
    expect tab.is_visible("Bea's wishes")
  })
}

test "a child who starts a family by mistake can go back and join one" with test_tabs {
  play(() => {
    tab = new_mama("Ana").open_tab("/family")
    tab.click("I started this family by mistake")
    tab.click("Delete")
    expect becomes_true(5s, () => tab.is_visible("Ask to join"))
  })
}

test "on a phone, Mama reads each address to its last letter, and can answer each" with test_tabs {
  width = each(360, 390)
  play(() => {
    luz = new_mama()
    addresses: List<Text> = [
      "{"a".repeat(60)}@example.com",
      "anamarie.santos2009@example.com",
      "anamarie.santos2009@example.org",
    ]
    anas = addresses.map(address => new_applicant(luz, "Ana", address))
    tab = luz.open_tab("/family")
    tab.resize(width, 800)
    expect tab.texts(css(".applicants small")).sorted() == addresses
    expect not tab.overflows_horizontally(css("html, .applicants, .applicants *"))

    for i, answer in ["Turn down Ana", "Let in Ana", "Turn down Ana"] {
      tab.click(in_row(addresses[i], answer))
      wait(1s)
    }

    expect anas.map(it => it.send(Server.family.me()).role) == [:newcomer, :child, :newcomer]
  })
}
