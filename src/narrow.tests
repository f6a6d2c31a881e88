// Nothing that people type is cut off, or makes a screen scroll sideways.
import calls { Edit }
import test_tabs { css }
import server/scenarios { TestClient }
import ../share/words { Name, Note }
import ./main { play }
import ./santos {
  closing, id_of, new_applicant, new_child, new_mama, new_thing, ticking, ticking_surprise,
}
import ./surprises
import ./wishes

with scenarios, test_tabs

// Each text is as long as it may be, in a wide letter, with no space to break at.
test "every screen shows the longest names, notes and addresses in full, from 360 pixels up" {
  set_time_limit(3m)
  play(() => {
    (name, note) = (Name("W".repeat(60)), Note("W".repeat(120)))
    luz = new_mama("Luz", name)
    child = new_child(luz, name)
    domain = "{"w".repeat(60)}.".repeat(3) + "com"
    applicant = new_applicant(luz, name, "{"w".repeat(64)}@{domain}")
    (child_id, thing_id) = (id_of(child), new_thing(luz, name, 5))
    child.send(Server.wishes.add(child_id, thing_id))
    _ = child.send(Server.wishes.set_note(child_id, thing_id, Edit.of("", note)))
    luz.send(Server.surprises.add(name, 1, note))

    for address in ["/", "/family", "/shopping", "/things"] { expect_whole(luz, address) }
    expect_whole(child, "/wishes/{child_id}")
    expect_whole(applicant, "/")

    luz.send(ticking(luz, name, true))
    luz.send(ticking_surprise(luz, name, true))
    luz.send(closing(luz))
    expect_whole(luz, "/sent")
  })
}

fn expect_whole(person: TestClient, address: Str) {
  tab = person.open_tab(address)
  too_narrow = [360, 390, 600, 860, 1280].filter(width => {
    tab.resize(width, 800)
    tab.overflows_horizontally(css("html, main :is(h1, h2, p, li, li *):not(.sr-only)"))
  })

  expect (address, too_narrow) == (address, [])
}
