import calls { Edit }
import server/access_test { Customer }
import server/scenarios { TestClient }
import ./account { joined }
import ./main { play }
import ./santos { id_of, new_applicant, new_child, new_mama, new_thing }
import ./children
import ./family
import ./wishes
import ./surprises

// This fails if one family can see or change what's another's. It finds each export by itself.
test "each route keeps families apart" with scenarios {
  set_time_limit(5m)
  access_test.run(play, set_up_family, [
    :shared("/_calls/account/join"),
    :shared("/_calls/reset/*"),
    // A code is meant to work for whoever has it, and only lets them ask.
    :shared_input("/_calls/family/ask_to_join", "code"),
  ])
}

// What a child may use is listed after `except`, so an export that's added later is refused too.
const only_for_mama = """
  /_calls/* except /_calls/account/* /_calls/reset/* /_calls/session /_calls/sign_out
  /_calls/family/me /_calls/family/stop_asking /_calls/boxes/current /_calls/wishes/*
  /_calls/sending/past_boxes
  """

// This is called for each of two families, on one server.
fn set_up_family(name: Str) -> Customer {
  (mother, signed_out) = (new_mama(name, "{name} mistake"), joined("old-{name}"))
  mother.send(Server.family.delete())
  mother.send(Server.family.start("{name} family"))
  expect signed_out.post("/_calls/sign_out", "").status() == 204
  (child, leaver) = (new_child(mother, "child-{name}"), new_child(mother, "left-{name}"))
  _ = new_applicant(mother, "asking-{name}")
  (cap, ball) = (new_thing(mother, "cap for {name}", 3), new_thing(mother, "ball for {name}", 8))
  for wisher in [copy child, copy leaver] { wisher.send(Server.wishes.add(id_of(wisher), cap)) }
  child.send(Server.wishes.add(id_of(child), ball))
  child.send(Server.wishes.move(id_of(child), ball, cap))
  _ = child.send(Server.wishes.set_note(id_of(child), ball, Edit.of("", "red for {name}")))
  mother.send(Server.surprises.add("watch for {name}", 1, ""))
  send_a_box(mother, child, "socks for {name}")
  _ = new_thing(mother, "kite for {name}", 2)
  Customer {
    people: [copy mother, copy child],
    refused: [(signed_out, "/_calls/family/me"), (child, only_for_mama)],
    leavers: [(copy leaver, mother.new_call(Server.children.remove(id_of(leaver))))],
  }
}

fn send_a_box(mother: TestClient, child: TestClient, thing_name: Str) {
  child.send(Server.wishes.add(id_of(child), new_thing(mother, thing_name, 1)))
  mother.send(santos.tick_call(mother, thing_name, true))
  mother.send(santos.close_call(mother))
}
