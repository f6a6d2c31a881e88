import calls { Edit }
import server/access_test { Customer }
import server/scenarios { TestClient, anonymous, as_user }
import ./account { joined }
import ./children
import ./family
import ./main { play }
import ./santos {
  buying_anyway, closing, correcting, id_of, new_applicant, new_child, new_mama, new_thing, ticking,
  ticking_surprise,
}
import ./surprises
import ./wishes

// This fails if one family can see or change what's another's. It finds each export by itself.
test "each route keeps families apart" with scenarios {
  set_time_limit(5m)
  access_test.run(play, set_up_family, [
    :shared("/_calls/account/join"),
    :shared("/_calls/reset/*"),
    // A code is meant to work for whoever has it, and only lets them ask.
    :shared_input("/_calls/family/ask_to_join", "code"),
  ])
}

// What a child may use is listed after `except`, so an export that's added later is refused too.
const only_for_mama = """
  /_calls/* except /_calls/account/* /_calls/reset/* /_calls/session /_calls/sign_out
  /_calls/family/me /_calls/family/stop_asking /_calls/boxes/current /_calls/wishes/*
  /_calls/sending/past_box
  """

// This is called for each of two families, on one server. It makes the calls that the test can't
// make up by itself, which the test then tries as other people.
fn set_up_family(name: Str) -> Customer {
  (mother, signed_out) = (mama_after_a_false_start(name), joined("old-{name}"))
  expect signed_out.post("/_calls/sign_out", "").status() == 204
  (child, leaver) = (new_child(mother, "child-{name}"), new_child(mother, "left-{name}"))
  _ = new_applicant(mother, "asking-{name}")

  (cap, ball) = (new_thing(mother, "cap for {name}", 3), new_thing(mother, "ball for {name}", 8))
  for wisher in [copy child, copy leaver] { wisher.send(Server.wishes.add(id_of(wisher), cap)) }
  child.send(Server.wishes.add(id_of(child), ball))
  child.send(Server.wishes.move(id_of(child), ball, cap))
  _ = child.send(Server.wishes.set_note(id_of(child), ball, Edit.of("", "red for {name}")))
  send_a_box(mother, child, name)
  mother.send(ticking(mother, "ball for {name}", true))
  _ = mother.send(correcting(mother, "ball for {name}", 12.50))
  _ = new_thing(mother, "kite for {name}", 2)

  Customer {
    people: [copy mother, copy child],
    refused: [(signed_out, "/_calls/family/me"), (child, only_for_mama)],
    leavers: [(copy leaver, mother.new_call(Server.children.remove(id_of(leaver))))],
  }
}

fn mama_after_a_false_start(name: Str) -> TestClient {
  new_mama(name, "{name} mistake").send(Server.account.change_password("a-password", "another-one"))
  signing_in = Server.account.sign_in("{name}@example.com", "another-one")
  mother = as_user(name).with_login(anonymous().post_call(signing_in))
  mother.send(Server.family.delete())
  mother.send(Server.family.start("{name} family"))
  mother
}

fn send_a_box(mother: TestClient, child: TestClient, name: Str) {
  for gift in ["watch", "scarf"] {
    mother.send(Server.surprises.add("{gift} for {name}", 1, ""))
  }

  mother.send(ticking_surprise(mother, "watch for {name}", true))
  child.send(Server.wishes.add(id_of(child), new_thing(mother, "socks for {name}", 1)))
  mother.send(ticking(mother, "socks for {name}", true))
  buy_a_left_out_wish(mother, child, name)
  mother.send(closing(mother))
}

// The sofa leaves no room for the bed.
fn buy_a_left_out_wish(mother: TestClient, child: TestClient, name: Str) {
  (sofa, bed) = (new_thing(mother, "sofa for {name}", 60), new_thing(mother, "bed for {name}", 60))
  for big in [copy sofa, bed] { child.send(Server.wishes.add(id_of(child), big)) }
  mother.send(buying_anyway(mother, "bed for {name}"))
  child.send(Server.wishes.remove(id_of(child), sofa))
}
