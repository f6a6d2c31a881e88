// The Santos family, who appear in most scenes. Luz is their Mama.
import calls { ExportCall }
import server/scenarios { TestClient }
import ../share/gifts { Liters, Thing }
import ./account { joined }
import ./children
import ./family
import ./things

pub fn new_mama(name: Str = "Luz", family_name: Str = "Santos family") -> TestClient {
  mama = joined(name)
  mama.send(Server.family.start(family_name))
  mama
}

// Someone who has asked to join this Mama's family.
pub fn new_applicant(mama: TestClient, name: Str) -> TestClient {
  applicant = joined(name)
  applicant.send(Server.family.ask_to_join(mama.send(Server.children.roster()).code))
  applicant
}

pub fn new_child(mama: TestClient, name: Str) -> TestClient {
  child = new_applicant(mama, name)
  mama.send(Server.children.let_in(id_of(child)))
  child
}

// Returns the thing's id.
pub fn new_thing(mama: TestClient, name: Str, size: Liters) -> Text {
  mama.send(Server.things.add(Thing { name, size }))
}

pub fn id_of(person: TestClient) -> Text { person.send(Server.family.me()).id }

// Returns what the person is told when the call is refused, or else "allowed".
pub fn refusal<T: Owned>(person: TestClient, call: ExportCall<T>) -> Text {
  _ = person.send(call) catch error { return error.message }
  "allowed"
}
