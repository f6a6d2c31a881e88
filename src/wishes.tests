import calls { Seen }
import server/scenarios
import ./children
import ./main { play }
import ./santos { Santos, id_of, new_applicant, new_mama, new_thing, refusal }

with scenarios

test "the box is shared out again after each change to a list, a thing or the family" {
  play(() => {
    home = Santos()
    expect home.contents() == "Ana: Shoes, Jun: Cap, Jun: Ball, Ana: Jeans"
    home.jun.send(Server.wishes.move(home.jun_id, home.thing("Robot"), home.thing("Cap")))
    expect home.contents() == "Ana: Shoes, Jun: Robot, Jun: Cap, Jun: Ball"
    home.jun.send(Server.wishes.remove(home.jun_id, home.thing("Ball")))
    expect home.contents() == "Ana: Shoes, Jun: Robot, Jun: Cap, Ana: Jeans"
    home.edit_thing("Shoes", shoes => { shoes.is_available = false })
    expect home.contents() == "Ana: Jeans, Jun: Robot, Ana: Bag, Jun: Cap"
    home.luz.send(Server.children.remove(home.jun_id))
    expect home.contents() == "Ana: Jeans, Ana: Bag"
  })
}

test "nobody else can edit a child's list, not even Mama" {
  play(() => {
    home = Santos()
    (list, shoes) = (home.ana_id, home.thing("Shoes"))
    for (person, answer) in [
      (home.jun, "Only Ana can change that list."),
      (home.luz, "Only Ana can change that list."),
      (new_applicant(home.luz, "Cy"), "Mama hasn't let you in yet."),
      (new_mama("Tess"), "That child isn't in your family."),
    ] {
      expect refusal(person, Server.wishes.add(list, home.thing("Cap"))) == answer
      expect refusal(person, Server.wishes.move(list, shoes, none)) == answer
      expect refusal(person, Server.wishes.set_note(list, shoes, Edit.of("", "Pink"))) == answer
      expect refusal(person, Server.wishes.remove(list, shoes)) == answer
    }
  })
}

test "only Mama keeps a little one's list, which holds twenty wishes, each of them once" {
  play(() => {
    home = Santos()
    bea = home.luz.send(Server.children.add_little_one("Bea"))
    wishing = Server.wishes.add(bea, home.thing("Cap"))
    expect refusal(home.ana, wishing) == "Only Mama can change that list."
    for _ in 0..2 { home.luz.send(wishing) }
    for number in 2..=20 {
      home.luz.send(Server.wishes.add(bea, new_thing(home.luz, "Toy {number}", 1)))
    }

    expect refusal(home.luz, Server.wishes.add(bea, home.thing("Ball")))
      == "A list holds 20 wishes. Take one off first."
  })
}

test "a thing that's wished for can't be deleted, and one that Mama can't get can't be wished for" {
  play(() => {
    home = Santos()
    home.edit_thing("Cap", cap => { cap.is_available = false })
    expect refusal(home.ana, Server.wishes.add(home.ana_id, home.thing("Cap")))
      == "Mama can't get that right now."
    expect refusal(home.luz, Server.things.delete(Seen.of(home.listed("Cap"))))
      .starts_with("Jun is wishing for that.")
  })
}
