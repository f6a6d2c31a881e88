import tasks
import server/scenarios
import ./family
import ./main { play }
import ./santos { id_of, new_applicant, new_child, new_mama, refusal }

with scenarios

test "only the Mama who was asked can let someone in" {
  play(() => {
    (luz, other_mama) = (new_mama(), new_mama("Tess", "Reyes family"))
    (ana, jun) = (new_child(luz, "Ana"), new_applicant(luz, "Jun"))
    letting_in = Server.children.let_in(id_of(jun))
    expect refusal(jun, letting_in) == "Only Mama can do that."
    expect refusal(ana, letting_in) == "Only Mama can do that."
    expect refusal(other_mama, letting_in) == "They're no longer asking to join."
    expect refusal(other_mama, Server.children.remove(id_of(ana)))
      == "That child isn't in your family."
    expect jun.send(Server.family.me()).role == :waiting
  })
}

test "someone who withdraws as Mama lets them in is either in or out" {
  play(() => {
    luz = new_mama()
    jun = new_applicant(luz, "Jun")
    jun_id = id_of(jun)
    simulate(only: [], () => {
      replies = tasks.map_index(2, i => {
        if i == 0 {
          luz.post_call(Server.children.let_in(jun_id))
        } else {
          jun.post_call(Server.family.stop_asking())
        }
      })

      role: access.Role = if replies[0].status() == 200 { :child } else { :newcomer }
      expect jun.send(Server.family.me()).role == role
    })
  })
}

test "a thirteenth child is refused, and goes on waiting" {
  play(() => {
    luz = new_mama()
    for number in 1..=12 {
      _ = luz.send(Server.children.add_little_one("Baby {number}"))
    }

    jun = new_applicant(luz, "Jun")
    expect refusal(luz, Server.children.let_in(id_of(jun)))
      == "A family can have up to 12 children here."
    expect jun.send(Server.family.me()).role == :waiting
  })
}
