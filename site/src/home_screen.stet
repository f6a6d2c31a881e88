// The first screen, which depends on whether the person has a family yet.
import ../../src/family
import ./getting_started { GettingStarted }
import ./layout { Shell }

view Home() at "/" in Shell {
  live me = await Server.family.me()

  match @me.role {
    :newcomer => <GettingStarted name={@me.name}/>
    :mama => <h1>{@me.family_name}</h1>
  }
}
