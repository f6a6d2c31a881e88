// The first screen, which depends on whether the person has a family yet.
import ../../src/family
import ./getting_started { GettingStarted, WaitingForMama }
import ./layout { Shell }

// The link that Mama sends her children has her family's code in it.
view Home(code: Text = "") at "/" in Shell {
  live me = await Server.family.me()

  match @me.role {
    :newcomer => <GettingStarted name={@me.name} code={code}/>
    :waiting => <WaitingForMama family_name={@me.family_name}/>
    :child | :mama => <h1>{@me.family_name}</h1>
  }
}
