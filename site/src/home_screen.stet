// The first screen, which depends on whether the person has a family yet.
import ../../src/boxes
import ../../src/children
import ../../src/family
import ./box_overview { BoxOverview }
import ./getting_started { GettingStarted, WaitingForMama }
import ./layout { Shell }

// The link that Mama sends her children has her family's code in it.
view Home(code: Text = "") at "/" in Shell {
  live me = await Server.family.me()

  match @me.role {
    :newcomer => <GettingStarted name={@me.name} code={code}/>
    :waiting => <WaitingForMama family_name={@me.family_name}/>
    :child | :mama => <FamilyHome is_mama={@me.role == :mama}/>
  }
}

// The screen can't await the box itself, since that's refused to someone who has no family yet.
view FamilyHome(is_mama: Bool) {
  live box = Server.boxes.current()

  if is_mama { <Applicants/> }
  if @box is some(box) {
    <BoxOverview box={box} is_mama={is_mama}/>
  } else {
    <p class="empty" aria-busy="true">"Opening the box…"</p>
  }
}

view Applicants() {
  live roster = Server.children.roster()
  live names = @roster.map(it => it.applicants.map(applicant => applicant.name)) else []

  if not @names.is_empty() {
    <p class="alert primary"><a href="/family">"Waiting to be let in: {@names.join(", ")}"</a></p>
  }
}
