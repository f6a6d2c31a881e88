// What someone sees until they're in a family.
import icons { Icon }
import ../../src/family
import ./layout { Field }

pub view GettingStarted(name: Str, code: Str) {
  <header>
    <hgroup>
      <h1>"Mabuhay, {name}!"</h1>
      <p>"Are you waiting for the box, or sending it?"</p>
    </hgroup>
  </header>
  <div class="pair">
    // allow(unchecked-edit): The code comes from Mama's link, and replaces nothing.
    <form class="card" on.submit={await Server.family.ask_to_join(form)}>
      <Icon name={icons.house} class="emblem"/>
      <h2>"I'm at home"</h2>
      <p class="muted">"Enter the code that Mama sent you, and she'll let you in."</p>
      <Field label="Family code" name="code" value={code} autocomplete="off" required/>
      <button class="primary">"Ask to join"</button>
    </form>
    <form class="card" on.submit={await Server.family.start(form)}>
      <Icon name={icons.plane} class="emblem"/>
      <h2>"I'm Mama"</h2>
      <p class="muted">"Start your family, and you'll get a code to send to your children."</p>
      <Field label="Family name" name="name" placeholder="Santos family" required/>
      <button class="primary">"Start my family"</button>
    </form>
  </div>
}

pub view WaitingForMama(family_name: Str) {
  <div class="empty">
    <Icon name={icons.hourglass} class="emblem"/>
    <h1>"Waiting for Mama"</h1>
    <p>"You've asked to join “{family_name}”. It may be night where she is."</p>
    <button on.click={await Server.family.stop_asking()}>"That's not my family"</button>
  </div>
}
