// What someone sees until they're in a family.
import icons { Icon }
import ../../src/family
import ./layout { Field }

pub view GettingStarted(name: Str) {
  <hgroup>
    <h1>"Mabuhay, {name}!"</h1>
    <p>"Are you sending the box, or waiting for it?"</p>
  </hgroup>
  <div class="pair">
    <form class="card" on.submit={await Server.family.start(form)}>
      <Icon name={icons.plane} class="emblem"/>
      <h2>"I'm Mama"</h2>
      <p class="muted">"Start your family here. You'll get a code to send to your children."</p>
      <Field label="Family name" name="name" placeholder="Santos family" required/>
      <button class="primary">"Start my family"</button>
    </form>
  </div>
}
