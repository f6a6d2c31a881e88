// The page. Each screen is a view with an address. To add one, write it in a file of its own and
// import that file here.
import calls { CallError }
import site
import widgets/dialog
import ../../src/children
import ../../src/family
import ../../src/sending
import ../../src/surprises
import ./account_screen
import ./family_screen
import ./home_screen
import ./layout { Layout }
import ./reset_screens
import ./sent_screen
import ./shopping_screen
import ./things_screen
import ./welcome { Welcome }
import ./wishes_screen

// The page's settings, which an ordinary app leaves as they are.
const config = site.Config {}

// These can't be undone, so no screen does one until Mama has said yes to a question.
claim before Server.surprises.remove(_) { dialog.confirm returned true }
claim before Server.children.remove(_) { dialog.confirm returned true }
claim before Server.family.delete() { dialog.confirm returned true }
claim before Server.sending.close(_) { dialog.confirm returned true }

// This takes a screen's place if there's no such address, or if a query that the screen awaits is
// refused.
view ErrorPage(error: CallError) at else in Layout {
  // If a session has just ended, the layout is already offering a sign-in.
  if error.kind is :signed_out and not Server.session_ended {
    <Welcome/>
  } else {
    <main class="flow narrow">
      <h1>{error.message}</h1>
      <a href="/">"Back to the box"</a>
    </main>
  }
}
