// Where Mama corrects what she paid for a purchase.
import editing { Draft }
import icons { Icon }
import widgets/dialog
import ../../share/gifts { Gift }
import ../../src/shopping
import ./layout { AmountField }

pub view CorrectionButton(box_number: Int, gift: Gift) {
  var is_open = false

  <button
    class="ghost icon"
    aria-label="Correct what you paid: {gift.title()}"
    data-tip="Correct what you paid"
    on.click={@is_open = true}
  >
    <Icon name={icons.pencil}/>
  </button>
  if @is_open {
    <CorrectionDialog box_number={box_number} gift={gift} on.close={@is_open = false}/>
  }
}

view CorrectionDialog(box_number: Int, gift: Gift, on.close) {
  var draft = Draft.of(gift.price)

  <dialog.Dialog aria-label="Correct a purchase" on.close={on.close()}>
    <form
      edits={edit @draft}
      key={1}
      on.submit={
        await Server.shopping.correct_price(box_number, gift.child_id, gift.thing_id, form)
        on.close()
      }
    >
      <h2>{gift.title()}</h2>
      <p class="muted">"The box will be shared out again. Your list of things keeps its price."</p>
      <AmountField label="What you paid" value={edit @draft} autofocus/>
      <footer>
        <button type="button" on.click={on.close()}>"Cancel"</button>
        <button class="primary">"Save"</button>
      </footer>
    </form>
  </dialog.Dialog>
}
