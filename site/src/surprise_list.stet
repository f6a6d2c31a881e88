// The surprises of the open box, which only Mama sees.
import calls
import icons { Icon }
import widgets/dialog
import ../../share/gifts { BoxSettings }
import ../../src/rows { Surprise }
import ../../src/surprises
import ./box_settings { BoxSettingsButton }
import ./gift_parts { ThingLabel }
import ./layout { Field }
import ./unsaved

pub view SurpriseList(planned: [Surprise], box_number: Int, settings: BoxSettings) {
  <div class="card stack surprises">
    <hgroup>
      <h2>"Your surprises"</h2>
      <p>
        "They take {planned.sum(it => it.size)} of the {settings.surprise_room} L that you've kept."
      </p>
    </hgroup>
    if not planned.is_empty() {
      <ul class="list">
        for surprise in planned {
          <SurpriseRow surprise={surprise} box_number={box_number}/>
        }
      </ul>
    }
    <NewSurpriseForm/>
    <div class="row secret">
      <small>
        <Icon name={icons.eye_off}/>" Your children see the room, but never what's in it."
      </small>
      <BoxSettingsButton settings={settings}/>
    </div>
  </div>
}

view SurpriseRow(surprise: Surprise, box_number: Int) {
  live decision = calls.deciding_on(surprise)
  live is_bought = unsaved.pending_tick(surprise.id) else surprise.is_bought

  fn remove() {
    detail = "This surprise will be deleted, and you can't undo that."
    if await dialog.confirm(
      "Remove {surprise.name}?",
      detail,
      accept: "Remove",
      is_destructive: true,
    ) {
      await Server.surprises.remove(@decision.seen)
    }
  }

  <li>
    <label class="tick">
      <input
        type="checkbox"
        aria-label="Bought {surprise.name}"
        checked={@is_bought}
        on.change={await unsaved.set_surprise_bought(box_number, surprise, checked)}
      />
      <ThingLabel name={surprise.name} kind={:other} detail={surprise.note}/>
      <span class="muted liters">"{surprise.size} L"</span>
    </label>
    <button
      class="ghost icon"
      aria-label="Remove {surprise.name}"
      disabled={@is_bought}
      on.click={await remove()}
    >
      <Icon name={icons.x}/>
    </button>
  </li>
}

// Mama may be on a computer that the family shares, so what she types isn't kept on it.
view NewSurpriseForm() {
  <form
    data-never-store=""
    autocomplete="off"
    on.submit={
      await Server.surprises.add(form)
      form.reset()
    }
  >
    <div class="fields">
      <Field label="Surprise" name="name" required/>
      <Field label="Who it's for" name="note"/>
      <Field label="Liters" name="size" inputmode="numeric" required/>
    </div>
    <button><Icon name={icons.gift}/>"Add surprise"</button>
  </form>
}
