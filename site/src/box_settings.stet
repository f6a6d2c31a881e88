// Where Mama says how big the box is, how much of it she keeps for surprises, and what she can
// spend.
import editing { Draft }
import icons { Icon }
import widgets/dialog
import ../../share/gifts { BoxSettings, Liters }
import ../../src/boxes
import ./layout { AmountField, Field }

pub view BoxSettingsButton(settings: BoxSettings) {
  var is_open = false

  <button on.click={@is_open = true}><Icon name={icons.ruler}/>"Set up the box"</button>
  if @is_open {
    <SettingsDialog settings={settings} on.close={@is_open = false}/>
  }
}

// Couriers' cartons differ a little, so these are rounded down.
table CartonSize | label: Str | space: Liters {
  medium         | "Medium"   | 85
  large          | "Large"    | 125
  jumbo          | "Jumbo"    | 165
}

view SettingsDialog(settings: BoxSettings, on.close) {
  var draft = Draft.of(settings)

  <dialog.Dialog aria-label="Box settings" on.close={on.close()}>
    <form
      edits={edit @draft}
      key={1}
      on.submit={
        await Server.boxes.change_settings(form)
        on.close()
      }
    >
      <h2>"How big is the box?"</h2>
      <div class="row" role="group" aria-label="Usual sizes">
        for size in CartonSize.all {
          <button
            type="button"
            aria-pressed={@draft.space.value() == size.space}
            on.click={@draft.space.set(size.space)}
          >
            {size.label}
          </button>
        }
      </div>
      <Field label="Space in liters" inputmode="numeric" value={edit @draft.space} required/>
      <Field
        label="Liters kept for surprises"
        inputmode="numeric"
        value={edit @draft.surprise_room}
        required
      />
      <Field label="When you plan to close it" type="date" value={edit @draft.closes_on}/>
      <hgroup>
        <h2>"What can you spend?"</h2>
        <p>"Only you see these. Leave one blank for no limit. Surprises don't count."</p>
      </hgroup>
      <AmountField label="Budget for all the wishes" value={edit @draft.limits.budget}/>
      <AmountField label="Most for any one child" value={edit @draft.limits.per_child}/>
      <footer>
        <button type="button" on.click={on.close()}>"Cancel"</button>
        <button class="primary">"Save"</button>
      </footer>
    </form>
  </dialog.Dialog>
}
