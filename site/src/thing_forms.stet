// The forms in which Mama adds a thing, edits one or prices one.
import calls
import editing { Draft }
import widgets/dialog
import ../../share/gifts { Kind, Liters, Thing }
import ../../src/things { ListedThing }
import ./layout { AmountField, AmountInput, Field }

pub view NewThingDialog(on.close) {
  var draft = Draft<Thing>.blank()

  <dialog.Dialog aria-label="New thing" on.close={on.close()}>
    <form
      edits={edit @draft}
      key={1}
      on.submit={
        _ = await Server.things.add(form)
        on.close()
      }
    >
      <h2>"Something you can buy"</h2>
      <ThingFields thing={edit @draft}/>
      <footer>
        <button type="button" on.click={on.close()}>"Cancel"</button>
        <button class="primary">"Add"</button>
      </footer>
    </form>
  </dialog.Dialog>
}

pub view ThingEditor(listed: ListedThing, on.close) {
  live decision = calls.deciding_on(listed)
  var draft = Draft.of(listed.thing)

  <dialog.Dialog aria-label="Edit a thing" on.close={on.close()}>
    <form
      edits={edit @draft}
      key={listed.id}
      on.submit={
        await Server.things.update(listed.id, form)
        on.close()
      }
    >
      <h2>{listed.thing.name}</h2>
      <ThingFields thing={edit @draft}/>
      <label>
        <input type="checkbox" role="switch" checked={edit @draft.is_available}/>
        "I can get this now"
      </label>
      <footer>
        <button
          type="button"
          class="ghost danger"
          on.click={await Server.things.delete(@decision.seen)}
        >
          "Delete"
        </button>
        <button type="button" class="end" on.click={on.close()}>"Cancel"</button>
        <button class="primary">"Save"</button>
      </footer>
    </form>
  </dialog.Dialog>
}

// A price that's typed in the list itself. It's saved as she leaves it, and Enter goes to the next.
// For Back and Forward to count as leaving, it needs `blur_on_back_or_forward` in layout.stet.
pub view PriceForm(id: Str, thing: Thing, next_id: Text?) {
  var draft = Draft.of(thing)

  <form
    class="price"
    edits={edit @draft}
    key={id}
    on.keydown.enter.prevent={
      // This also tries again after a save that failed.
      if @draft.value() != thing { form.submit() }
      if next_id is some(next) and @draft.value() is not none {
        Window.focus("price-{next}")
        Window.scroll_into_view("price-{next}")
      }
    }
    on.submit={
      await Server.things.update(id, form)
      form.reset()  // so that it shows with two decimals
    }
  >
    <AmountInput
      id="price-{id}"
      aria-label="Price of {thing.name}"
      enterkeyhint={if next_id is none { "done" } else { "next" }}
      placeholder="No price"
      value={edit @draft.price}
      on.change={form.submit()}
    />
  </form>
}

// Few people know how many liters a thing is, but anyone can say what it's about as big as.
table Likeness | label: Str     | size: Liters {
  can          | "A can or two" | 1
  loaf         | "A loaf"       | 4
  shoebox      | "A shoebox"    | 10
  pillow       | "A pillow"     | 25
}

view ThingFields(edit thing: Draft<Thing>) {
  <Field label="Name" value={edit @thing.name} autocomplete="off" required autofocus/>
  <Field
    label="Note for the children"
    value={edit @thing.note}
    placeholder="Comes in black or white"
  />
  <label>
    "Kind"
    <select value={edit @thing.kind}>
      for kind in Kind.all { <option value={kind.name}>{kind.label}</option> }
    </select>
  </label>
  <Field label="Space in liters" inputmode="numeric" value={edit @thing.size} required/>
  <div class="row" role="group" aria-label="About as big as">
    for likeness in Likeness.all {
      <button
        type="button"
        class="small"
        aria-pressed={@thing.size.value() == likeness.size}
        on.click={@thing.size.set(likeness.size)}
      >
        {likeness.label}
      </button>
    }
  </div>
  <AmountField label="Price" value={edit @thing.price} placeholder="Only you see this"/>
}
