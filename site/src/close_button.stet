// Where Mama closes the box, once her changes are saved and she has said yes.
import calls
import icons { Icon }
import router
import widgets/dialog
import ../../src/boxes { CurrentBox }
import ../../src/rows { Surprise }
import ../../src/sending { Closing }
import ./unsaved

pub view CloseButton(box: CurrentBox, planned: [Surprise]) {
  live closing = closing_of(box, planned)
  live decision = calls.deciding_on(@closing)
  live is_empty = ticked_count(@closing) == 0

  // This doesn't go on to close the box. She has to see how her changes ended, and press again.
  action hold_off() {
    skip if running

    await until not unsaved.is_saving
  }

  fn ask_and_close() {
    detail = what_will_happen(box, @closing, unsaved.missing_from(@closing))
    if await dialog.confirm("Close box {box.number}?", detail, accept: "Tape it shut") {
      await Server.sending.close(@decision.seen)
      router.push("/sent")
    }
  }

  // Her ticks show at once, but `closing` only has those that are saved.
  <button
    class="primary"
    disabled={@is_empty and not unsaved.is_saving}
    on.click={if unsaved.is_saving { hold_off() } else { await ask_and_close() }}
  >
    <Icon name={icons.package_check}/>"Close the box"
  </button>
  if hold_off.running {
    <p class="alert warning held-off" role="alert">
      "Your changes are still being saved, so the box can't be closed yet. Try again in a moment."
    </p>
  }
}

fn closing_of(box: CurrentBox, planned: [Surprise]) -> Closing {
  // These are sorted, so that Mama isn't warned when they only change places.
  bought = box.gifts.filter(it => it.is_bought).sorted_by(it => (it.child_id[..], it.thing_id[..]))
  Closing { number: box.number, bought, surprises: planned.filter(it => it.is_bought) }
}

fn ticked_count(closing: Closing) -> Int { closing.bought.size + closing.surprises.size }

// This names the changes that weren't saved, since a refusal's notice goes at her next press, which
// may have been the one that asks this question.
fn what_will_happen(box: CurrentBox, closing: Closing, unsaved_names: [Text]) -> Text {
  opening = if unsaved_names.is_empty() {
    "It"
  } else {
    "Your last change to “{unsaved_names.join("” and “")}” wasn't saved. The box"
  }

  ticked = ticked_count(closing).with_noun("thing", "things")
  unmet = box.lists.sum(list => list.wishes.count(wish => wish.status != :bought))
  "{opening} goes with the {ticked} that you've ticked off, and {unmet.with_noun("wish", "wishes")} will carry over to the next box. You can't reopen it."
}
