// The wishes that Mama can get but that didn't get into the box, which she may have bought anyway.
import calls
import widgets/dialog
import ../../src/boxes { CurrentBox }
import ../../src/shopping { LeftOut }
import ../../src/things { ListedThing }
import ../../src/wishes { Status, WishList }
import ./gift_parts { GiftToBuy, shopping_order, status_label }
import ./shares { recipients }
import ./unsaved

pub view LeftOutList(box: CurrentBox, listed: [ListedThing]) {
  live rows = left_out(box.lists, listed)

  if @rows.is_empty() { return }
  <details class="left-out">
    <summary>"Left out ({@rows.size})"</summary>
    <ul class="list">
      for (wish, reason) in @rows key "{box.number} {wish.gift.id()}" {
        <LeftOutRow box={box} wish={wish} reason={reason}/>
      }
    </ul>
  </details>
}

// The lists have no prices, since the children are sent them too, so those come from Mama's things.
fn left_out(lists: [WishList], listed: [ListedThing]) -> List<(LeftOut, Status)> {
  var rows = List<(LeftOut, Status)>()
  for ListedThing { id, thing } in listed {
    for list in lists {
      wish = list.wishes.first_where(it => it.thing_id == id) else continue
      if wish.status is not :no_room | :not_in_budget { continue }
      gift = thing.as_gift(id, list.child_id, list.name, wish.note)
      rows.push((LeftOut { gift, thing }, wish.status))
    }
  }

  rows.sorted_by(((wish, _)) => shopping_order(wish.gift))
}

view LeftOutRow(box: CurrentBox, wish: LeftOut, reason: Status) {
  live decision = calls.deciding_on(wish)
  live title = wish.gift.title()
  live color = recipients(box.lists, box.gifts).find(wish.gift.child_id) else 0

  fn buy() {
    detail = "The box will be shared out again, and wishes that are still to buy may give way."
    if await dialog.confirm("Did you buy {@title}?", detail, accept: "I bought it") {
      await unsaved.buy_anyway(box.number, @decision.seen)
    }
  }

  <li class="kin kin-{@color}">
    <div class="line"><GiftToBuy gift={wish.gift}/></div>
    <div class="line choice">
      <span class="status">{status_label(reason)}</span>
      <button class="small" aria-label="I bought it anyway: {@title}" on.click={await buy()}>
        "I bought it anyway"
      </button>
    </div>
  </li>
}
