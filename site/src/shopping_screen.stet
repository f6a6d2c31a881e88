// What Mama takes to the shops.
import calls
import widgets/dialog
import ../../share/gifts { Gift }
import ../../src/boxes { CurrentBox }
import ../../src/surprises
import ../../src/things
import ./close_button { CloseButton }
import ./correction { CorrectionButton }
import ./gift_parts { GiftToBuy, shopping_order }
import ./layout { Shell }
import ./left_out { LeftOutList }
import ./shares { recipients }
import ./spending { Spending }
import ./surprise_list { SurpriseList }
import ./unsaved

view ShoppingScreen() at "/shopping" in Shell {
  live box = await Server.boxes.current()
  live listed = await Server.things.list()
  live planned = await Server.surprises.list()
  live bought = @box.gifts.count(it => it.is_bought) + @planned.count(it => it.is_bought)
  live total = @box.gifts.size + @planned.size

  <title>"Shopping list"</title>
  <header>
    <hgroup>
      <h1>"Shopping list"</h1>
      <p>"{@bought} of {@total} bought for box {@box.number}"</p>
    </hgroup>
    <CloseButton box={@box} planned={@planned}/>
  </header>
  if @total > 0 {
    <progress aria-label="Bought so far" value={@bought} max={@total}></progress>
  }
  <div class="pair">
    <div class="part">
      <h2>"Their wishes"</h2>
      <Spending gifts={@box.gifts} budget={@box.settings.limits.budget}/>
      if @box.gifts.is_empty() {
        <p class="empty">"Wishes show up here once they fit in the box and the budget."</p>
      }
      <ul class="list purchases">
        for gift in @box.gifts.sorted_by(shopping_order) key "{@box.number} {gift.id()}" {
          // The key withdraws an untick's question if it's no longer the right one.
          is_listed = is_on_a_list(@box, gift)
          <Purchase key={is_listed} box={@box} gift={gift} is_listed={is_listed}/>
        }
      </ul>
      <LeftOutList box={@box} listed={@listed}/>
    </div>
    <SurpriseList planned={@planned} box_number={@box.number} settings={@box.settings}/>
  </div>
}

// A purchase is on no list once its child has been removed, even if they've been let back in.
fn is_on_a_list(box: CurrentBox, gift: Gift) -> Bool {
  box.lists.any(list => list.wishes.any(wish => gift.answers(list.child_id, wish.thing_id)))
}

view Purchase(box: CurrentBox, gift: Gift, is_listed: Bool) {
  // Mama's own tick isn't a change that she needs to be warned of.
  live decision = calls.deciding_on(Gift { ..gift, is_bought: false })
  live is_bought = unsaved.pending_tick(gift.id()) else gift.is_bought
  live color = recipients(box.lists, box.gifts).find(gift.child_id) else 0

  // This asks first, since a stray tap could give away the room of something that she has paid for.
  action untick() {
    skip if running

    detail = if is_listed {
      "The box will be shared out again, and its room may go to another wish. Any correction to what you paid is forgotten."
    } else {
      "You removed {gift.child_name} after buying this, so it will leave the box for good. You won't be able to tick it again."
    }

    if await dialog.confirm(
      "Untick {gift.title()}?",
      detail,
      accept: "Untick",
      is_destructive: not is_listed,
    ) {
      await unsaved.set_bought(box.number, @decision.seen, false)
    }
  }

  <li class="kin kin-{@color}">
    <label class="tick">
      <input
        type="checkbox"
        aria-label={gift.title()}
        checked={@is_bought}
        on.change={
          if checked {
            await unsaved.set_bought(box.number, @decision.seen, true)
          } else {
            untick()
          }
        }
      />
      <GiftToBuy gift={gift}/>
    </label>
    <span class="correction">
      if gift.is_bought { <CorrectionButton box_number={box.number} gift={gift}/> }
    </span>
  </li>
}
