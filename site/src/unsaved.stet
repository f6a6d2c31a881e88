// Saves Mama's changes to what's bought, and keeps track of those that are on their way or have
// failed. She may have left a change's row or its screen by the time that it's answered.
import calls { CallError, Seen }
import ../../share/gifts { Gift }
import ../../src/rows { Surprise }
import ../../src/sending { Closing }
import ../../src/shopping { LeftOut }
import ../../src/surprises

// `id` and `name` are those of a gift or a surprise.
data Change { box_number: Int, id: Text, name: Text, is_bought: Bool }

// By id, each one whose latest change was refused or given up.
var failed = Map<Text, Change>()

// The ticks and unticks that are on their way, oldest first, each with its gift's or surprise's id.
live pending_ticks = @gift_ticks + @surprise_ticks

live gift_ticks =
  Server.shopping.set_bought.pending.map(call => (call.args.seen.value.id(), call.args.is_bought))

live surprise_ticks =
  Server.surprises.set_bought.pending.map(call => (copy call.args.id, call.args.is_bought))

pub live is_saving =
  not @pending_ticks.is_empty() or not Server.shopping.buy_anyway.pending.is_empty()

// The latest tick or untick of this gift or surprise that's on its way. Its row shows that at once.
pub fn pending_tick(id: Str) -> Bool? {
  (_, is_bought) = try @pending_ticks.last_where(((ticked_id, _)) => ticked_id == id)
  is_bought
}

// Names each failed change that hasn't since been put right, here or on another device.
pub fn missing_from(closing: Closing) -> List<Text> {
  bought = closing.bought.map(it => it.id()) + closing.surprises.map(it => copy it.id)
  @failed.values()
    .filter(it => it.box_number == closing.number and it.is_bought != bought.has(it.id))
    .map(it => copy it.name)
}

pub fn set_bought(box_number: Int, seen: Seen<Gift>, is_bought: Bool) {
  change = change_to(seen.value, box_number, is_bought)
  await save(change, () => await Server.shopping.set_bought(box_number, seen, is_bought))
}

pub fn buy_anyway(box_number: Int, seen: Seen<LeftOut>) {
  change = change_to(seen.value.gift, box_number, true)
  await save(change, () => await Server.shopping.buy_anyway(box_number, seen))
}

pub fn set_surprise_bought(box_number: Int, surprise: Surprise, is_bought: Bool) {
  change = Change { box_number, id: surprise.id, name: surprise.name, is_bought }
  await save(change, () => await Server.surprises.set_bought(surprise.id, box_number, is_bought))
}

fn change_to(gift: Gift, box_number: Int, is_bought: Bool) -> Change {
  Change { box_number, id: gift.id(), name: gift.title(), is_bought }
}

fn save(change: Change, call: fn() fails CallError) {
  await call() catch error {
    @failed[change.id] = change
    fail CallError { ..error, message: "{change.name}: {error.message}" }
  }

  _ = @failed.swap_remove(change.id)
}
