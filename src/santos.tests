// The Santos family, who appear in most scenes. Luz is their Mama.
import calls { Edit, ExportCall, Seen }
import test_tabs { BrowserTab, css }
import server/scenarios { TestClient }
import ../share/gifts { BoxSettings, Liters, Room, Thing }
import ../share/money { Amount, Limits, Money }
import ./account { joined }
import ./boxes
import ./children
import ./family
import ./sending { Closing }
import ./shopping { LeftOut }
import ./surprises
import ./things { ListedThing }
import ./wishes

pub data Santos { luz: TestClient, ana: TestClient, jun: TestClient, ana_id: Text, jun_id: Text }

// Their box holds 33 L, and 5 L of that is for surprises. In the other 28 L go Ana's shoes, Jun's
// cap, his ball and her jeans. That leaves 2 L, which is too little for her bag or his robot.
pub fn Santos.new() -> Santos {
  Santos.wishing(
    33,
    [("Shoes", 10), ("Jeans", 5), ("Bag", 12)],
    [("Cap", 3), ("Ball", 8), ("Robot", 6)],
  )
}

// The same box, with a price on everything. With no limits, it holds all but Jun's robot.
pub fn Santos.with_prices() -> Santos {
  home = Santos.wishing(
    33,
    [("Shoes", 10), ("Perfume", 1), ("Jeans", 4)],
    [("Cap", 3), ("Ball", 8), ("Robot", 6)],
  )

  prices: [(Str, Amount)] = [
    ("Shoes", 60), ("Perfume", 45), ("Jeans", 25.50), ("Cap", 9.99), ("Ball", 20), ("Robot", 30),
  ]
  for (name, price) in prices { home.set_price(name, price) }
  home
}

// With a budget of 120, Ana's perfume is passed over too. What's left comes to 115.49.
pub fn Santos.on_a_budget() -> Santos {
  home = Santos.with_prices()
  home.set_limits(120, none)
  home
}

// What the box holds at first, on that budget.
pub const within_budget = "Ana: Shoes, Jun: Cap, Jun: Ball, Ana: Jeans"

// The family with another box and other lists. 5 L is still for surprises.
pub fn Santos.wishing(space: Liters, anas: [(Str, Int)], juns: [(Str, Int)]) -> Santos {
  luz = new_mama()
  (ana, jun) = (new_child(luz, "Ana"), new_child(luz, "Jun"))
  home = Santos { luz, ana, jun, ana_id: id_of(ana), jun_id: id_of(jun) }
  _ = luz.send(home.resizing(space, 5))
  for (name, size) in anas {
    ana.send(Server.wishes.add(home.ana_id, new_thing(luz, name, size)))
  }

  for (name, size) in juns {
    jun.send(Server.wishes.add(home.jun_id, new_thing(luz, name, size)))
  }

  home
}

// What's in their box, in the order that it was chosen.
pub fn Santos.contents(self) -> Text {
  chosen = @luz.send(Server.boxes.current()).gifts
  chosen.map(it => "{it.child_name}: {it.name}{if it.is_bought { " ✓" } else { "" }}").join(", ")
}

pub fn Santos.listed(self, name: Str) -> ListedThing {
  @luz.send(Server.things.list()).first_where(it => it.thing.name == name) else panic("not listed")
}

pub fn Santos.thing(self, name: Str) -> Text { @listed(name).id }

pub fn Santos.edit_thing(self, name: Str, change: fn(edit Thing)) {
  ListedThing { id, thing } = @listed(name)
  var changed = copy thing
  change(edit changed)
  _ = @luz.send(Server.things.update(id, Edit.of(thing, changed)))
}

pub fn Santos.set_price(self, name: Str, price: Amount?) {
  @edit_thing(name, thing => { thing.price = price })
}

// The price of each gift in their box, as Mama is sent it.
pub fn Santos.prices(self) -> List<Amount?> {
  @luz.send(Server.boxes.current()).gifts.map(gift => gift.price)
}

pub fn Santos.cost(self) -> Money { @prices().sum(price => Money(price else 0)) }

pub fn Santos.resizing(self, space: Liters, surprise_room: Room) -> ExportCall<BoxSettings> {
  seen = @luz.send(Server.boxes.current()).settings
  Server.boxes.change_settings(Edit.of(seen, BoxSettings {
    space,
    surprise_room,
    limits: seen.limits,
  }))
}

pub fn Santos.limiting(self, budget: Amount?, per_child: Amount?) -> ExportCall<BoxSettings> {
  seen = @luz.send(Server.boxes.current()).settings
  limited = BoxSettings { ..seen, limits: Limits { budget, per_child } }
  Server.boxes.change_settings(Edit.of(seen, limited))
}

pub fn Santos.set_limits(self, budget: Amount?, per_child: Amount?) {
  _ = @luz.send(@limiting(budget, per_child))
}

pub fn Santos.buy(self, name: Str) { @luz.send(ticking(@luz, name, true)) }

pub fn Santos.buy_anyway(self, name: Str) { @luz.send(buying_anyway(@luz, name)) }

pub fn Santos.correct(self, name: Str, paid: Amount?) {
  _ = @luz.send(correcting(@luz, name, paid))
}

pub fn Santos.close(self) { @luz.send(closing(@luz)) }

// ## For any family
// A name that ends in "ing" gives a call as Mama's page would make it now, for anyone to send
// later.

pub fn ticking(mama: TestClient, name: Str, is_bought: Bool) -> ExportCall<()> {
  box = mama.send(Server.boxes.current())
  gift = box.gifts.first_where(it => it.name == name) else panic("not in the box")
  Server.shopping.set_bought(box.number, Seen.of(gift), is_bought)
}

// This is for the first child whose wish for that thing is left out.
pub fn buying_anyway(mama: TestClient, name: Str) -> ExportCall<()> {
  box = mama.send(Server.boxes.current())
  ListedThing { id, thing } = mama.send(Server.things.list())
      .first_where(it => it.thing.name == name)
    else panic("not listed")
  for list in box.lists {
    wish = list.wishes.first_where(it => it.thing_id == id) else continue
    if wish.status is not :no_room | :not_in_budget { continue }
    gift = thing.as_gift(id, list.child_id, list.name, wish.note)
    return Server.shopping.buy_anyway(box.number, Seen.of(LeftOut { gift, thing }))
  }

  panic("not left out")
}

pub fn correcting(mama: TestClient, name: Str, paid: Amount?) -> ExportCall<Amount?> {
  box = mama.send(Server.boxes.current())
  gift = box.gifts.first_where(it => it.name == name) else panic("not in the box")
  Server.shopping.correct_price(box.number, gift.child_id, gift.thing_id, Edit.of(gift.price, paid))
}

pub fn ticking_surprise(mama: TestClient, name: Str, is_bought: Bool) -> ExportCall<()> {
  planned = mama.send(Server.surprises.list())
  surprise = planned.first_where(it => it.name == name) else panic("not planned")
  Server.surprises.set_bought(surprise.id, mama.send(Server.boxes.current()).number, is_bought)
}

pub fn closing(mama: TestClient) -> ExportCall<()> {
  box = mama.send(Server.boxes.current())
  bought = box.gifts.filter(it => it.is_bought)
  ticked = mama.send(Server.surprises.list()).filter(it => it.is_bought)
  Server.sending.close(Seen.of(Closing { number: box.number, bought, surprises: ticked }))
}

pub fn new_mama(name: Str = "Luz", family_name: Str = "Santos family") -> TestClient {
  mama = joined(name)
  mama.send(Server.family.start(family_name))
  mama
}

// Someone who has asked to join this Mama's family.
pub fn new_applicant(mama: TestClient, name: Str, email: Str? = none) -> TestClient {
  applicant = joined(name, email)
  applicant.send(Server.family.ask_to_join(mama.send(Server.children.roster()).code))
  applicant
}

pub fn new_child(mama: TestClient, name: Str) -> TestClient {
  child = new_applicant(mama, name)
  mama.send(Server.children.let_in(id_of(child)))
  child
}

// Returns the thing's id.
pub fn new_thing(mama: TestClient, name: Str, size: Liters) -> Text {
  mama.send(Server.things.add(Thing { name, size }))
}

pub fn id_of(person: TestClient) -> Text { person.send(Server.family.me()).id }

// Returns what the person is told when the call is refused, or else "allowed".
pub fn refusal<T: Owned>(person: TestClient, call: ExportCall<T>) -> Text {
  _ = person.send(call) catch error { return error.message }
  "allowed"
}

// Whether these words are anywhere on the screen, even as part of a longer text.
pub fn says(tab: BrowserTab, words: Str) -> Bool { tab.has_text(css("body"), words) }
