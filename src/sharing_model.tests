// Takes a family through drawn changes, both by the real mutations and by hand on paper, and
// compares the two boxes after each change.
import calls { Edit, Seen }
import time
import server/backend
import server/saved_state
import ../share/gifts { BoxSettings, Gift, Thing }
import ../share/money { Amount, Limits, Money }
import ../share/words { Note }
import ./boxes
import ./children
import ./rows { Child, Family, OpenBox, Request }
import ./sending { Closing }
import ./shopping { LeftOut }
import ./state { State, empty_state }
import ./things
import ./wishes

type Kid = Int where 0 <= it < 3
type Item = Int where 0 <= it < 5
type SmallSize = Int where 1 <= it <= 12
type SmallRoom = Int where 1 <= it <= 50

// Money is in cents on paper, and there's so little that totals often just reach a limit.
type Cents = Int where 0 <= it <= 9
type Cap = Int where 0 <= it <= 30

// ## On paper

data Pick { kid: Kid, item: Item, size: Int, price: Int? }

data Paper {
  room: Int,
  boxes_sent: Int = 0,
  kids: List<Kid> = [0, 1, 2],   // in the order that they joined
  queue: List<Kid> = [0, 1, 2],  // in the order that they win ties
  sizes: List<Int>,
  prices: List<Int?> = List.filled(5, none),
  budget: Int? = none,
  most_each: Int? = none,
  is_gone: List<Bool> = List.filled(5, false),
  lists: List<List<Item>> = [[], [], []],
  bought: List<Pick> = [],
  box: List<Pick> = [],
}

// What each child may be given, from first choice to last.
fn Paper.hopes(self, kid: Kid) -> List<Pick> {
  @lists[kid].filter_map(item => {
    if @bought.first_where(it => it.kid == kid and it.item == item) is some(pick) {
      return some(pick)
    }

    if @is_gone[item] { none } else { Pick { kid, item, size: @sizes[item], price: @prices[item] } }
  })
}

// Whether adding this pick would spend past either limit.
fn Paper.is_too_dear(self, box: [Pick], pick: Pick) -> Bool {
  if pick.price is none or pick.price == 0 { return false }
  var paid = [0, 0, 0]
  for each_pick in box + [pick] { paid[each_pick.kid] += each_pick.price else 0 }
  (@budget is some(most) and paid.sum() > most)
    or (@most_each is some(most) and paid[pick.kid] > most)
}

fn Paper.take_turns(self, first: [Pick]) -> List<Pick> {
  var box: List<Pick> = first, used = [0, 0, 0]
  var hopes = [0, 1, 2].map(kid => @hopes(kid).filter(it => not first.has(it)))
  for pick in first { used[pick.kid] += pick.size }
  while @queue.filter(it => not hopes[it].is_empty()).min_by(it => used[it]) is some(kid) {
    top = hopes[kid].remove(0)
    if used.sum() + top.size > @room or @is_too_dear(box, top) { continue }
    used[kid] += top.size
    box.push(top)
  }

  box
}

fn Paper.share_out(edit self) {
  var first = List<Pick>()
  loop {
    // Those that go first stay in the order that they had in the box.
    box = @take_turns(@box.filter(it => first.has(it)))
    left_out = @bought.filter(it => not box.has(it))
    if left_out.is_empty() {
      @box = box
      return
    }

    first += left_out
  }
}

// ## Changes on paper
// Each shares the box out again just when NOTES.md says to. Doing so at any other time could give
// another box, since the ticks made meanwhile can change the turns. So a tick or a newcomer
// doesn't, and nor does saving something unchanged.

fn Paper.set_list(edit self, kid: Kid, list: [Item]) {
  if @lists[kid] == list { return }
  @lists[kid] = list
  @share_out()
}

fn Paper.set_size(edit self, item: Item, size: Int) {
  if @sizes[item] == size { return }
  @sizes[item] = size
  @share_out()
}

fn Paper.set_price(edit self, item: Item, price: Int?) {
  if @prices[item] == price { return }
  @prices[item] = price
  @share_out()
}

fn Paper.set_gone(edit self, item: Item, is_gone: Bool) {
  if @is_gone[item] == is_gone { return }
  @is_gone[item] = is_gone
  @share_out()
}

fn Paper.set_room(edit self, room: Int) {
  if @room == room { return }
  @room = room
  @share_out()
}

fn Paper.set_limits(edit self, budget: Int?, most_each: Int?) {
  if (@budget, @most_each) == (budget, most_each) { return }
  (@budget, @most_each) = (budget, most_each)
  @share_out()
}

fn Paper.tick(edit self, pick: Pick) {
  @bought.retain(it => it != pick)
  @bought.push(pick)
}

fn Paper.untick(edit self, pick: Pick) {
  if not @bought.has(pick) { return }
  @bought.retain(it => it != pick)
  @share_out()
}

// Returns false if her purchases alone would overflow the box.
fn Paper.buy_anyway(edit self, pick: Pick) -> Bool {
  if @bought.sum(it => it.size) + pick.size > @room { return false }
  @bought.push(pick)
  if not @box.has(pick) {
    @box.push(pick)
    @share_out()
  }

  true
}

fn Paper.correct(edit self, pick: Pick, paid: Int?) {
  if pick.price == paid { return }
  @bought = @bought.map(it => if it == pick { Pick { ..it, price: paid } } else { it })
  @box = @box.map(it => if it == pick { Pick { ..it, price: paid } } else { it })
  @share_out()
}

fn Paper.close(edit self) {
  for pick in @bought { @lists[pick.kid].retain(it => it != pick.item) }
  @bought.clear()
  @start_next_box()
  @share_out()
}

fn Paper.start_next_box(edit self) {
  @boxes_sent += 1
  if not @queue.is_empty() { @queue = @queue[1..] + @queue[..1] }
}

// A newcomer stands behind whoever joined last, and nobody else moves.
fn Paper.join(edit self, kid: Kid) {
  latest = @queue.find_where(it => it == @kids.last())
  @queue.insert(if latest is some(at) { at + 1 } else { 0 }, kid)
  @kids.push(kid)
}

fn Paper.leave(edit self, kid: Kid) {
  @lists[kid].clear()
  @kids.retain(it => it != kid)
  @queue.retain(it => it != kid)
  @share_out()
}

// ## Side by side

type Step =
  | wish(Kid, Item)
  | put_last(Kid, Item)
  | remove(Kid, Item)
  | note(Kid, Item)
  | tick(Kid, Item)
  | tick_last
  | untick(Kid, Item)
  | buy_anyway(Kid, Item)
  | buy_left_out(Kid)
  | correct(Kid, Cents?)
  | resize_thing(Item, SmallSize)
  | set_price(Item, Cents?)
  | set_limits(Cap?, Cap?)
  | set_gone(Item, Bool)
  | rename(Item)
  | resize_box(SmallRoom)
  | set_day
  | remove_child(Kid)
  | let_in(Kid)
  | close

// The children start as little ones. One who is removed may come back with an account.
data Both { db: State, paper: Paper, now: Moment = Moment.epoch() + 1m }

fn Both.new(room: SmallRoom, sizes: [SmallSize]) -> Both {
  var db = empty_state()
  db.families.put("luz", Family { name: "Santos", code: "ABCD2345" })
  db.save_box("luz", OpenBox { settings: BoxSettings { space: room + 5, surprise_room: 5 } })
  for item, size in sizes {
    db.things.put(("luz", "{item}"), Thing { name: "{item}", size })
  }

  for kid in 0..3 {
    joined_at = Moment.epoch() + 1s * kid
    db.children.put("{kid}", Child { mama_id: "luz", name: "{kid}", is_little: true, joined_at })
  }

  Both { db, paper: Paper { room, sizes: sizes.map(size => Int(size)) } }
}

// Each step is made on both sides, or on neither if it isn't possible just now.
fn Both.apply(edit self, step: Step) {
  @now += 1s
  match step {
    :wish(kid, item) => @wish(kid, item)
    :put_last(kid, item) => @put_last(kid, item)
    :remove(kid, item) => @remove_wish(kid, item)
    :note(kid, item) => @note(kid, item)
    :tick(kid, item) => @set_bought(kid, item, true)
    :tick_last => @tick_last()
    :untick(kid, item) => @set_bought(kid, item, false)
    :buy_anyway(kid, item) => @buy_anyway(@paper.hopes(kid).first_where(it => it.item == item))
    :buy_left_out(kid) => @buy_anyway(@paper.hopes(kid).last_where(it => not @paper.box.has(it)))
    :correct(kid, paid) => @correct(kid, paid)
    :resize_thing(item, size) => @resize_thing(item, size)
    :set_price(item, price) => @set_price(item, price)
    :set_limits(budget, most_each) => @set_limits(budget, most_each)
    :set_gone(item, is_gone) => @set_gone(item, is_gone)
    :rename(item) => @edit_thing(item, thing => { thing.name = "Blue {item}" })
    :resize_box(room) => @resize_box(room)
    :set_day => @edit_settings(settings => { settings.closes_on = time.Date.of(2027, 3, 20) })
    :remove_child(kid) => @remove_child(kid)
    :let_in(kid) => @let_in(kid)
    :close => @close()
  }
}

fn Both.wish(edit self, kid: Kid, item: Item) {
  if not @db.children.has("{kid}") or @paper.is_gone[item] { return }
  wishes.add(@keeper(kid), edit @db, "{kid}", "{item}")
  if not @paper.lists[kid].has(item) { @paper.set_list(kid, @paper.lists[kid] + [item]) }
}

fn Both.put_last(edit self, kid: Kid, item: Item) {
  if not @paper.lists[kid].has(item) { return }
  wishes.move(@keeper(kid), edit @db, "{kid}", "{item}", none)
  @paper.set_list(kid, @paper.lists[kid].filter(it => it != item) + [item])
}

fn Both.remove_wish(edit self, kid: Kid, item: Item) {
  if not @may_edit(kid, item) { return }
  wishes.remove(@keeper(kid), edit @db, "{kid}", "{item}")
  @paper.set_list(kid, @paper.lists[kid].filter(it => it != item))
}

fn Both.note(edit self, kid: Kid, item: Item) {
  if not @may_edit(kid, item) { return }
  noted = @note_on(kid, item) else return
  _ = wishes.set_note(@keeper(kid), edit @db, "{kid}", "{item}", Edit.of(noted, "size 7"))
}

fn Both.set_bought(edit self, kid: Kid, item: Item, is_bought: Bool) {
  at = @paper.box.find_where(it => it.kid == kid and it.item == item) else return
  seen = Seen.of(@db.open_box("luz").gifts[at])
  shopping.set_bought(luz(), edit @db, @box_number(), seen, is_bought)
  pick = @paper.box[at]
  if is_bought { @paper.tick(pick) } else { @paper.untick(pick) }
}

fn Both.tick_last(edit self) {
  pick = @paper.box.last_where(it => not @paper.bought.has(it)) else return
  @set_bought(pick.kid, pick.item, true)
}

fn Both.buy_anyway(edit self, hope: Pick?) {
  pick = hope else return
  if @paper.bought.has(pick) { return }

  // This doesn't use `Thing.as_gift`, so that a slip there would get the request refused.
  (child_id, thing_id) = ("{pick.kid}", "{pick.item}")
  thing = @db.thing("luz", thing_id)
  note = @note_on(pick.kid, pick.item) else panic("it's on their list on paper")
  Thing { name, kind, size, price, .. } = thing
  gift = Gift { child_id, child_name: child_id, thing_id, name, kind, size, note, price }
  seen = Seen.of(LeftOut { gift, thing })
  if @paper.buy_anyway(pick) {
    // The second request should change nothing.
    for _ in 0..2 { shopping.buy_anyway(luz(), edit @db, @box_number(), seen) }
  } else {
    expect shopping.buy_anyway(luz(), edit @db, @box_number(), seen) fails _
  }
}

fn Both.correct(edit self, kid: Kid, paid: Int?) {
  pick = @paper.bought.first_where(it => it.kid == kid) else return
  change = Edit.of(amount(pick.price), amount(paid))
  _ = shopping.correct_price(luz(), edit @db, @box_number(), "{kid}", "{pick.item}", change)
  @paper.correct(pick, paid)
}

fn Both.resize_thing(edit self, item: Item, size: SmallSize) {
  @edit_thing(item, thing => { thing.size = size })
  @paper.set_size(item, size)
}

fn Both.set_price(edit self, item: Item, price: Int?) {
  @edit_thing(item, thing => { thing.price = amount(price) })
  @paper.set_price(item, price)
}

fn Both.set_gone(edit self, item: Item, is_gone: Bool) {
  @edit_thing(item, thing => { thing.is_available = not is_gone })
  @paper.set_gone(item, is_gone)
}

fn Both.set_limits(edit self, budget: Int?, most_each: Int?) {
  limits = Limits { budget: amount(budget), per_child: amount(most_each) }
  @edit_settings(settings => { settings.limits = limits })
  @paper.set_limits(budget, most_each)
}

fn Both.resize_box(edit self, room: SmallRoom) {
  if room < @paper.bought.sum(it => it.size) { return }
  @edit_settings(settings => { settings.space = room + 5 })
  @paper.set_room(room)
}

fn Both.remove_child(edit self, kid: Kid) {
  if not @db.children.has("{kid}") { return }
  children.remove(luz(), edit @db, "{kid}")
  @paper.leave(kid)
}

fn Both.let_in(edit self, kid: Kid) {
  if @db.children.has("{kid}") { return }
  @db.requests.put("{kid}", Request { mama_id: "luz", name: "{kid}", email: "" })
  var tx = saved_state.fake_tx("luz", @now)
  children.let_in(luz(), edit @db, edit tx, "{kid}")
  @paper.join(kid)
}

fn Both.close(edit self) {
  if @paper.bought.is_empty() { return }
  closing = Closing { number: @box_number(), bought: @db.open_box("luz").bought(), surprises: [] }
  var tx = saved_state.fake_tx("luz", @now)
  sending.close(luz(), edit @db, edit tx, Seen.of(closing))
  @paper.close()
}

fn luz() -> backend.User { backend.fake_user("luz") }

fn amount(cents: Int?) -> Amount? { Amount.of(Money.units(try cents)) }

fn Both.keeper(self, kid: Kid) -> backend.User {
  backend.fake_user(if @db.children.get("{kid}")?.is_little == true { "luz" } else { "{kid}" })
}

fn Both.may_edit(self, kid: Kid, item: Item) -> Bool {
  @db.children.has("{kid}") and not @paper.bought.any(it => it.kid == kid and it.item == item)
}

fn Both.box_number(self) -> Int { @paper.boxes_sent + 1 }

fn Both.note_on(self, kid: Kid, item: Item) -> Note? {
  @db.children.get("{kid}")?.wishes.first_where(it => it.thing_id == "{item}")?.note
}

fn Both.edit_thing(edit self, item: Item, change: fn(edit Thing)) {
  was = @db.thing("luz", "{item}")
  var now = copy was
  change(edit now)
  _ = things.update(luz(), edit @db, "{item}", Edit.of(was, now))
}

fn Both.edit_settings(edit self, change: fn(edit BoxSettings)) {
  was = @db.open_box("luz").settings
  var now = copy was
  change(edit now)
  _ = boxes.change_settings(luz(), edit @db, Edit.of(was, now))
}

fn Both.apply_and_compare(edit self, step: Step) {
  @apply(step)
  expect @db.open_box("luz").gifts.map(it => (it.child_id, it.thing_id, Int(it.size), it.is_bought))
    == @paper.box.map(it => ("{it.kid}", "{it.item}", it.size, @paper.bought.has(it)))
  expect @db.open_box("luz").gifts.map(it => it.price) == @paper.box.map(it => amount(it.price))
}

test "the box agrees with sharing by hand, whatever is bought and whatever changes" (
  room: SmallRoom,
  sizes: [SmallSize; 5],
  first_wishes: [(Kid, Item); 12],
  steps: List<Step>,
) {
  var both = Both(room, sizes)
  for step in first_wishes.map(((kid, item)) => Step.wish(kid, item)) + [Step.tick_last] + steps {
    both.apply_and_compare(step)
  }
}

test "it agrees when everything starts with a price, and there are limits" (
  sizes: [SmallSize; 5],
  prices: [Cents; 5],
  limits: (Cap, Cap),
  first_wishes: [(Kid, Item); 12],
  steps: List<Step>,
) {
  var both = Both(50, sizes)
  for item in 0..5 { both.apply_and_compare(:set_price(item, prices[item])) }
  for (kid, item) in first_wishes { both.apply_and_compare(:wish(kid, item)) }
  for step in [Step.tick_last, Step.tick_last, Step.set_limits(limits.0, limits.1)] + steps {
    both.apply_and_compare(step)
  }
}

test "it agrees when Mama starts by buying what was left out" (
  room: SmallRoom,
  sizes: [SmallSize; 5],
  prices: [Cents; 5],
  budget: Cap?,
  first_wishes: [(Kid, Item); 12],
  buyers: [Kid; 3],
  steps: List<Step>,
) {
  var both = Both(room, sizes)
  for item in 0..5 { both.apply_and_compare(:set_price(item, prices[item])) }
  for (kid, item) in first_wishes { both.apply_and_compare(:wish(kid, item)) }
  for step in [Step.set_limits(budget, none), Step.tick_last] { both.apply_and_compare(step) }
  for kid in buyers { both.apply_and_compare(:buy_left_out(kid)) }
  for step in steps { both.apply_and_compare(step) }
}

type FamilyChange = leave(Kid) | join(Kid) | next_box

// Everyone always wants one thing of the same size, so the box shows the whole order of the ties.
test "ties go round in order, whoever joins or leaves" (sent: u8, changes: List<FamilyChange>) {
  // The box starts as an older build saved it, with no `first_child`.
  var both = Both(50, [1, 1, 1, 1, 1])
  both.db.save_box("luz", OpenBox { ..both.db.open_box("luz"), number: Int(sent) + 1 })
  for _ in 0..sent { both.paper.start_next_box() }

  for change in changes {
    for kid in 0..3 { both.apply_and_compare(:wish(kid, 0)) }
    steps: List<Step> = match change {
      :leave(kid) => [:remove_child(kid)]
      :join(kid) => [:let_in(kid), :wish(kid, 0)]
      :next_box => [:tick_last, :close]
    }

    for step in steps { both.apply_and_compare(step) }
  }
}
