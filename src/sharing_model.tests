// Takes a family through drawn changes, both by the real mutations and by hand on paper, and
// compares the two boxes after each change.
import calls { Edit, Seen }
import time
import server/backend
import server/saved_state
import ../share/gifts { BoxSettings, Gift, Thing }
import ../share/money { Amount, Limits, Money }
import ./boxes
import ./children
import ./rows { Child, Family, OpenBox, Request }
import ./sending { Closing }
import ./shopping { LeftOut }
import ./state { State, empty_state }
import ./things
import ./wishes

type Kid = Int where 0 <= it < 3
type Item = Int where 0 <= it < 5
type SmallSize = Int where 1 <= it <= 12
type SmallRoom = Int where 1 <= it <= 50

// Money is in cents on paper, and there's so little that totals often just reach a limit.
type Cents = Int where 0 <= it <= 9
type Cap = Int where 0 <= it <= 30

// ## On paper

data Pick { kid: Kid, item: Item, size: Int, price: Int? }

data Paper {
  room: Int,
  boxes_sent: Int = 0,
  kids: List<Kid> = [0, 1, 2],   // in the order that they joined
  queue: List<Kid> = [0, 1, 2],  // in the order that they win ties
  sizes: List<Int>,
  prices: List<Int?> = List.filled(5, none),
  budget: Int? = none,
  most_each: Int? = none,
  is_gone: List<Bool> = List.filled(5, false),
  lists: List<List<Item>> = [[], [], []],
  bought: List<Pick> = [],
  box: List<Pick> = [],
}

// What each child may be given, from first choice to last.
fn Paper.hopes(self, kid: Kid) -> List<Pick> {
  @lists[kid].filter_map(item => {
    if @bought.first_where(it => it.kid == kid and it.item == item) is some(pick) {
      return some(pick)
    }

    if @is_gone[item] { none } else { Pick { kid, item, size: @sizes[item], price: @prices[item] } }
  })
}

// Whether adding this pick would spend past either limit.
fn Paper.is_too_dear(self, box: [Pick], pick: Pick) -> Bool {
  if pick.price is none or pick.price == 0 { return false }
  var paid = [0, 0, 0]
  for each_pick in box + [pick] { paid[each_pick.kid] += each_pick.price else 0 }
  (@budget is some(most) and paid.sum() > most)
    or (@most_each is some(most) and paid[pick.kid] > most)
}

fn Paper.take_turns(self, first: [Pick]) -> List<Pick> {
  var box: List<Pick> = first, used = [0, 0, 0]
  var hopes = [0, 1, 2].map(kid => @hopes(kid).filter(it => not first.has(it)))
  for pick in first { used[pick.kid] += pick.size }
  while @queue.filter(it => not hopes[it].is_empty()).min_by(it => used[it]) is some(kid) {
    top = hopes[kid].remove(0)
    if used.sum() + top.size > @room or @is_too_dear(box, top) { continue }
    used[kid] += top.size
    box.push(top)
  }

  box
}

fn Paper.share_out(edit self) {
  var first = List<Pick>()
  loop {
    // Those that go first stay in the order that they had in the box.
    box = @take_turns(@box.filter(it => first.has(it)))
    left_out = @bought.filter(it => not box.has(it))
    if left_out.is_empty() {
      @box = box
      return
    }

    first += left_out
  }
}

// Returns false if her purchases alone would overflow the box.
fn Paper.buy_anyway(edit self, pick: Pick) -> Bool {
  if @bought.sum(it => it.size) + pick.size > @room { return false }
  @bought.push(pick)
  if not @box.has(pick) {
    @box.push(pick)
    @share_out()
  }

  true
}

fn Paper.correct(edit self, pick: Pick, paid: Int?) {
  @bought = @bought.map(it => if it == pick { Pick { ..it, price: paid } } else { it })
  @box = @box.map(it => if it == pick { Pick { ..it, price: paid } } else { it })
}

fn Paper.start_next_box(edit self) {
  @boxes_sent += 1
  if not @queue.is_empty() { @queue = @queue[1..] + @queue[..1] }
}

// A newcomer stands behind whoever joined last, and nobody else moves.
fn Paper.join(edit self, kid: Kid) {
  latest = @queue.find_where(it => it == @kids.last())
  @queue.insert(if latest is some(at) { at + 1 } else { 0 }, kid)
  @kids.push(kid)
}

// ## Side by side

type Step =
  | wish(Kid, Item)
  | put_last(Kid, Item)
  | remove(Kid, Item)
  | note(Kid, Item)
  | tick(Kid, Item)
  | tick_last
  | untick(Kid, Item)
  | buy_anyway(Kid, Item)
  | buy_left_out(Kid)
  | correct(Kid, Cents?)
  | resize_thing(Item, SmallSize)
  | set_price(Item, Cents?)
  | set_limits(Cap?, Cap?)
  | set_gone(Item, Bool)
  | rename(Item)
  | resize_box(SmallRoom)
  | set_day
  | remove_child(Kid)
  | let_in(Kid)
  | close

// The children start as little ones. One who is removed may come back with an account.
data Both { db: State, paper: Paper, now: Moment = Moment.epoch() + 1m }

fn Both.new(room: SmallRoom, sizes: [SmallSize]) -> Both {
  var db = empty_state()
  db.families.put("luz", Family { name: "Santos", code: "ABCD2345" })
  db.save_box("luz", OpenBox { settings: BoxSettings { space: room + 5, surprise_room: 5 } })
  for item, size in sizes {
    db.things.put(("luz", "{item}"), Thing { name: "{item}", size })
  }

  for kid in 0..3 {
    joined_at = Moment.epoch() + 1s * kid
    db.children.put("{kid}", Child { mama_id: "luz", name: "{kid}", is_little: true, joined_at })
  }

  Both { db, paper: Paper { room, sizes: sizes.map(size => Int(size)) } }
}

fn Both.apply(edit self, step: Step) {
  luz = backend.fake_user("luz")
  was = copy @paper
  @now += 1s
  var tx = saved_state.fake_tx("luz", @now)
  match step {
    :wish(kid, item) => if @db.children.has("{kid}") and not was.is_gone[item] {
      wishes.add(@keeper(kid), edit @db, "{kid}", "{item}")
      if not was.lists[kid].has(item) { @paper.lists[kid].push(item) }
    }
    :put_last(kid, item) => if was.lists[kid].has(item) {
      wishes.move(@keeper(kid), edit @db, "{kid}", "{item}", none)
      @paper.lists[kid] = was.lists[kid].filter(it => it != item) + [item]
    }
    :remove(kid, item) => if @may_edit(kid, item) {
      wishes.remove(@keeper(kid), edit @db, "{kid}", "{item}")
      @paper.lists[kid].retain(it => it != item)
    }
    :note(kid, item) => if @may_edit(kid, item) {
      noted = @db.children.get("{kid}")?.wishes.first_where(it => it.thing_id == "{item}")?.note
        else return
      _ = wishes.set_note(@keeper(kid), edit @db, "{kid}", "{item}", Edit.of(noted, "size 7"))
    }
    :tick(kid, item) => @set_bought(kid, item, true)
    :tick_last => if was.box.last_where(it => not was.bought.has(it)) is some(pick) {
      @set_bought(pick.kid, pick.item, true)
    }
    :untick(kid, item) => @set_bought(kid, item, false)
    :buy_anyway(kid, item) => {
      pick = was.hopes(kid).first_where(it => it.item == item) else return
      if not was.bought.has(pick) { @buy_anyway(pick) }
      return
    }
    :buy_left_out(kid) => {
      @buy_anyway(was.hopes(kid).last_where(it => not was.box.has(it)) else return)
      return
    }
    :correct(kid, paid) => if was.bought.first_where(it => it.kid == kid) is some(pick) {
      change = Edit.of(amount(pick.price), amount(paid))
      _ = shopping.correct_price(luz, edit @db, was.boxes_sent + 1, "{kid}", "{pick.item}", change)
      @paper.correct(pick, paid)
    }
    :resize_thing(item, size) => {
      @edit_thing(item, thing => { thing.size = size })
      @paper.sizes[item] = size
    }
    :set_price(item, price) => {
      @edit_thing(item, thing => { thing.price = amount(price) })
      @paper.prices[item] = price
    }
    :set_limits(budget, most_each) => {
      limits = Limits { budget: amount(budget), per_child: amount(most_each) }
      @edit_settings(settings => { settings.limits = limits })
      (@paper.budget, @paper.most_each) = (budget, most_each)
    }
    :set_gone(item, is_gone) => {
      @edit_thing(item, thing => { thing.is_available = not is_gone })
      @paper.is_gone[item] = is_gone
    }
    :rename(item) => @edit_thing(item, thing => { thing.name = "Blue {item}" })
    :resize_box(room) => if room >= was.bought.sum(it => it.size) {
      @edit_settings(settings => { settings.space = room + 5 })
      @paper.room = room
    }
    :set_day => @edit_settings(settings => { settings.closes_on = time.Date.of(2027, 3, 20) })
    :remove_child(kid) => if @db.children.has("{kid}") {
      children.remove(luz, edit @db, "{kid}")
      @paper.lists[kid].clear()
      @paper.kids.retain(it => it != kid)
      @paper.queue.retain(it => it != kid)
    }
    :let_in(kid) => if not @db.children.has("{kid}") {
      @db.requests.put("{kid}", Request { mama_id: "luz", name: "{kid}", email: "" })
      children.let_in(luz, edit @db, edit tx, "{kid}")
      @paper.join(kid)
      return
    }
    :close => if not was.bought.is_empty() {
      bought = @db.open_box("luz").bought()
      closing = Closing { number: was.boxes_sent + 1, bought, surprises: [] }
      sending.close(luz, edit @db, edit tx, Seen.of(closing))
      for pick in was.bought { @paper.lists[pick.kid].retain(it => it != pick.item) }
      @paper.bought.clear()
      @paper.start_next_box()
    }
  }

  is_untick = @paper.bought.size < was.bought.size
  if is_untick or Paper { ..@paper, bought: was.bought } != was { @paper.share_out() }
}

fn amount(cents: Int?) -> Amount? { Amount.of(Money.units(try cents)) }

fn Both.keeper(self, kid: Kid) -> backend.User {
  backend.fake_user(if @db.children.get("{kid}")?.is_little == true { "luz" } else { "{kid}" })
}

fn Both.may_edit(self, kid: Kid, item: Item) -> Bool {
  @db.children.has("{kid}") and not @paper.bought.any(it => it.kid == kid and it.item == item)
}

fn Both.set_bought(edit self, kid: Kid, item: Item, is_bought: Bool) {
  at = @paper.box.find_where(it => it.kid == kid and it.item == item) else return
  seen = Seen.of(@db.open_box("luz").gifts[at])
  shopping.set_bought(backend.fake_user("luz"), edit @db, @paper.boxes_sent + 1, seen, is_bought)
  pick = @paper.box[at]
  @paper.bought.retain(it => it != pick)
  if is_bought { @paper.bought.push(pick) }
}

fn Both.buy_anyway(edit self, pick: Pick) {
  (child_id, thing_id) = ("{pick.kid}", "{pick.item}")
  thing = @db.thing("luz", thing_id)
  note = @db.children.get(child_id)?.wishes.first_where(it => it.thing_id == thing_id)?.note
    else panic("it's on their list on paper")
  Thing { name, kind, size, price, .. } = thing
  gift = Gift { child_id, child_name: child_id, thing_id, name, kind, size, note, price }
  (luz, seen) = (backend.fake_user("luz"), Seen.of(LeftOut { gift, thing }))
  number = @paper.boxes_sent + 1
  if @paper.buy_anyway(pick) {
    // The second request should change nothing.
    for _ in 0..2 { shopping.buy_anyway(luz, edit @db, number, seen) }
  } else {
    expect shopping.buy_anyway(luz, edit @db, number, seen) fails _
  }
}

fn Both.edit_thing(edit self, item: Item, change: fn(edit Thing)) {
  was = @db.thing("luz", "{item}")
  var now = copy was
  change(edit now)
  _ = things.update(backend.fake_user("luz"), edit @db, "{item}", Edit.of(was, now))
}

fn Both.edit_settings(edit self, change: fn(edit BoxSettings)) {
  was = @db.open_box("luz").settings
  var now = copy was
  change(edit now)
  _ = boxes.change_settings(backend.fake_user("luz"), edit @db, Edit.of(was, now))
}

fn Both.apply_and_compare(edit self, step: Step) {
  @apply(step)
  expect @db.open_box("luz").gifts.map(it => (it.child_id, it.thing_id, Int(it.size), it.is_bought))
    == @paper.box.map(it => ("{it.kid}", "{it.item}", it.size, @paper.bought.has(it)))
  expect @db.open_box("luz").gifts.map(it => it.price) == @paper.box.map(it => amount(it.price))
}

test "the box agrees with sharing by hand, whatever is bought and whatever changes" (
  room: SmallRoom,
  sizes: [SmallSize; 5],
  first_wishes: [(Kid, Item); 12],
  steps: List<Step>,
) {
  var both = Both(room, sizes)
  for step in first_wishes.map(((kid, item)) => Step.wish(kid, item)) + [Step.tick_last] + steps {
    both.apply_and_compare(step)
  }
}

test "it agrees when everything starts with a price, and there are limits" (
  sizes: [SmallSize; 5],
  prices: [Cents; 5],
  limits: (Cap, Cap),
  first_wishes: [(Kid, Item); 12],
  steps: List<Step>,
) {
  var both = Both(50, sizes)
  for item in 0..5 { both.apply_and_compare(:set_price(item, prices[item])) }
  for (kid, item) in first_wishes { both.apply_and_compare(:wish(kid, item)) }
  for step in [Step.tick_last, Step.tick_last, Step.set_limits(limits.0, limits.1)] + steps {
    both.apply_and_compare(step)
  }
}

test "it agrees when Mama starts by buying what was left out" (
  room: SmallRoom,
  sizes: [SmallSize; 5],
  prices: [Cents; 5],
  budget: Cap?,
  first_wishes: [(Kid, Item); 12],
  buyers: [Kid; 3],
  steps: List<Step>,
) {
  var both = Both(room, sizes)
  for item in 0..5 { both.apply_and_compare(:set_price(item, prices[item])) }
  for (kid, item) in first_wishes { both.apply_and_compare(:wish(kid, item)) }
  for step in [Step.set_limits(budget, none), Step.tick_last] { both.apply_and_compare(step) }
  for kid in buyers { both.apply_and_compare(:buy_left_out(kid)) }
  for step in steps { both.apply_and_compare(step) }
}

type FamilyChange = leave(Kid) | join(Kid) | next_box

// Everyone always wants one thing of the same size, so the box shows the whole order of the ties.
test "ties go round in order, whoever joins or leaves" (sent: u8, changes: List<FamilyChange>) {
  // The box starts as an older build saved it, with no `first_child`.
  var both = Both(50, [1, 1, 1, 1, 1])
  both.db.save_box("luz", OpenBox { ..both.db.open_box("luz"), number: Int(sent) + 1 })
  for _ in 0..sent { both.paper.start_next_box() }

  for change in changes {
    for kid in 0..3 { both.apply_and_compare(:wish(kid, 0)) }
    steps: List<Step> = match change {
      :leave(kid) => [:remove_child(kid)]
      :join(kid) => [:let_in(kid), :wish(kid, 0)]
      :next_box => [:tick_last, :close]
    }

    for step in steps { both.apply_and_compare(step) }
  }
}
