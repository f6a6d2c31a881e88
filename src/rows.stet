// The rows that the server saves. state.stet puts them in tables.
import server/store
import ../share/gifts { BoxSettings, Gift, Liters, cost_of, total_cost }
import ../share/money { Amount, is_within }
import ../share/words { Name, Note }
import ./fairness

// Children ask to join by giving `code`.
pub data Family { name: Name, code: Text }

pub data FamilyIndexes { code: store.Index<Text> }

pub FamilyIndexes is store.Indexes<Text, Family> {
  fn add_keys(edit self, _mama_id: Text, family: Family) { @code.add_unique(family.code) }
}

// Someone who has asked to join. Anyone can call themselves Ana, so Mama sees their address too.
pub data Request { mama_id: Text, name: Name, email: Text }

pub data RequestIndexes { mama: store.Index<Text> }

pub RequestIndexes is store.Indexes<Text, Request> {
  fn add_keys(edit self, _id: Text, request: Request) { @mama.add(request.mama_id) }
}

pub type BoxNumber = Int where it >= 1

// `first_box` is the box that was open when the wish was made.
pub data Wish { thing_id: Text, note: Note = "", first_box: BoxNumber }

pub fn has_no_repeats(wishes: [Wish]) -> Bool {
  wishes.all(wish => wishes.count(other => other.thing_id == wish.thing_id) <= 1)
}

pub data Child {
  mama_id: Text,
  name: Name,
  is_little: Bool,
  joined_at: Moment,
  wishes: List<Wish> = [],
}

// Who keeps the list of the child with this id. A little one has no account, so Mama keeps theirs.
pub fn Child.keeper(self, id: Str) -> Text {
  if @is_little { @mama_id } else { id }
}

// The ids of the things that they wish for, from first choice to last.
pub fn Child.ranking(self) -> List<Text> { @wishes.map(wish => wish.thing_id) }

pub fn Child.rank_of(self, thing_id: Str) -> Size? {
  @wishes.find_where(wish => wish.thing_id == thing_id)
}

pub data ChildIndexes { mama: store.Index<Text> }

pub ChildIndexes is store.Indexes<Text, Child> {
  fn add_keys(edit self, _id: Text, child: Child) { @mama.add(child.mama_id) }
}

// What was chosen is saved, and isn't worked out at each read, so that the shopping list holds
// still while Mama ticks it off.
pub data OpenBox {
  number: BoxNumber = 1,
  settings: BoxSettings = BoxSettings {},
  gifts: List<Gift> = [],
  // Who wins ties. With none, the children are counted off by the box's number, which is how an
  // older build chose.
  first_child: Text? = none,
}

pub fn OpenBox.bought(self) -> List<Gift> {
  // The rules and the code both call this, so only this claim would notice a purchase left out.
  claim every gift in @gifts { result.has(gift) == gift.is_bought }
  claim every gift in result { result.count_of(gift) == @gifts.count_of(gift) }

  @gifts.filter(gift => gift.is_bought)
}

// Who gets which thing, in how much space and at what price.
pub fn OpenBox.without_words(self) -> List<(Text, Text, Int, Amount?)> {
  @gifts.map(gift => (gift.child_id, gift.thing_id, gift.size, gift.price))
}

// Only money that's already spent can take the box or a child past a limit.
pub fn OpenBox.plans_no_overspending(self) -> Bool {
  claim result == fairness.is_affordable(@settings.limits, @gifts)

  is_in_budget = is_within(total_cost(@gifts), @settings.limits.budget)
  @gifts.all(
    gift => gift.is_bought
      or gift.cost() == 0
      or (is_in_budget and is_within(cost_of(@gifts, gift.child_id), @settings.limits.per_child))
  )
}

pub fn OpenBox.purchase(self, child_id: Str, thing_id: Str) -> Gift? {
  @gifts.first_where(gift => gift.is_bought and gift.answers(child_id, thing_id))
}

pub fn OpenBox.has_bought(self, child_id: Str, thing_id: Str) -> Bool {
  @purchase(child_id, thing_id) is not none
}

// The wishes of this child that are left for the next box.
pub fn OpenBox.unmet(self, child_id: Str, wishes: [Wish]) -> List<Wish> {
  // No wish is lost, unless that very thing was bought for that very child.
  claim every wish in wishes { result.has(wish) != @meets(child_id, wish) }

  // The rest keep their order, and none is added or repeated.
  claim result == wishes.filter(wish => not @meets(child_id, wish))
  claim if has_no_repeats(wishes) { has_no_repeats(result) }

  wishes.filter(wish => not @has_bought(child_id, wish.thing_id))
}

spec fn OpenBox.meets(self, child_id: Str, wish: Wish) -> Bool {
  any gift in @gifts {
    gift.is_bought and gift.child_id == child_id and gift.thing_id == wish.thing_id
  }
}

pub data SentBox { closed_at: Moment, settings: BoxSettings, gifts: List<Gift> }

pub data Surprise { key id: Text, name: Name, size: Liters, note: Note, is_bought: Bool = false }

// The surprises of one box.
pub data Surprises { planned: List<Surprise> }
