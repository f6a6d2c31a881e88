// What goes in a box, how much space it takes, and what it costs.
import json { Json }
import time
import ./money { Amount, Limits, Money }
import ./words { Name, Note }

pub type Liters = Int where 1 <= it <= 500, "Enter a whole number of liters, from 1 to 500."

pub type Room = Int where 0 <= it <= 500, "Enter a whole number of liters, from 0 to 500."

// A family's first box is the size that couriers call large.
pub data BoxSettings {
  space: Liters = 125,
  surprise_room: Room = 15,
  closes_on: time.Date? = none,
  limits: Limits = Limits {},
}

pub fn BoxSettings.room_for_wishes(self) -> Int { @space - @surprise_room }

pub table Kind | label: Str {
  sweets       | "Sweets"
  pantry       | "Pantry"
  clothes      | "Clothes"
  shoes        | "Shoes"
  bags         | "Bags"
  care         | "Bath and beauty"
  school       | "School"
  toys         | "Toys"
  sports       | "Sports"
  gadgets      | "Gadgets"
  home         | "Home"
  other        | "Other"
}

// Something that Mama can buy. While it isn't available, wishes for it are kept but passed over.
pub data Thing {
  name: Name,
  kind: Kind = :other,
  size: Liters,
  note: Note = "",
  is_available: Bool = true,
  price: Amount? = none,
}

// Mama sets and sees all of a thing, so she's sent the saved row. Her children get it `unpriced`.
pub Thing is Json

pub fn Thing.unpriced(self) -> Thing { Thing { ..self, price: none } }

// One thing for one child. It has its own copy of the names, the size and the price, so that once
// it's bought it stays as it was, whatever happens to the lists.
pub data Gift {
  child_id: Text,
  child_name: Text,
  thing_id: Text,
  name: Name,
  kind: Kind,
  size: Liters,
  note: Text = "",
  is_bought: Bool = false,
  price: Amount? = none,
}

// The gift that a child's wish for this thing becomes, with the child's `note` and not Mama's. The
// page and the server both have to use this, since buying anyway is refused if their gifts differ.
pub fn Thing.as_gift(self, thing_id: Str, child_id: Str, child_name: Str, note: Str) -> Gift {
  Gift {
    child_id,
    child_name,
    thing_id,
    name: @name,
    kind: @kind,
    size: @size,
    note,
    price: @price,
  }
}

// Whether this is what that child's wish for that thing became.
pub fn Gift.answers(self, child_id: Str, thing_id: Str) -> Bool {
  @child_id == child_id and @thing_id == thing_id
}

// Tells a gift from the others in its box. Its title doesn't, since two children may share a name.
pub fn Gift.id(self) -> Text { "{@child_id} {@thing_id}" }

pub fn Gift.title(self) -> Text { "{@name} for {@child_name}" }

pub fn Gift.unticked(self) -> Gift { Gift { ..self, is_bought: false } }

pub fn Gift.unpriced(self) -> Gift { Gift { ..self, price: none } }

pub fn Gift.cost(self) -> Money { @price else 0 }

// Whether these differ only in their order.
pub fn are_same_gifts(these: [Gift], those: [Gift]) -> Bool {
  claim result == is_permutation(these, those)

  these.all(gift => copies(these, gift) == copies(those, gift))
    and those.all(gift => these.has(gift))
}

pub fn copies(gifts: [Gift], gift: Gift) -> Int {
  claim result == gifts.count_of(gift)

  gifts.count(it => it == gift)
}

pub fn total_size(gifts: [Gift]) -> Int {
  // The claims about fair turns call this, as the code does, so they wouldn't notice a slip in it.
  claim result == gifts.map(gift => Int(gift.size)).sum()

  gifts.sum(gift => gift.size)
}

// The space that one child has used.
pub fn share_of(gifts: [Gift], child_id: Str) -> Int {
  claim result == gifts.filter(gift => gift.child_id == child_id).sum(gift => gift.size)

  gifts.sum(gift => if gift.child_id == child_id { gift.size } else { 0 })
}

pub fn total_cost(gifts: [Gift]) -> Money {
  claim result.units == cents_in(gifts)

  gifts.sum(gift => gift.cost())
}

// What one child's gifts cost.
pub fn cost_of(gifts: [Gift], child_id: Str) -> Money {
  claim result.units == cents_for(gifts, child_id)

  gifts.sum(gift => if gift.child_id == child_id { gift.cost() } else { 0 })
}

// ## For claims, which count money in cents

pub spec fn cents(price: Amount?) -> Int { price?.units else 0 }

pub spec fn cents_in(gifts: [Gift]) -> Int { gifts.sum(gift => cents(gift.price)) }

pub spec fn cents_for(gifts: [Gift], child_id: Str) -> Int {
  gifts.sum(gift => if gift.child_id == child_id { cents(gift.price) } else { 0 })
}
