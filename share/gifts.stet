// What goes in a box, and how much space it takes.
import json { Json }
import ./words { Name, Note }

pub type Liters = Int where 1 <= it <= 500, "Enter a whole number of liters, from 1 to 500."

pub table Kind | label: Str {
  sweets       | "Sweets"
  pantry       | "Pantry"
  clothes      | "Clothes"
  shoes        | "Shoes and bags"
  care         | "Bath and beauty"
  school       | "School"
  toys         | "Toys and sports"
  gadgets      | "Gadgets"
  home         | "Home"
  other        | "Other"
}

// Something that Mama can buy. While it isn't available, wishes for it are kept but passed over.
pub data Thing {
  name: Name,
  kind: Kind = :other,
  size: Liters,
  note: Note = "",
  is_available: Bool = true,
}

// Mama sets all of a thing, and her children see all of it, so the saved row is sent as it is.
pub Thing is Json

// One thing for one child. It has its own copy of the names and the size, so that once it's bought
// it stays as it was, whatever happens to the lists.
pub data Gift {
  child_id: Text,
  child_name: Text,
  thing_id: Text,
  name: Text,
  kind: Kind,
  size: Liters,
  note: Text = "",
  is_bought: Bool = false,
}

pub fn total_size(gifts: [Gift]) -> Int { gifts.sum(gift => gift.size) }

// The space that one child has used.
pub fn share_of(gifts: [Gift], child_id: Str) -> Int {
  gifts.sum(gift => if gift.child_id == child_id { gift.size } else { 0 })
}
