// The pieces that show a thing, wherever it's listed.
import icons { Icon }
import ../../share/gifts { Gift, Kind }
import ../../src/wishes { Status }

pub table icon_for(kind: Kind) -> icons.Drawing {
  :sweets  => icons.candy
  :pantry  => icons.ham
  :clothes => icons.shirt
  :shoes   => icons.footprints
  :bags    => icons.backpack
  :care    => icons.sparkles
  :school  => icons.pencil_ruler
  :toys    => icons.toy_brick
  :sports  => icons.volleyball
  :gadgets => icons.headphones
  :home    => icons.bed_double
  :other   => icons.gift
}

pub table status_label(status: Status) -> Str {
  :bought        => "Bought"
  :in_box        => "Fits"
  :no_room       => "No room"
  :not_in_budget => "Not in the budget"
  :unavailable   => "Can't get it"
}

// A thing's picture and name, with a line of small print under the name.
pub view ThingLabel(name: Str, kind: Kind, detail: Str = "") {
  <div class="thing">
    <span class="picture"><Icon name={icon_for(kind)}/></span>
    <span class="words">
      <b>{name}</b>
      if not detail.is_empty() { <small>{detail}</small> }
    </span>
  </div>
}

// What Mama needs to know of a gift in the shop.
pub view GiftToBuy(gift: Gift) {
  <ThingLabel
    name={gift.name}
    kind={gift.kind}
    detail={
      if gift.note.is_blank() {
        "For {gift.child_name}"
      } else {
        "For {gift.child_name} · {gift.note}"
      }
    }
  />
  <span class="figures">
    <span class="price" class.muted={gift.price is none}>{gift.price?.text() else "No price"}</span>
    <span class="muted liters">"{gift.size} L"</span>
  </span>
}

// Things that are sold together are listed together, and a row stays put when it's ticked.
pub fn shopping_order(gift: Gift) -> (Int, Text, Text) {
  (Int(gift.kind), gift.name, gift.child_name)
}

pub view GiftChips(gifts: [Gift]) {
  if gifts.is_empty() { return }
  <ul class="gifts">
    for gift in gifts key gift.thing_id {
      <li class.bought={gift.is_bought}>
        <Icon name={if gift.is_bought { icons.check } else { icon_for(gift.kind) }}/>
        "{gift.name} · {gift.size} L"
        if gift.is_bought { <span class="sr-only">"(bought)"</span> }
      </li>
    }
  </ul>
}
