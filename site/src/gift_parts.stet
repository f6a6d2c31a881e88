// The pieces that show a thing, wherever it's listed.
import icons { Icon }
import ../../share/gifts { Kind }

pub table icon_for(kind: Kind) -> icons.Drawing {
  :sweets  => icons.candy
  :pantry  => icons.ham
  :clothes => icons.shirt
  :shoes   => icons.backpack
  :care    => icons.sparkles
  :school  => icons.pencil_ruler
  :toys    => icons.toy_brick
  :gadgets => icons.headphones
  :home    => icons.bed_double
  :other   => icons.tag
}

// A thing's picture and name, with a line of small print under the name.
pub view ThingLabel(name: Str, kind: Kind, detail: Str = "") {
  <div class="thing">
    <span class="picture"><Icon name={icon_for(kind)}/></span>
    <span class="words">
      <b>{name}</b>
      if not detail.is_empty() { <small>{detail}</small> }
    </span>
  </div>
}
