// A drawing of the box with one side cut away. Each child has a layer with their name beside it,
// and each gift's area is in proportion to its size.
import icons { Icon }
import ../../share/gifts { BoxSettings, Gift, share_of, total_size }
import ./gift_parts { icon_for }

// A child's place in `child_ids` chooses their color.
pub view Carton(settings: BoxSettings, gifts: [Gift], child_ids: [Text], caption: Str) {
  live filled = total_size(gifts) + settings.surprise_room

  <div
    class="carton"
    role="img"
    aria-label="A box with {@filled} of its {settings.space} liters taken"
  >
    <LayerNames gifts={gifts} child_ids={child_ids} space={settings.space}/>
    <div class="inside">
      for color, child_id in child_ids key child_id {
        theirs = gifts.filter(gift => gift.child_id == child_id)
        if theirs.is_empty() { continue }
        <div
          class="layer kin kin-{color}"
          style.height="{percent(total_size(theirs), settings.space)}%"
        >
          for gift in theirs key gift.thing_id {
            <Parcel gift={gift} width={percent(gift.size, total_size(theirs))}/>
          }
        </div>
      }
      if settings.surprise_room > 0 {
        <div class="layer" style.height="{percent(settings.surprise_room, settings.space)}%">
          <div class="parcel wrapped" data-tip="Kept for surprises, {settings.surprise_room} L">
            <div><Icon name={icons.gift}/><span>"Mama's surprises"</span></div>
          </div>
        </div>
      }
    </div>
    <p class="stamp"><b>"Balikbayan"</b> <span>{caption}</span></p>
  </div>
}

// These are on the carton's wall, since a layer may be too thin to hold a name.
view LayerNames(gifts: [Gift], child_ids: [Text], space: Int) {
  if gifts.is_empty() { return }
  <div class="wall">
    <div class="names" style.flex-basis="{percent(total_size(gifts), space)}%">
      for color, child_id in child_ids key child_id {
        name = gifts.first_where(gift => gift.child_id == child_id)?.child_name else continue
        <div class="kin kin-{color}" style.flex-grow="{share_of(gifts, child_id)}">
          <span>{name}</span>
        </div>
      }
    </div>
  </div>
}

view Parcel(gift: Gift, width: F64) {
  <div
    class="parcel"
    class.bought={gift.is_bought}
    style.width="{width}%"
    data-tip="{gift.title()}, {gift.size} L"
  >
    <div>
      <Icon name={if gift.is_bought { icons.check } else { icon_for(gift.kind) }}/>
      <span>{gift.name}</span>
    </div>
  </div>
}

fn percent(part: Int, whole: Int) -> F64 { (F64(part) * 10_000.0 / F64(whole)).floor() / 100.0 }
