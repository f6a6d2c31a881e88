// What each child has in a box, and how that came about.
import ../../share/gifts { Gift, share_of }
import ../../share/money { Amount }
import ../../src/boxes { CurrentBox }
import ../../src/wishes { WishList }
import ./gift_parts { GiftChips }
import ./spending { ShareCost }

// The ids of the family's children, and then of any who have left it but have one of these gifts.
// A child's place here chooses their color.
pub fn recipients(lists: [WishList], gifts: [Gift]) -> List<Text> {
  Set.of(lists.map(list => list.child_id) + gifts.map(gift => gift.child_id)).into_list()
}

pub view ChildShare(list: WishList, box: CurrentBox, color: Int, is_mama: Bool) {
  // Unlike "Left out" on the Shopping screen, this has the wishes that Mama can't get for now.
  live for_another_box =
    list.wishes.filter(wish => wish.status is :no_room | :not_in_budget | :unavailable)

  <article class="card share kin kin-{color}">
    <header>
      <h2>{list.name}</h2>
      if list.may_edit {
        <a href="/wishes/{list.child_id}" aria-label="Edit wishes for {list.name}">"Edit wishes"</a>
      }
      <b class="end liters">"{share_of(box.gifts, list.child_id)} L"</b>
    </header>
    if list.wishes.is_empty() {
      <p class="muted">"No wishes yet, so this room goes to the others."</p>
    }
    <GiftChips gifts={box.gifts.filter(gift => gift.child_id == list.child_id)}/>
    if is_mama {
      <ShareCost gifts={box.gifts} child_id={list.child_id} limit={box.settings.limits.per_child}/>
    }
    if not @for_another_box.is_empty() {
      <p class="muted">
        "For another box: {@for_another_box.map(wish => wish.thing.name).join(", ")}"
      </p>
    }
  </article>
}

// A share that has no list behind it, since the box is closed or the child has left.
pub view BoughtShare(child_id: Str, gifts: [Gift], color: Int, is_mama: Bool, limit: Amount?) {
  theirs = gifts.filter(gift => gift.child_id == child_id)
  name = theirs.first()?.child_name else return

  <article class="card share kin kin-{color}">
    <header><h2>{name}</h2><b class="end liters">"{share_of(gifts, child_id)} L"</b></header>
    <GiftChips gifts={theirs}/>
    if is_mama {
      <ShareCost gifts={gifts} child_id={child_id} limit={limit}/>
    }
  </article>
}

// Lets a child check for themselves that the sharing was fair.
pub view Turns(gifts: [Gift]) {
  <details>
    <summary>"How the room was shared"</summary>
    <p class="muted">
      "Whoever has used the least space gets their highest wish that fits, again and again, until nothing more does. A wish can also be passed over for money, if Mama has set a budget or a limit for each child. If the turns would leave out something that Mama has already bought, it goes in first, and they're taken again."
    </p>
    <ol class="turns">
      for turn, gift in gifts key turn {
        <li>
          <b>{gift.child_name}</b>
          " had {share_of(gifts[..turn], gift.child_id)} L, and got {gift.name} ({gift.size} L)."
          if gift.is_bought { <small class="success">" Bought"</small> }
        </li>
      }
    </ol>
  </details>
}
