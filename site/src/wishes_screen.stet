// Where a child ranks their wishes, or Mama does it for a little one.
import icons { Icon }
import text_search
import ../../share/gifts { share_of, total_size }
import ../../src/boxes
import ../../src/things { ListedThing }
import ../../src/wishes
import ./gift_parts { ThingLabel }
import ./layout { Shell }
import ./ranking { Ranking }

view WishesScreen(child_id: Text) at "/wishes/{child_id}" in Shell {
  live box = await Server.boxes.current()
  live choices = await Server.wishes.choices(child_id)
  live free = @box.settings.room_for_wishes() - total_size(@box.gifts)

  color = @box.lists.find_where(list => list.child_id == child_id) else return
  list = @box.lists[color]

  <title>"{list.name}'s wishes"</title>
  <header>
    <hgroup>
      <h1>"{list.name}'s wishes"</h1>
      <p>"They take {share_of(@box.gifts, child_id)} L of the box, which has {@free} L free."</p>
    </hgroup>
  </header>
  <div class="pair">
    <div class="part kin kin-{color}">
      <h2>"Most wanted first"</h2>
      if list.wishes.is_empty() {
        <p class="empty">"No wishes yet. Choose some from what Mama can buy."</p>
      } else {
        <Ranking list={list}/>
        <small class="muted">
          "Drag a wish to move it. Whatever doesn't fit waits for the next box."
        </small>
      }
    </div>
    <Choices child_id={child_id} choices={@choices}/>
  </div>
}

view Choices(child_id: Str, choices: [ListedThing]) {
  var search = ""
  live found =
    choices.filter(it => text_search.contains("{it.thing.name} {it.thing.kind.label}", @search))

  <div class="part">
    <h2>"What Mama can buy"</h2>
    if choices.is_empty() {
      <p class="empty">"There's nothing more to choose until Mama lists it."</p>
    } else {
      <input type="search" aria-label="Search" placeholder="Search" value={edit @search}/>
      if @found.is_empty() { <p class="empty">"Nothing matches that."</p> }
    }
    <ul class="list choices">
      for choice in @found {
        <li>
          <ThingLabel name={choice.thing.name} kind={choice.thing.kind} detail={choice.thing.note}/>
          <span class="muted liters">"{choice.thing.size} L"</span>
          <button
            class="small"
            aria-label="Wish for {choice.thing.name}"
            on.click={await Server.wishes.add(child_id, choice.id)}
          >
            <Icon name={icons.plus}/>"Wish"
          </button>
        </li>
      }
    </ul>
  </div>
}
