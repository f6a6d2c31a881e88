// A wish list that can be put in order.
import editing { Draft }
import icons { Icon }
import extra/sortable { Sortable }
import widgets/dialog
import widgets/menus
import ../../src/wishes { ShownWish, Status, WishList }
import ./gift_parts { ThingLabel, status_label }
import ./layout { Field }

pub view Ranking(list: WishList) {
  live ranked = with_moves(
    list.wishes,
    Server.wishes.move.pending
      .filter(call => call.args.child_id == list.child_id)
      .map(call => (call.args.thing_id, call.args.before)),
  )
  var noted_id: Text? = none

  <Sortable
    class="ranking"
    label="Wishes"
    items={@ranked}
    id={wish => wish.thing_id}
    name={wish => wish.thing.name}
    on.move={Server.wishes.move(list.child_id, value.id, value.before)}
  >
    view row(wish) {
      <ThingLabel name={wish.thing.name} kind={wish.thing.kind} detail={small_print(wish)}/>
      <StatusBadge status={wish.status}/>
      <WishMenu
        child_id={list.child_id}
        wish={wish}
        first_id={@ranked.first()?.thing_id}
        on.note={@noted_id = wish.thing_id}
      />
    }
  </Sortable>
  if list.wishes.first_where(wish => wish.thing_id == @noted_id) is some(wish) {
    <NoteDialog
      key={wish.thing_id}
      child_id={list.child_id}
      wish={wish}
      on.close={@noted_id = none}
    />
  }
}

// Makes the moves that are still being saved, so that a dropped wish doesn't jump back meanwhile.
fn with_moves(saved: [ShownWish], moves: [(Text, Text?)]) -> List<ShownWish> {
  var ranked: List<ShownWish> = saved
  for (thing_id, before) in moves {
    from = ranked.find_where(wish => wish.thing_id == thing_id) else continue
    moved = ranked.remove(from)
    ranked.insert(ranked.find_where(wish => wish.thing_id == before) else ranked.size, moved)
  }

  ranked
}

fn small_print(wish: ShownWish) -> Text {
  var line = "{wish.thing.size} L"
  if not wish.note.is_blank() { line += " · {wish.note}" }
  if wish.is_carried_over { line += " · Carried over" }
  line
}

view StatusBadge(status: Status) {
  label = status_label(status)

  match status {
    :bought => <span class="badge success"><Icon name={icons.check}/>{label}</span>
    :in_box => <span class="badge primary">{label}</span>
    :no_room => <span class="badge">{label}</span>
    :not_in_budget => <span class="badge long">{label}</span>
    :unavailable => <span class="badge warning">{label}</span>
  }
}

view WishMenu(child_id: Str, wish: ShownWish, first_id: Text?, on.note) {
  <menus.Menu
    class="ghost icon"
    aria-label="Change {wish.thing.name}"
    disabled={wish.status == :bought}
  >
    view label() { <Icon name={icons.ellipsis}/> }
    if first_id != wish.thing_id {
      <menus.MenuItem on.click={Server.wishes.move(child_id, wish.thing_id, first_id)}>
        "Put it first"
      </menus.MenuItem>
    }
    <menus.MenuItem on.click={on.note()}>"Say which size or color"</menus.MenuItem>
    <menus.MenuItem on.click={Server.wishes.remove(child_id, wish.thing_id)}>
      "Take it off the list"
    </menus.MenuItem>
  </menus.Menu>
}

view NoteDialog(child_id: Str, wish: ShownWish, on.close) {
  var draft = Draft.of(wish.note)

  <dialog.Dialog aria-label="Size or color" on.close={on.close()}>
    <form
      edits={edit @draft}
      key={wish.thing_id}
      on.submit={
        await Server.wishes.set_note(child_id, wish.thing_id, form)
        on.close()
      }
    >
      <h2>{wish.thing.name}</h2>
      if not wish.thing.note.is_blank() { <p class="muted">"Mama says: {wish.thing.note}"</p> }
      <Field label="Note for Mama" value={edit @draft} placeholder="Size 8, black po" autofocus/>
      <footer>
        <button type="button" on.click={on.close()}>"Cancel"</button>
        <button class="primary">"Save"</button>
      </footer>
    </form>
  </dialog.Dialog>
}
