// The open box: how full it is, and what each child has in it.
import icons { Icon }
import locale
import time
import ../../src/boxes { CurrentBox }
import ./box_settings { BoxSettingsButton }
import ./carton { Carton }
import ./shares { BoughtShare, ChildShare, Turns, recipients }
import ./totals { Totals }

pub view BoxOverview(box: CurrentBox, is_mama: Bool) {
  live child_ids = recipients(box.lists, box.gifts)

  <title>"Box {box.number}"</title>
  <header>
    <hgroup>
      <h1>"The next box home"</h1>
      <p><ClosingDay day={box.settings.closes_on}/></p>
    </hgroup>
    if is_mama { <BoxSettingsButton settings={box.settings}/> }
  </header>
  <div class="pair">
    <div class="stack">
      <Carton
        settings={box.settings}
        gifts={box.gifts}
        child_ids={@child_ids}
        caption="Box {box.number} · {box.settings.space} L"
      />
      <Totals settings={box.settings} gifts={box.gifts} free_label="Still free"/>
    </div>
    <div class="stack">
      if box.lists.is_empty() { <FirstSteps/> }
      for color, child_id in @child_ids key child_id {
        if box.lists.first_where(it => it.child_id == child_id) is some(list) {
          <ChildShare list={list} box={box} color={color} is_mama={is_mama}/>
        } else {
          <BoughtShare
            child_id={child_id}
            gifts={box.gifts}
            color={color}
            is_mama={is_mama}
            limit={box.settings.limits.per_child}
          />
        }
      }
    </div>
  </div>
  if not box.gifts.is_empty() { <Turns gifts={box.gifts}/> }
}

view ClosingDay(day: time.Date?) {
  var today = locale.local_date(Clock.now())

  match day {
    none => "Shared evenly, with any unused room passed along."
    some(due)
      if @today is some(today)
        and due < today => "Mama planned to close it on {locale.date(due)}, but it's still open."
    some(due) => "Mama plans to close it on {locale.date(due)}."
  }
}

view FirstSteps() {
  <div class="card stack">
    <h2>"Let's fill it"</h2>
    <ol class="list">
      <li>
        <Icon name={icons.store}/>
        <div>
          <a href="/things">"List what you can buy"</a>
          <small>"Say roughly how much space each thing takes."</small>
        </div>
      </li>
      <li>
        <Icon name={icons.users}/>
        <div>
          <a href="/family">"Invite your children"</a>
          <small>"They rank their wishes, and the box fills itself."</small>
        </div>
      </li>
      <li>
        <Icon name={icons.shopping_basket}/>
        <div>
          "Go shopping"<small>"Tick things off, add your surprises, and close the box."</small>
        </div>
      </li>
    </ol>
  </div>
}
