// The boxes that have been closed. Each is also a packing list, for whoever opens it at home.
import icons { Icon }
import locale
import widgets/tabs
import ../../src/boxes
import ../../src/family
import ../../src/sending { PastBox }
import ../../src/surprises
import ./carton { Carton }
import ./gift_parts { ThingLabel }
import ./layout { Shell }
import ./shares { BoughtShare, recipients }
import ./spending { Paid }
import ./totals { Totals }

view SentScreen(edit number: Int? = none) at "/sent" in Shell {
  live me = await Server.family.me()
  live past = await Server.sending.past_box(@number)
  live current = await Server.boxes.current()

  <title>"Sent home"</title>
  <header>
    <hgroup>
      <h1>"Sent home"</h1>
      <p>"What went in each box, and who it's for."</p>
    </hgroup>
  </header>
  if @past is some(box) {
    <tabs.Tabs
      id="boxes"
      aria-label="Boxes"
      items={List.filled_by(@current.number - 1, back => @current.number - 1 - back)}
      selected={box.number}
      on.select={@number = value}
    >
      view label(shown) { "Box {shown}" }
    </tabs.Tabs>
    <tabs.Panel id="boxes">
      <PackingList
        box={box}
        child_ids={recipients(@current.lists, box.gifts)}
        is_mama={@me.role == :mama}
      />
    </tabs.Panel>
  } else {
    <div class="empty">
      <Icon name={icons.ship} class="emblem"/>
      <p>"No box has been sent yet."</p>
    </div>
  }
}

view PackingList(box: PastBox, child_ids: [Text], is_mama: Bool) {
  <div class="pair">
    <div class="stack">
      <Carton
        settings={box.settings}
        gifts={box.gifts}
        child_ids={child_ids}
        caption="Closed {locale.moment_date(box.closed_at)}"
      />
      <Totals settings={box.settings} gifts={box.gifts} free_label="Unused"/>
    </div>
    <div class="stack">
      if is_mama { <Paid gifts={box.gifts}/> }
      for color, child_id in child_ids key child_id {
        <BoughtShare
          child_id={child_id}
          gifts={box.gifts}
          color={color}
          is_mama={is_mama}
          limit={box.settings.limits.per_child}
        />
      }
      if is_mama { <SentSurprises number={box.number}/> }
    </div>
  </div>
}

view SentSurprises(number: Int) {
  live sent = Server.surprises.in_box(number)

  if @sent is some(sent) and not sent.is_empty() {
    <article class="card share surprises">
      <header><h2>"Your surprises"</h2><small class="end">"Only you see these"</small></header>
      for surprise in sent {
        <ThingLabel name={surprise.name} kind={:other} detail={surprise.note}/>
      }
    </article>
  }
}
