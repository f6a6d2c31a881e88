// Where Mama lists the things that she can buy.
import fields
import icons { Icon }
import extra/data_table
import ../../share/gifts { Kind, Thing }
import ../../src/things { ListedThing }
import ./gift_parts { ThingLabel }
import ./layout { Shell }
import ./thing_forms { NewThingDialog, PriceForm, ThingEditor }

view ThingsScreen() at "/things" in Shell {
  live listed = await Server.things.list()
  var is_adding = false
  var edited_id: Text? = none

  <title>"Things you can buy"</title>
  <header>
    <hgroup>
      <h1>"Things you can buy"</h1>
      <p>"Your children choose their wishes from these. Only you see the prices."</p>
    </hgroup>
    <button class="primary" on.click={@is_adding = true}>
      <Icon name={icons.plus}/>"Add a thing"
    </button>
  </header>
  if @listed.is_empty() {
    <div class="empty">
      <Icon name={icons.store} class="emblem"/>
      <p>"You haven't listed anything yet. Chocolates, corned beef, rubber shoes?"</p>
      <button on.click={await Server.things.add_usual()}>"Start with the usual pasalubong"</button>
    </div>
  } else {
    <ThingTable listed={@listed} on.open={@edited_id = value}/>
  }
  if @is_adding { <NewThingDialog on.close={@is_adding = false}/> }
  if @listed.first_where(it => it.id == @edited_id) is some(edited) {
    <ThingEditor key={edited.id} listed={edited} on.close={@edited_id = none}/>
  }
}

data ThingRow {
  id: Text,
  name: Text,
  note: Text,
  kind: Kind,
  kind_label: Text,
  size: Int,
  is_available: Bool,
}

ThingRow is fields.Fields

fn ThingRow.new(listed: ListedThing) -> ThingRow {
  Thing { name, note, kind, size, is_available, .. } = listed.thing
  ThingRow { id: listed.id, name, note, kind, kind_label: kind.label, size, is_available }
}

view ThingTable(listed: [ListedThing], on.open: Text) {
  live columns = [
    data_table.column("name", "Thing", also_shows: ["note"]),
    data_table.column("kind_label", "Kind"),
    data_table.column("size", "Space", numeric: true),
    // This can't be sorted by, or the rows would move as she types down them.
    data_table.column("price", "Price", numeric: true, has_data: false),
    data_table.actions_column("Edit"),
  ]
  live table =
    data_table.table(listed.map(it => ThingRow(it)), row => row.id, @columns, is_paged: false)
  live things = Map.of(listed, it => (it.id, it.thing))
  live ids = @table.positions.filter_map(position => @table.id_at(position))

  <data_table.Search table={@table}/>
  <data_table.Table table={@table} label="Things" empty="Nothing matches that.">
    view cell(row, field) {
      match field {
        "name" => <ThingLabel name={row.name} kind={row.kind} detail={row.note}/>
        "kind_label" if row.is_available => "{row.kind_label}"
        "kind_label" => <span class="badge warning">"Can't get it now"</span>
        "size" => "{row.size} L"
        "price" => if @things.get(row.id) is some(thing) {
          <PriceForm id={row.id} thing={thing} next_id={id_after(@ids, row.id)}/>
        }
        else => <button class="ghost icon" aria-label="Edit {row.name}" on.click={on.open(row.id)}>
          <Icon name={icons.pencil}/>
        </button>
      }
    }
  </data_table.Table>
}

fn id_after(ids: [Text], id: Str) -> Text? {
  at = try ids.find(id)
  ids.get(at + 1)
}
