// Every point in town, listed or not, in a table.
import fields
import extra/data_table { column }
import ../rules/point { Point }
import ../state/planner
import ../state/spotlight
import ../town/points { points }
import ../town/routes { distance }
import ./words

data Row {
  name: Text,
  place: Int? = none,
  obstacle: Text? = none,
  detour: Int? = none,
  carry: Int? = none,
  from_home: Int,
  hold_days: Int,
}

Row is fields.Fields

fn row_for(point: Point) -> Row {
  row = Row {
    name: point.name,
    from_home: distance(planner.plan.home, point.corner),
    hold_days: point.hold_days,
  }

  match planner.standing(point) {
    :listed(place, offer) => Row { ..row, place, detour: offer.detour, carry: offer.carry }
    :ruled_out(reason) => Row { ..row, obstacle: words.obstacle(reason, planner.plan.parcel) }
  }
}

fn show_details(name: Str) {
  spotlight.choose_point(points.first_where(point => point.name == name) else never)
  Window.scroll_into_view("details")
}

pub view Comparison() {
  live columns = [
    column("name", "Point"),
    column("place", "Rank", width: 80, numeric: true),
    column("detour", "Detour, at most", width: 135, numeric: true),
    column("carry", "Carry, at most", width: 130, numeric: true),
    column("from_home", "From home", width: 110, numeric: true),
    column("hold_days", "Held for", width: 95, numeric: true),
  ]
  live table = data_table.table(
    points.map(point => row_for(point)),
    row => row.name,
    @columns,
    default_sort: "place",
    is_paged: false,
  )

  <section class="panel comparison" aria-label="Every point in town">
    <h2>"Every point in town"</h2>
    <data_table.Table table={@table} label="Points" class="in-pane">
      view cell(row, field) { <Cell row={row} field={field}/> }
    </data_table.Table>
  </section>
}

view Cell(row: Row, field: Str) {
  if field == "name" {
    <button class="link" on.click={show_details(row.name)}>{row.name}</button>
    if row.obstacle is some(reason) { <small class="ruled-out">{reason}</small> }
  } else {
    "{figure(row, field) else "–"}"
  }
}

fn figure(row: Row, field: Str) -> Text? {
  match field {
    "place" => "{try row.place}"
    "detour" => words.detour(try row.detour)
    "carry" => words.meters(try row.carry)
    "from_home" => words.meters(row.from_home)
    "hold_days" => row.hold_days.with_noun("day", "days")
    else => panic("the table has no such column")
  }
}
