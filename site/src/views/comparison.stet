// Every point in town, listed or not, in a table.
import fields
import extra/data_table { column }
import ../rules/point { Point }
import ../state/planner
import ../state/spotlight
import ../town/points { points }
import ../town/routes { distance }
import ./words

data Row {
  name: Text,
  place: Int?,
  obstacle: Text?,
  detour: Int?,
  carry: Int?,
  from_home: Int,
  hold_days: Int,
}

Row is fields.Fields

fn row_for(point: Point) -> Row {
  index = planner.offers.find_where(offer => offer.point == point)
  obstacle = planner.obstacle(point)
  Row {
    name: point.name,
    place: index.map(at => at + 1),
    obstacle: obstacle.map(reason => words.obstacle(reason, planner.plan.parcel)),
    detour: index.map(at => planner.offers[at].detour),
    carry: index.map(at => planner.offers[at].carry),
    from_home: distance(planner.plan.home, point.corner),
    hold_days: point.hold_days,
  }
}

fn show_details(name: Str) {
  spotlight.choose_point(points.first_where(point => point.name == name) else never)
  Window.scroll_into_view("details")
}

pub view Comparison() {
  live columns = [
    column("name", "Point"),
    column("place", "Rank", width: 80, numeric: true),
    column("detour", "Detour, at most", width: 135, numeric: true),
    column("carry", "Carry, at most", width: 130, numeric: true),
    column("from_home", "From home", width: 110, numeric: true),
    column("hold_days", "Held for", width: 95, numeric: true),
  ]
  live table = data_table.table(
    points.map(point => row_for(point)),
    row => row.name,
    @columns,
    default_sort: "place",
    is_paged: false,
  )

  <section class="panel comparison" aria-label="Every point in town">
    <h2>"Every point in town"</h2>
    <data_table.Table table={@table} label="Points" class="in-pane">
      view cell(row, field) { <Cell row={row} field={field}/> }
    </data_table.Table>
  </section>
}

view Cell(row: Row, field: Str) {
  if field == "name" {
    <button class="link" on.click={show_details(row.name)}>{row.name}</button>
    if row.obstacle is some(reason) { <small class="ruled-out">{reason}</small> }
  } else {
    "{figure(row, field) else "–"}"
  }
}

fn figure(row: Row, field: Str) -> Text? {
  match field {
    "place" => "{try row.place}"
    "detour" => words.detour(try row.detour)
    "carry" => words.meters(try row.carry)
    "from_home" => words.meters(row.from_home)
    "hold_days" => row.hold_days.with_noun("day", "days")
    else => panic("the table has no such column")
  }
}
