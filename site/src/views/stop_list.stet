// The open trip's stops, to add to, remove from and put in order.
import icons { Icon }
import text_search
import extra/sortable { Sortable }
import widgets/combobox { Combobox }
import ../rules/trip { Stop }
import ../state/editor
import ../state/planner
import ../town/corners { Corner }
import ../town/streets { address }

// A trip can call at one place twice, so a row is known by its stop and by how many times that has
// come before. Unlike its index, that stays the same when it's moved past other rows.
data Row { index: Size, stop: Stop, repeat: Int }

fn rows_for(stops: [Stop]) -> List<Row> {
  List.filled_by(stops.size, index => {
    Row { index, stop: stops[index], repeat: stops[..index].count(other => other == stops[index]) }
  })
}

fn name_of(stop: Stop) -> Text {
  match stop {
    :home => "Home"
    :at(corner) => address(corner)
  }
}

pub view StopList(stops: List<Stop>) {
  <div class="stops">
    <Sortable
      items={rows_for(stops)}
      id={row => (row.stop, row.repeat)}
      name={row => name_of(row.stop)}
      label="Stops"
      on.move={editor.move_stop(value.from.index, value.to.index)}
    >
      view row(row) {
        <span class="stop-name">{name_of(row.stop)}</span>
        <button
          class="ghost icon small"
          aria-label="Remove stop {row.index + 1}"
          on.click={editor.remove_stop(row.index)}
        >
          <Icon name={icons.x}/>
        </button>
      }
    </Sortable>
    <StopFinder/>
  </div>
}

view StopFinder() {
  var typed = ""

  fn label(corner: Corner) -> Text {
    if corner == planner.plan.home { "Home, {address(corner)}" } else { address(corner) }
  }

  live matches = Corner.all.filter(corner => text_search.contains(label(corner), @typed.trim()))

  <Combobox
    aria-label="Add a stop"
    placeholder="Click the map, or type a street"
    text={@typed}
    options={@matches}
    mode={:auto_highlight}
    no_options="No street has that name."
    on.input={@typed = value}
    on.pick={
      editor.add_stop(value)
      @typed = ""
    }
  >
    view row(corner) { {label(corner)} }
  </Combobox>
}
