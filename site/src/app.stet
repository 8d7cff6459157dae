import icons { Icon }
import widgets/shortcuts
import widgets/tooltips
import ./state/planner
import ./state/spotlight
import ./views/comparison { Comparison }
import ./views/days_off { DaysOffList }
import ./views/details { Details }
import ./views/map { TownMap }
import ./views/parcel_form { ParcelForm }
import ./views/shortlist { Shortlist }
import ./views/trip_list { TripList }

type Command = undo | redo

const commands: List<shortcuts.Command<Command>> = [
  shortcuts.Command { id: Command.undo, label: "Undo", keys: "mod+z" },
  shortcuts.Command { id: Command.redo, label: "Redo", keys: "mod+shift+z" },
]

fn run(command: Command) {
  match command {
    :undo => planner.undo_change()
    :redo => planner.redo_change()
  }
}

view Page() {
  var listener = shortcuts.Listener()

  <main on.keydown={if @listener.press(event, commands) is some(command) { run(command) }}>
    <header>
      <span class="logo"><Icon name={icons.package}/></span>
      <hgroup>
        <h1>"Pickup Point on My Way"</h1>
        <p>"The nearest parcel shop is no use if it's closed whenever you go past."</p>
      </hgroup>
      <button
        class="ghost icon"
        aria-label="Undo"
        data-tip="Undo"
        disabled={not planner.can_undo}
        on.click={run(:undo)}
      >
        <Icon name={icons.undo_2}/>
      </button>
      <button
        class="ghost icon"
        aria-label="Redo"
        data-tip="Redo"
        disabled={not planner.can_redo}
        on.click={run(:redo)}
      >
        <Icon name={icons.redo_2}/>
      </button>
    </header>
    <div class="inputs">
      <TripList/>
      <ParcelForm/>
      <DaysOffList/>
    </div>
    <div class="outputs">
      <TownMap/>
      <Shortlist/>
      if spotlight.point is some(point) { <Details point={point}/> }
    </div>
    <div class="all-points"><Comparison/></div>
    <tooltips.Tooltips/>
  </main>
}
