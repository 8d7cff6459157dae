// A marker on the map that hops from corner to corner as it's dragged.
import page
import ../rules/plan { Marker }
import ../state/editor
import ../state/planner
import ../town/corners { Corner, nearest_corner, plan_width }

// The pointer that holds a marker, and whether it has taken it to another corner.
data Grip { pointer: Int, has_moved: Bool = false }

// The plan's box is measured each time, since it may have been zoomed or scrolled.
fn corner_under(event: PointerEvent) -> Corner? {
  box = try page.rect("#plan")
  scale = F64(plan_width) / box.width
  nearest_corner((event.client_x - box.x) * scale, (event.client_y - box.y) * scale)
}

pub view Draggable(marker: Marker, corner: Corner, children: view()) {
  var grip: Grip? = none

  fn pick_up(event: PointerEvent) {
    // Otherwise the map would be panned too.
    event.stop_propagation()
    if event.button == 0 and @grip is none { @grip = Grip { pointer: event.id } }
  }

  // A change to the plan, or the drag of another marker, ends this drag for good.
  fn was_interrupted() -> Bool { @grip?.has_moved == true and not planner.is_moving(marker) }

  fn drag(event: PointerEvent) {
    if @grip?.pointer != event.id or was_interrupted() { return }
    target = corner_under(event) else return
    if target == corner { return }
    @grip = Grip { pointer: event.id, has_moved: true }
    planner.try_move(marker, target)
  }

  // A marker covers its corner, so a click on it has to do what a click on the corner would.
  fn drop(event: PointerEvent) {
    if @grip?.pointer != event.id { return }
    if @grip?.has_moved == false {
      editor.add_stop(corner)
    } else if not was_interrupted() {
      planner.keep_move()
    }

    @grip = none
  }

  fn let_go() {
    @grip = none
    planner.cancel_move()
  }

  task cancel_on_escape {
    run while @grip is not none

    await Window.wait_for_key("Escape")
    let_go()
  }

  <g
    class="marker"
    class.held={@grip is not none}
    transform="translate({corner.x} {corner.y})"
    on.pointerdown={pick_up(event)}
    on.pointermove={drag(event)}
    on.pointerup={drop(event)}
    on.pointercancel={let_go()}
    on.touchmove={if @grip is not none { event.prevent_default() }}
  >
    children()
  </g>
}
