// The pickup points on the map.
import icons { Icon }
import ../rules/point { Point }
import ../rules/promises { Standing }
import ../rules/ranking { shortlist_size }
import ../state/planner
import ../state/spotlight
import ../town/points { points }
import ./labels { pin_label }
import ./words

pub fn icon_for(point: Point) -> icons.Drawing {
  if point.kind == :shop { icons.store } else { icons.layout_grid }
}

pub view Pins() {
  for point in points { <Pin point={point}/> }
}

view Pin(point: Point) {
  live standing = planner.standing(point)
  live is_shortlisted = @standing is :listed(place, _) and place <= shortlist_size
  live is_chosen = spotlight.point == point

  <g
    class="pin"
    class.listed={@standing is :listed(_, _)}
    class.shortlisted={@is_shortlisted}
    transform="translate({point.corner.x} {point.corner.y})"
    role="button"
    tabindex="0"
    aria-label="{point.name} on the map"
    aria-pressed={@is_chosen}
    data-tip="{point.name}: {verdict(@standing)}"
    on.click={spotlight.choose_point(point)}
    on.keydown.enter={spotlight.choose_point(point)}
    on.keydown.space.prevent={spotlight.choose_point(point)}
  >
    <circle class="reach" cy="-30" r="55"/>
    <g class="drop">
      <path d="M0 0L-25-31A36 36 0 1 1 25-31Z"/>
      if @is_shortlisted and @standing is :listed(place, _) {
        <text class="number" y="-56">{place}</text>
      } else {
        <Icon name={icon_for(point)} x="-19" y="-76" width="38" height="38"/>
      }
    </g>
    label = pin_label(point, planner.plan.home)
    <text class="label" x={label.x - point.corner.x} y={label.y - point.corner.y}>
      {point.name}
    </text>
  </g>
}

fn verdict(standing: Standing) -> Text {
  match standing {
    :listed(_, offer) => words.detour(offer.detour)
    :ruled_out(reason) => words.obstacle(reason, planner.plan.parcel)
  }
}
