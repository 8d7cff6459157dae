// The pickup points on the map.
import icons { Icon }
import ../rules/point { Point }
import ../rules/ranking { shortlist_size }
import ../state/planner
import ../state/spotlight
import ../town/points { points }
import ./labels { pin_label }
import ./words

pub fn icon_for(point: Point) -> icons.Drawing {
  if point.kind == :shop { icons.store } else { icons.layout_grid }
}

pub view Pins() {
  for point in points { <Pin point={point}/> }
}

view Pin(point: Point) {
  live index = planner.offers.find_where(offer => offer.point == point)
  live is_shortlisted = @index is some(at) and at < shortlist_size
  live is_chosen = spotlight.point == point

  <g
    class="pin"
    class.listed={@index is not none}
    class.shortlisted={@is_shortlisted}
    transform="translate({point.corner.x} {point.corner.y})"
    role="button"
    tabindex="0"
    aria-label="{point.name} on the map"
    aria-pressed={@is_chosen}
    data-tip="{point.name}: {verdict(point)}"
    on.click={spotlight.choose_point(point)}
    on.keydown.enter={spotlight.choose_point(point)}
    on.keydown.space.prevent={spotlight.choose_point(point)}
  >
    <circle class="reach" cy="-30" r="55"/>
    <g class="drop">
      <path d="M0 0L-25-31A36 36 0 1 1 25-31Z"/>
      if @is_shortlisted and @index is some(at) {
        <text class="number" y="-56">{at + 1}</text>
      } else {
        <Icon name={icon_for(point)} x="-19" y="-76" width="38" height="38"/>
      }
    </g>
    label = pin_label(point, planner.plan.home)
    <text class="label" x={label.x - point.corner.x} y={label.y - point.corner.y}>
      {point.name}
    </text>
  </g>
}

fn verdict(point: Point) -> Text {
  if planner.offers.first_where(offer => offer.point == point) is some(offer) {
    return words.detour(offer.detour)
  }

  reason = planner.obstacle(point) else never
  words.obstacle(reason, planner.plan.parcel)
}
