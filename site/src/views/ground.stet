// The street plan itself, which never changes.
import ../town/corners { Corner, plan_height, plan_width }
import ../town/scenery { houses, parks, pond, river, spot_of, trees }
import ../town/streets { Street, streets }

// The `points` of an SVG line through some corners.
pub fn line_through(corners: [Corner]) -> Text {
  corners.map(corner => "{corner.x},{corner.y}").join(" ")
}

pub view Ground() {
  <g aria-hidden="true">
    <rect class="land" width={plan_width} height={plan_height}/>
    for i, park in parks key i { <polygon class="park" points={line_through(park)}/> }
    <polyline class="river" points={river.map(spot => spot.text()).join(" ")}/>
    <ellipse class="pond" cx={pond.x} cy={pond.y} rx="82" ry="52"/>
    <path class="houses" d={houses}/>
    <path class="trees" d={trees}/>
    for street in streets key street.name {
      <polyline class="curb" data-kind={street.kind} points={line_through(street.corners)}/>
    }
    // Main roads are painted last, so that they run unbroken through their crossings.
    for street in streets.sorted_by(street => -Int(street.kind)) key street.name {
      <polyline class="street" data-kind={street.kind} points={line_through(street.corners)}/>
    }
    for street in streets key street.name { <StreetName street={street}/> }
    <text class="river-name" transform="translate(1022 250) rotate(90)">"River Otter"</text>
    <path class="scale" d="M40 1498v16h500v-16"/>
    <text class="scale-name" x="590" y="1508">"500 m"</text>
  </g>
}

// A name runs along its street's first stretch, and always reads from left to right.
view StreetName(street: Street) {
  (from, to) = (spot_of(street.corners[0]), spot_of(street.corners[1]))
  middle = from.toward(to, from.gap(to) / 2.0)
  degrees = ((to.y - from.y) / (to.x - from.x)).atan().to_degrees()

  <text transform="translate({middle.text()}) rotate({degrees.to_fixed(1)})">{street.name}</text>
}
