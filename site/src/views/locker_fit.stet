// A locker's compartments, with the parcel drawn in those that it fits.
import ../rules/point { Compartment }
import ../rules/size { Cuboid }
import ./words

pub view LockerFit(compartments: List<Compartment>, size: Cuboid) {
  // They're all drawn to one scale, so each picture is as tall as the tallest needs.
  live tallest = compartments.map(each => each.space.height + each.space.depth / 3).max() else 0

  <div>
    <h3>"Your {words.size(size)} parcel in its compartments"</h3>
    <ul>
      for compartment in compartments key compartment.name {
        <Fit
          compartment={compartment}
          turned={size.turned_to_fit(compartment.space)}
          tallest={@tallest}
        />
      }
    </ul>
  </div>
}

view Fit(compartment: Compartment, turned: Cuboid?, tallest: Int) {
  space = compartment.space

  <li class="compartment" class.fits={turned is not none}>
    <svg viewBox="-10 {-tallest - 10} 720 {tallest + 20}" aria-hidden="true">
      <g class="space"><Faces box={space}/></g>
      if turned is some(box) { <g class="box"><Faces box={box}/></g> }
      <polygon class="door" points={front(space)}/>
    </svg>
    <strong class.ruled-out={turned is none}>
      if turned is none { "Won't fit {compartment.name}" } else { "Fits {compartment.name}" }
    </strong>
    <small>{words.size(space)}</small>
  </li>
}

// Seen from the front, with its bottom left corner at the origin. Depth runs up and to the right.
view Faces(box: Cuboid) {
  (width, height, across, up) = (box.width, box.height, box.depth / 2, box.depth / 3)

  <path class="top" d="M0 {-height}l{across} {-up}h{width}l{-across} {up}z"/>
  <path class="side" d="M{width} 0l{across} {-up}v{-height}l{-across} {up}z"/>
  <polygon class="front" points={front(box)}/>
}

fn front(box: Cuboid) -> Text {
  "0,0 {box.width},0 {box.width},{-box.height} 0,{-box.height}"
}
