// The map: the street plan, with her trips and the pickup points on top.
import extra/zoomable { Zoomable }
import ../town/corners { plan_height, plan_width }
import ./ground { Ground }

pub view TownMap() {
  <section class="map" aria-label="Map">
    <Zoomable label="Street plan of Otterwick" most={4.0}>
      <svg id="plan" viewBox="0 0 {plan_width} {plan_height}">
        <Ground/>
      </svg>
    </Zoomable>
  </section>
}
