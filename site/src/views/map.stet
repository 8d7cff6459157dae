// The map: the street plan, with her trips and the pickup points on top.
import extra/zoomable { Zoomable }
import ../rules/ranking { Pickup }
import ../state/planner
import ../state/spotlight
import ../town/corners { plan_height, plan_width }
import ./ground { Ground }
import ./lines { PickupLines, TripLines }
import ./markers { Markers }
import ./pins { Pins }
import ./words

pub view TownMap() {
  <section class="map" aria-label="Map">
    <Zoomable label="Street plan of Otterwick" most={4.0}>
      <svg id="plan" viewBox="0 0 {plan_width} {plan_height}">
        <Ground/>
        <TripLines/>
        if spotlight.pickup is some(pickup) { <PickupLines visit={pickup.chance.visit}/> }
        <Markers/>
        <Pins/>
      </svg>
    </Zoomable>
    <div class="caption">
      if spotlight.pickup is some(pickup) {
        <RouteCaption pickup={pickup}/>
      } else {
        <p>"Choose a green pin to see the way there."</p>
      }
    </div>
  </section>
}

view RouteCaption(pickup: Pickup) {
  chance = pickup.chance

  <p>
    "If it comes on {pickup.delivery.label}, collect it "
    <strong>{words.day_and_time(chance.moment(), pickup.delivery)}</strong>
    ". {words.journey(chance.visit.journey, planner.plan.trips)}."
  </p>
  <p class="legend">
    <span class="approach">"Getting there"</span>
    <span class="carried">"With the box, {words.meters(chance.visit.carry)}"</span>
  </p>
}
