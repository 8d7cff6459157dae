// The map: the street plan, with her trips and the pickup points on top.
import extra/zoomable { Zoomable }
import ../rules/ranking { Pickup }
import ../rules/week { weekday_of }
import ../state/editor
import ../state/planner
import ../state/spotlight
import ../town/corners { plan_height, plan_width }
import ./ground { Ground }
import ./lines { PickupLines, TripLines }
import ./markers { CornerTargets, Markers }
import ./pins { Pins }
import ./words

pub view TownMap() {
  <section class="map" class.drawing={editor.trip is not none} aria-label="Map">
    <Zoomable label="Street plan of Otterwick" most={4.0}>
      <svg id="plan" viewBox="0 0 {plan_width} {plan_height}">
        <Ground/>
        <TripLines/>
        if editor.trip is none and spotlight.pickup is some(pickup) {
          <PickupLines visit={pickup.chance.visit}/>
        }
        <Pins/>
        if editor.trip is some(trip) { <CornerTargets trip={trip}/> }
        <Markers/>
      </svg>
    </Zoomable>
    <div class="caption">
      if editor.trip is some(trip) {
        <p>
          "Click the street corners that "
          <strong>{words.trip_name(trip)}</strong>
          " takes you to, in order."
        </p>
        <button class="small" on.click={editor.close()}>"Finish drawing"</button>
      } else if spotlight.pickup is some(pickup) {
        <RouteCaption pickup={pickup}/>
      } else if spotlight.point is some(point) and spotlight.standing is some(:ruled_out(reason)) {
        <p>
          "{point.name}: "
          <strong class="ruled-out">{words.obstacle(reason, planner.plan.parcel)}</strong>
        </p>
      } else {
        <p>"Drag Home to where you live, and choose any pin to see its hours."</p>
      }
    </div>
  </section>
}

view RouteCaption(pickup: Pickup) {
  chance = pickup.chance
  journey = words.journey(chance.visit.journey, planner.plan.trips)
  parcel = planner.plan.parcel
  comes = if parcel.earliest is none {
    Text(weekday_of(pickup.delivery).label)
  } else {
    words.delivery_day(pickup.delivery, parcel)
  }

  <p>
    "If it comes on {comes}, collect it "
    <strong>{words.day_and_time(chance.moment(), pickup.delivery, parcel)}</strong>
    ", {journey[..1].lower_ascii()}{journey[1..]}."
  </p>
  <p class="key">
    <span class="approach">"Getting there"</span>
    <span class="carried">"With the box, {words.meters(chance.visit.carry)}"</span>
  </p>
}
