// All about the point that's in the spotlight.
import icons { Icon }
import ../rules/point { Point }
import ../rules/visit { visits_to }
import ../state/planner
import ../state/spotlight
import ../town/streets { address }
import ./deliveries { Deliveries }
import ./locker_fit { LockerFit }
import ./pins { icon_for }
import ./week_chart { WeekChart }
import ./words

pub view Details(point: Point) {
  live visits = visits_to(point.corner, planner.journeys)
  live usual_visits = visits_to(point.corner, planner.usual_journeys)

  <section id="details" class="panel details" aria-label="About {point.name}">
    <header>
      <span class="kind"><Icon name={icon_for(point)}/></span>
      <hgroup>
        <h2>{point.name}</h2>
        <p class="terms">
          "{address(point.corner)}. Parcels are ready from {words.time(point.ready_from)}, and held "
          "for {point.hold_days.with_noun("more day", "more days")}."
        </p>
      </hgroup>
      if spotlight.standing is some(:ruled_out(reason)) {
        <strong class="verdict ruled-out">{words.obstacle(reason, planner.plan.parcel)}</strong>
      } else {
        <strong class="verdict works">
          <Icon name={icons.check}/>"Works whichever day it comes"
        </strong>
      }
    </header>
    <div class="parts">
      <div class="part">
        if spotlight.standing is not some(:ruled_out(:no_trips | :no_delivery_day | :too_big)) {
          <Deliveries point={point} visits={@visits}/>
        }
        if point.kind is :locker(compartments) {
          <LockerFit compartments={compartments} size={planner.plan.parcel.size}/>
        }
      </div>
      <WeekChart point={point} visits={@usual_visits}/>
    </div>
  </section>
}
