// What to do for each day that the parcel might come.
import ../rules/chance { Advice, Chance, advice_for, chances }
import ../rules/days_off { skips_a_trip }
import ../rules/parcel { Parcel }
import ../rules/point { Point }
import ../rules/visit { Visit }
import ../rules/week { Weekday, day_of, weekday_of }
import ../state/planner
import ../state/spotlight
import ../town/streets { address }
import ./words

pub view Deliveries(point: Point, visits: List<Visit>) {
  live parcel = planner.plan.parcel

  <div>
    <h3>"When to collect"</h3>
    <ul>
      for delivery in @parcel.deliveries() key row_key(delivery, @parcel) {
        <li><Delivery point={point} visits={visits} delivery={delivery}/></li>
      }
    </ul>
    <p class="key">
      <span class="best">"Best day"</span>
      <span class="possible">"Another chance"</span>
      <span>"Held, but no chance"</span>
      if planner.plan.counts_days_off() { <span class="skipped">"You skip a trip"</span> }
    </p>
  </div>
}

// It isn't the date, so that a row keeps the focus when Undo moves it to another week.
fn row_key(delivery: Int, parcel: Parcel) -> (Weekday, Int) {
  (weekday_of(delivery), (delivery - parcel.first_day()) / 7)
}

view Delivery(point: Point, visits: List<Visit>, delivery: Int) {
  live parcel = planner.plan.parcel
  live advice = advice_for(point, @parcel, delivery, visits)

  // The map shows no route to a point that isn't listed.
  <button
    class="plain delivery"
    aria-pressed={spotlight.pickup?.delivery == delivery}
    disabled={spotlight.standing is not some(:listed(_, _))}
    on.click={spotlight.choose_day(delivery)}
  >
    <span class="comes" class.dated={@parcel.earliest is not none}>
      "Comes " <strong>{words.delivery_day(delivery, @parcel)}</strong>
      if not @parcel.is_due_on(delivery) { " " <span class="late">"if it's late"</span> }
    </span>
    <span class="advice">
      arrival = point.arrival(delivery)
      if arrival != delivery {
        <span class="shut">
          "Shut that day, so it arrives on {words.day(arrival, delivery, @parcel)}"
        </span>
      }
      match @advice {
        :collect(chance) => <Collect chance={chance} delivery={delivery}/>
        :too_late => <strong class="ruled-out">"No chance to collect in time"</strong>
        :no_chance => <strong class="ruled-out">"No chance to collect"</strong>
      }
    </span>
    <HeldDays point={point} visits={visits} delivery={delivery} advice={@advice}/>
  </button>
}

view Collect(chance: Chance, delivery: Int) {
  <strong>"Collect {words.day_and_time(chance.moment(), delivery, planner.plan.parcel)}"</strong>
  <span>{words.journey(chance.visit.journey, planner.plan.trips)}</span>
  <span class="cost">{cost(chance.visit)}</span>
  if chance.visit.assumed_from is some(corner) {
    <span>"Assumes you go straight home from {address(corner)}"</span>
  }
}

fn cost(visit: Visit) -> Text {
  extra = if visit.detour == 0 { "" } else { " ({visit.extra_minutes()} min)" }
  "{words.detour(visit.detour)}{extra}, carry {words.meters(visit.carry)}"
}

// A square for each day that the parcel is held.
view HeldDays(point: Point, visits: List<Visit>, delivery: Int, advice: Advice) {
  live parcel = planner.plan.parcel
  live possible = chances(point, @parcel, delivery, visits).map(chance => day_of(chance.moment()))
  live held = point.held_days(delivery)
  live skipped = @held.filter(day => skips_a_trip(planner.plan, day))

  <span class="held">
    <span class="days" aria-hidden="true">
      for day in @held key day {
        <span
          class.possible={@possible.has(day)}
          class.skipped={@skipped.has(day)}
          class.best={advice is :collect(chance) and day_of(chance.moment()) == day}
        >
          {weekday_of(day).short.first_bytes(2)}
        </span>
      }
    </span>
    if not @skipped.is_empty() {
      <span class="sr-only">"You skip a trip on {@skipped.map(words.date).join(", ")}."</span>
    }
    <small>"Sent back after {words.day(point.last_day(delivery), delivery, @parcel)}"</small>
  </span>
}
