// The best few points, and how the nearest one compares.
import icons { Icon }
import ../rules/plan { Plan }
import ../rules/ranking { Offer, shortlist_size }
import ../state/planner
import ../state/spotlight
import ../town/points { nearest_point, points }
import ../town/routes { distance }
import ./words

pub view Shortlist() {
  live best = planner.offers[..min(shortlist_size, planner.offers.size)]

  <section class="shortlist" aria-label="Shortlist">
    <hgroup>
      <h2>"On your way"</h2>
      <p class="summary" role="status">{summary()}</p>
    </hgroup>
    if not_counted(planner.plan) is some(note) {
      <p class="alert warning uncounted" role="status">{note}</p>
    }
    if not @best.is_empty() {
      <ol>
        for i, offer in @best key offer.point.name { <li><Card place={i + 1} offer={offer}/></li> }
      </ol>
      <p class="hint">
        "Each detour is the most that a trip would grow, on the worst delivery day."
      </p>
    }
    if not planner.usual_journeys.is_empty() and not planner.plan.parcel.delivery_days.is_empty() {
      <Nearest/>
    }
  </section>
}

fn summary() -> Text {
  if planner.usual_journeys.is_empty() { return "Mark a weekly trip to see what's on your way." }
  if planner.plan.parcel.delivery_days.is_empty() {
    return "Choose the days that the parcel might come."
  }

  later = if planner.plan.parcel.last_useful_day() is none { "" } else { "a later “Need it by”, " }
  match planner.offers.size {
    0 => "No point is sure to work. Try {later}another trip, fewer delivery days, a longer carry or a smaller box."
    1 => "Only 1 of {points.size} points works whichever day it comes."
    count => "{count} of {points.size} points work whichever day it comes."
  }
}

fn not_counted(plan: Plan) -> Text? {
  if plan.parcel.earliest is not none { return none }
  what = match (plan.has_days_off(), plan.parcel.needed_by is not none) {
    (true, true) => "Your days off and “Need it by” aren't"
    (true, false) => "Your days off aren't"
    (false, true) => "“Need it by” isn't"
    (false, false) => return none
  }

  "{what} being counted, because the parcel has no earliest date."
}

view Card(place: Int, offer: Offer) {
  journeys =
    offer.pickups.map(pickup => words.journey(pickup.chance.visit.journey, planner.plan.trips))

  <button
    class="plain offer"
    aria-pressed={spotlight.point == offer.point}
    on.click={spotlight.choose_point(offer.point)}
  >
    <span class="place">{place}</span>
    <strong class="name">{offer.point.name}</strong>
    <strong class="detour">{words.detour(offer.detour)}</strong>
    for journey in Set.of(journeys) key journey { <span class="when">{journey}</span> }
    <span class="carry">
      <Icon name={icons.package}/>
      "Carry the box up to {words.meters(offer.carry)}"
    </span>
  </button>
}

view Nearest() {
  live point = nearest_point(planner.plan.home)

  <button
    class="plain nearest"
    aria-pressed={spotlight.point == @point}
    on.click={spotlight.choose_point(@point)}
  >
    <small>
      "Nearest to home, {words.meters(distance(planner.plan.home, @point.corner))} away"
    </small>
    <strong>{@point.name}</strong>
    match planner.standing(@point) {
      :listed(place, _) => <span>"It works too, and is number {place} by detour"</span>
      :ruled_out(reason) => <span class="ruled-out">
        {words.obstacle(reason, planner.plan.parcel)}
      </span>
    }
  </button>
}
