// Reading a saved plan. Its text may have been edited by hand, so this mends what the page counts
// on.
import json
import ./parcel { Parcel }
import ./plan { Plan }
import ./trip { Trip }
import ./week { are_same_days, in_week_order, is_in_week_order }

pub fn read_plan(text: Str) -> Plan? {
  spec saved = json.try_decode<Plan>(text)
  claim (result is none) == (saved is none)
  claim if result is some(plan) { is_tidy(plan) }
  claim if result is some(plan) and saved is some(written) { means_the_same(plan, written) }

  tidied(try json.try_decode<Plan>(text))
}

fn tidied(plan: Plan) -> Plan {
  claim is_tidy(result) and means_the_same(result, plan)

  keeps_ids = plan.has_distinct_ids()
  trips = List.filled_by(plan.trips.size, i => {
    trip = plan.trips[i]
    Trip { ..trip, id: if keeps_ids { trip.id } else { i + 1 }, days: in_week_order(trip.days) }
  })

  parcel = Parcel { ..plan.parcel, delivery_days: in_week_order(plan.parcel.delivery_days) }
  Plan { ..plan, trips, parcel }
}

spec fn is_tidy(plan: Plan) -> Bool {
  plan.has_distinct_ids()
    and is_in_week_order(plan.parcel.delivery_days)
    and every trip in plan.trips { is_in_week_order(trip.days) }
}

// They differ only in the order and repeats of their days, and in ids that weren't distinct.
spec fn means_the_same(plan: Plan, written: Plan) -> Bool {
  plan.home == written.home
    and plan.days_off == written.days_off
    and plan.parcel == Parcel { ..written.parcel, delivery_days: plan.parcel.delivery_days }
    and are_same_days(plan.parcel.delivery_days, written.parcel.delivery_days)
    and plan.trips.size == written.trips.size
    and every i, trip in plan.trips {
      trip == Trip { ..written.trips[i], id: trip.id, days: trip.days }
        and are_same_days(trip.days, written.trips[i].days)
        and (trip.id == written.trips[i].id or not written.has_distinct_ids())
    }
}
