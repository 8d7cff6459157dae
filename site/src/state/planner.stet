// Her plan, which is saved in the browser, and the ranking that follows from it.
import storage
import ../rules/plan { Plan, example }
import ../rules/ranking { rank }
import ../town/points { points }

live store = storage.slot("plan", example)

pub live plan = @store.value
pub live journeys = @plan.journeys()
pub live offers = rank(points, @plan.parcel, @journeys)
