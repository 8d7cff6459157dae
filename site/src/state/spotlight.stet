// The point that's being looked at, and the delivery day that the map shows a route for.
import ../rules/point { Point }
import ../rules/ranking { Offer, Pickup }
import ../rules/week { weekday_of }
import ./editor
import ./planner

var chosen_point: Point? = none
var chosen_day: Int? = none

// Until she chooses a point, the spotlight follows the best one.
pub live point: Point? = if @chosen_point is none {
  planner.offers.first()?.point
} else {
  @chosen_point
}

pub live standing = @point.map(shown => planner.standing(shown))

// Until she chooses a day, it's the one with the longest detour, which the point is ranked by.
pub live pickup = if @standing is some(:listed(_, offer)) {
  pickup_to_show(offer, @chosen_day)
} else {
  none
}

// The map shows no route while a trip is being drawn, so asking for one finishes the drawing.
pub fn choose_point(chosen: Point) {
  (@chosen_point, @chosen_day) = (chosen, none)
  editor.close()
}

pub fn choose_day(day: Int) {
  @chosen_day = day
  editor.close()
}

// A new earliest date may move her day to another week, and her choice goes with it.
fn pickup_to_show(listed: Offer, day: Int?) -> Pickup? {
  listed.pickups.first_where(each => each.delivery == day)
    else listed.pickups.first_where(each => weekday_of(each.delivery) == day.map(weekday_of))
    else listed.pickups.min_by(each => (-each.chance.visit.detour, -each.chance.visit.carry))
}
