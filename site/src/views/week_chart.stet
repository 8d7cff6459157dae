// A point's opening hours, with a dot at each moment that a trip would bring her to its door.
import ../rules/chance { Chance, weekly_calls }
import ../rules/hours { is_open, open_spans }
import ../rules/point { Point }
import ../rules/visit { Visit }
import ../rules/week { Weekday, day_of, minutes_a_day, time_of, weekday_of }
import ../state/planner
import ./lines { hue }
import ./words

fn percent_of_day(minutes: Int) -> F64 { F64(minutes) * 100.0 / F64(minutes_a_day) }

pub view WeekChart(point: Point, visits: List<Visit>) {
  live calls = weekly_calls(visits).sorted_by(call => time_of(call.moment()))

  <div>
    <h3>"Opening hours, and when you'd be at the door"</h3>
    <div class="chart">
      for day in Weekday.all key day {
        <Day
          point={point}
          day={day}
          calls={@calls.filter(call => weekday_of(day_of(call.moment())) == day)}
        />
      }
      <div class="axis" aria-hidden="true">
        for hour in [0, 6, 12, 18, 24] key hour {
          <span style.left="{percent_of_day(hour * 60)}%">{hour.zero_pad(2)}</span>
        }
      </div>
    </div>
    <p class="key">
      <span class="key-open">"Open"</span>
      <span class="key-in">"You'd get in"</span>
      <span class="key-out">"You'd find it closed"</span>
    </p>
    if planner.plan.parcel.earliest is not none {
      <p class="hint usual">"This chart shows your usual week, without dates or days off."</p>
    }
  </div>
}

view Day(point: Point, day: Weekday, calls: List<Chance>) {
  <span class="day">{day.short}</span>
  <div class="track" data-day={day}>
    for i, (from, to) in open_spans(point.hours, Int(day)) key i {
      <span
        class="span"
        style.left="{percent_of_day(from)}%"
        style.width="{percent_of_day(to - from)}%"
      ></span>
    }
    for i, call in calls key i { <Call point={point} call={call}/> }
  </div>
  <span class="hours">{words.hours_on(point.hours, day)}</span>
}

view Call(point: Point, call: Chance) {
  gets_in = is_open(point.hours, call.moment())
  journey = words.journey(call.visit.journey, planner.plan.trips)
  description = "{words.time(call.moment())}, {if gets_in { "open" } else { "closed" }}. {journey}."

  <span
    class="call"
    class.closed={not gets_in}
    role="img"
    tabindex="0"
    aria-label={description}
    data-tip={description}
    data-hue={hue(call.visit.journey.trip_id)}
    style.left="{percent_of_day(time_of(call.moment()))}%"
  ></span>
}
