// Opening hours.
import ./week { TimeOfDay, Weekday, day_of, minutes_a_day, time_of, weekday_of }

// The door opens at `opens` on each of `days`. For a shop that stays open past midnight, `closes`
// goes on counting, so 26:00 is two in the morning of the next day.
pub data Opening { days: List<Weekday>, opens: TimeOfDay, closes: Int }
  where opens < closes <= opens + minutes_a_day

// Someone who arrives as the door opens gets in, and someone who arrives as it closes doesn't.
pub spec fn is_open_at(hours: [Opening], moment: Int) -> Bool {
  any opening in hours {
    any day: Int {
      opening.days.has(weekday_of(day))
        and day * minutes_a_day + opening.opens <= moment < day * minutes_a_day + opening.closes
    }
  }
}

pub fn is_open(hours: [Opening], moment: Int) -> Bool {
  claim result == is_open_at(hours, moment)

  hours.any(opening => opening.covers(moment))
}

pub proof fn repeats_weekly(hours: [Opening], moment: Int, days: Int) {
  require days.floor_mod(7) == 0, moment.abs() < 1 << 40, days.abs() < 1 << 20
  claim is_open_at(hours, moment) == is_open_at(hours, moment + days * minutes_a_day)

  prove is_open(hours, moment) == is_open(hours, moment + days * minutes_a_day)
}

fn Opening.covers(self, moment: Int) -> Bool {
  (today, time) = (day_of(moment), time_of(moment))
  opened_today = @days.has(weekday_of(today)) and @opens <= time < @closes
  opened_yesterday = @days.has(weekday_of(today - 1)) and time + minutes_a_day < @closes
  opened_today or opened_yesterday
}

// The times from and to which the door is open during one day, from midnight to midnight.
pub fn open_spans(hours: [Opening], day: Int) -> List<(Int, Int)> {
  var spans = List<(Int, Int)>()
  for opening in hours {
    if opening.days.has(weekday_of(day - 1)) and opening.closes > minutes_a_day {
      spans.push((0, opening.closes - minutes_a_day))
    }

    if opening.days.has(weekday_of(day)) {
      spans.push((opening.opens, min(opening.closes, minutes_a_day)))
    }
  }

  spans.sorted()
}
