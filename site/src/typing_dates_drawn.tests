// Presses drawn keys in the parcel's date fields. After each key, what the field shows decides
// which date has to be saved and in use, however it came to show that.
import random { Rng }
import test_tabs { css }
import time
import ./readback { Choices, expect_page_shows }
import ./rules/calendar { Date }
import ./rules/example { example }
import ./rules/plan { Plan }
import ./rules/samples { january }
import ./saved_plan { open_with, saved_plan }

with test_tabs

table Field | label: Str      | id: Str {
  earliest  | "Earliest date" | "earliest"
  needed_by | "Need it by"    | "needed-by"
}

// Single digits seldom make a date, so most come in runs. Left and right stay within the field.
const runs: List<Text> = [
  "left left 0 1 1 2 2 0 2 7",
  "left left 0 2 2 9 2 0 2 8",
  "left left 1 2 3 1",
  "right right 2 0 2 6",
  "right right 2 0 9 9",
  "right right 2 1 0 0",
  "right right 1 9 9 9",
  "left left backspace right backspace right backspace",
  "backspace",
  "left",
  "up",
  "down",
  "enter",
]

fn draw_keys(edit rng: Rng) -> List<Text> {
  List
    .filled_by(10, _ => runs.get(rng.below(runs.size + 2)) else "{rng.below(10)}")
    .flat_map(run => run.words().list().map(key => Text(key)))
}

fn with_date(field: Field, date: Date?) -> Plan {
  var plan = example
  plan.parcel.earliest = january(12)
  if field == :earliest { plan.parcel.earliest = date } else { plan.parcel.needed_by = date }
  plan
}

test "after any keys, a whole date is in use, or else the one from before that typing" {
  set_time_limit(2m)
  (field, seed) = (each(Field.all), each(0..6))
  var rng = random.new(seed), in_use: Date? = if seed % 2 == 0 { january(14) } else { none }
  var before = in_use
  tab = open_with(with_date(field, in_use))

  // The dates that Undo should go back through, and the one from which this step began.
  var steps = List<Date?>(), step_from = in_use
  tab.focus(field.label)
  for key in draw_keys(edit rng) {
    tab.press(key)
    shown = tab.value(field.label)
    if time.Date.parse(shown) is some(date) and 2000 <= date.year <= 2099 {
      in_use = date
      if key == "enter" { before = in_use }
      expect_page_shows(tab, with_date(field, in_use), Choices {})
    } else if shown.is_empty() and tab.count(css("#{field.id}:invalid")) == 0 {
      if in_use != step_from { steps.push(step_from) }
      if in_use is not none { steps.push(in_use) }
      (in_use, before, step_from) = (none, none, none)
    } else {
      in_use = before
    }

    expect saved_plan(tab) == with_date(field, in_use)
  }

  tab.focus("Book")
  expect_page_shows(tab, with_date(field, in_use), Choices {})
  if in_use != step_from { steps.push(step_from) }
  for earlier in reverse steps {
    tab.click("Undo")
    expect saved_plan(tab) == with_date(field, earlier)
  }

  expect tab.is_disabled("Undo")
}
