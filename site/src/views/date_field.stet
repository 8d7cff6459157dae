// One of the parcel's dates, which may be left blank.
import icons { Icon }
import page
import time
import ../rules/calendar { Date, first_year, last_year }
import ../state/planner

pub const first_date = "{first_year}-01-01"
pub const last_date = "{last_year}-12-31"
pub const date_range = "Dates run from {first_year} to {last_year}."

pub fn read_date(text: Str) -> Date? { Date.of(try time.Date.parse(text)) }

pub table ParcelDate | id: Literal | label: Str {
  earliest           | "earliest"  | "Earliest date"
  needed_by          | "needed-by" | "Need it by"
}

// What's been typed, the date from before that typing, and the one that it left in use.
data Entry { text: Text, before: Date?, in_use: Date? }

// A warning, and the date that was in use when it was given.
data Problem { text: Text, over: Date? }

// A whole date counts as soon as the field shows it. While it shows one that's refused or
// half-typed, the date from before that typing is in use.
pub view DateField(which: ParcelDate) {
  var typed: Entry? = none
  var problem: Problem? = none

  // A date that comes with no key down is from the calendar.
  var is_key_down = false

  // All that she types before she leaves the field is one step for Undo.
  var visits = 0

  // Only a new field forgets a part of a date, since that reads as blank.
  var resets = 0

  live date = match which {
    :earliest => planner.plan.parcel.earliest
    :needed_by => planner.plan.parcel.needed_by
  }

  // What she typed no longer stands once something else has changed the date.
  live entry = if @typed is some(last) and last.in_use == @date { @typed } else { none }
  live text = @entry?.text else @date.map(given => "{given}") else ""

  fn is_half_typed() -> Bool { @text.is_empty() and page.exists("#{which.id}:invalid") }

  fn save(given: Date?, field: Text? = none) {
    if given == @date { return }
    match which {
      :earliest => planner.change(plan => plan.parcel.earliest = given, field: field)
      :needed_by => planner.change(plan => plan.parcel.needed_by = given, field: field)
    }
  }

  fn warning() -> Problem? {
    if is_half_typed() {
      return Problem { text: "That date wasn't finished, so nothing has changed.", over: @date }
    }

    if @text.is_empty() or read_date(@text) is not none { return none }
    Problem { text: "{date_range} Nothing has changed.", over: @date }
  }

  fn read(text: Str) {
    // The year 2027 is typed by way of 0002, 0020 and 0202, which get no warning.
    ends_year = @text.starts_with("0") and not text.starts_with("0") and not text.is_empty()
    is_picked = read_date(text) is not none and not @is_key_down
    before = if @entry is some(last) { last.before } else { @date }
    in_use = read_date(text) else before
    (@typed, @problem) = (Entry { text, before, in_use }, none)
    save(in_use, field: if is_picked { none } else { "{which.label}, visit {@visits}" })
    if is_half_typed() { return }
    if text.is_empty() or not @is_key_down { finish() } else if ends_year { @problem = warning() }
  }

  // Unless she's warned, this ends the typing, so the next starts from what the field shows now.
  fn finish() {
    if warning() is some(given) {
      @problem = given
    } else {
      if @text.is_empty() { save(none) }
      @typed = none
    }
  }

  fn press(event: KeyEvent) {
    if event.key == "Enter" { return finish() }

    // These open the calendar, which then keeps the key's release to itself.
    @is_key_down = not (event.key == " " or event.key == "F4" or event.alt)
  }

  fn leave() {
    finish()
    if is_half_typed() { @resets += 1 }
    (@typed, @is_key_down) = (none, false)
    @visits += 1
  }

  fn clear() {
    @problem = none
    save(none)
    Window.focus(which.id)
  }

  <div class="date-field">
    <label for={which.id}>{which.label}</label>
    <input
      id={which.id}
      key={@resets}
      type="date"
      min={first_date}
      max={last_date}
      value={@text}
      on.keydown={press(event)}
      on.keyup={@is_key_down = false}
      on.input={read(value)}
      on.blur={leave()}
    />
    <button
      class="ghost icon small"
      aria-label="Clear {which.label}"
      disabled={@date is none}
      on.click={clear()}
    >
      <Icon name={icons.x}/>
    </button>
  </div>
  if @problem is some(shown) and shown.over == @date {
    <p class="ruled-out" role="alert">{shown.text}</p>
  }
}

expect ["2000-01-01", "2099-12-31"].all(text => read_date(text) is not none)

expect ["", "1999-12-31", "2100-01-01", "0202-01-12", "2027-02-29"].all(
  text => read_date(text) is none
)
