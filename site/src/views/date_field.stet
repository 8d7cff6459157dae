// A date that's part of the plan, and may be left blank.
import icons { Icon }
import page
import time
import ../rules/calendar { Date, first_year, last_year }

pub const first_date = "{first_year}-01-01"
pub const last_date = "{last_year}-12-31"
pub const date_range = "Dates run from {first_year} to {last_year}."

pub fn read_date(text: Str) -> Date? { Date.of(try time.Date.parse(text)) }

// What's been typed, and the date that was in use then.
data Entry { text: Text, over: Date? }

// The browser reports a whole date at nearly every key, as with the 1st on the way to the 14th. So
// what's typed only counts once she finishes the year, empties the field, presses Enter or leaves.
// A date that's picked from the calendar counts at once.
pub view DateField(id: Literal, label: Str, date: Date?, on.set: Date?) {
  var typed: Entry? = none
  var is_key_down = false
  var problem: Entry? = none

  // Only a new field forgets a part of a date, since that reads as blank.
  var resets = 0

  // What she typed no longer stands once something else has changed the date.
  live text = if @typed is some(entry) and entry.over == date {
    entry.text
  } else {
    date.map(given => "{given}") else ""
  }

  fn is_half_typed() -> Bool { @text.is_empty() and page.exists("#{id}:invalid") }

  fn read(text: Str) {
    // The year 2027 is typed by way of 0002, 0020 and 0202.
    ends_year = @text.starts_with("0") and not text.starts_with("0") and not text.is_empty()
    (@typed, @problem) = (Entry { text, over: date }, none)
    if is_half_typed() { return }
    if ends_year or text.is_empty() or not @is_key_down { finish() }
  }

  fn finish() {
    if is_half_typed() {
      @problem = Entry { text: "That date wasn't finished, so nothing has changed.", over: date }
    } else if not @text.is_empty() and read_date(@text) is none {
      @problem = Entry { text: "{date_range} Nothing has changed.", over: date }
    } else if @typed is some(entry) and entry.over == date {
      given = read_date(entry.text)
      @typed = none
      on.set(given)
    }
  }

  fn leave() {
    finish()
    if is_half_typed() { @resets += 1 }
    (@typed, @is_key_down) = (none, false)
  }

  fn clear() {
    @problem = none
    on.set(none)
    Window.focus(id)
  }

  <div class="date-field">
    <label for={id}>{label}</label>
    <input
      id={id}
      key={@resets}
      type="date"
      min={first_date}
      max={last_date}
      value={@text}
      on.keydown={if event.key == "Enter" { finish() } else { @is_key_down = event.key != " " }}
      on.keyup={@is_key_down = false}
      on.input={read(value)}
      on.blur={leave()}
    />
    <button
      class="ghost icon small"
      aria-label="Clear {label}"
      disabled={date is none}
      on.click={clear()}
    >
      <Icon name={icons.x}/>
    </button>
  </div>
  if @problem is some(shown) and shown.over == date {
    <p class="ruled-out" role="alert">{shown.text}</p>
  }
}

expect ["2000-01-01", "2099-12-31"].all(text => read_date(text) is not none)

expect ["", "1999-12-31", "2100-01-01", "0202-01-12", "2027-02-29"].all(
  text => read_date(text) is none
)
