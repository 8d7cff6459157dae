// One of the parcel's dates, which may be left blank.
import icons { Icon }
import page
import ../rules/calendar { Date, first_date, last_date, read_date }
import ../state/planner
import ./entry { Entry }
import ./words

pub table ParcelDate | id: Literal | label: Str {
  earliest           | "earliest"  | "Earliest date"
  needed_by          | "needed-by" | "Need it by"
}

// It only shows while the date that it was given over is still in use.
data Warning { text: Text, over: Date? }

// A whole date counts as soon as the field shows it. While it shows one that's refused or
// half-typed, the date from before that typing is in use.
pub view DateField(which: ParcelDate) {
  var entry = Entry<Date?>()
  var warning: Warning? = none

  live date = match which {
    :earliest => planner.plan.parcel.earliest
    :needed_by => planner.plan.parcel.needed_by
  }

  live text = @entry.text(@date) else @date.map(given => "{given}") else ""

  // Without a `field`, the change is a step of its own for Undo.
  fn save(given: Date?, field: Text? = none) {
    if given == @date { return }
    match which {
      :earliest => planner.change(plan => plan.parcel.earliest = given, field: field)
      :needed_by => planner.change(plan => plan.parcel.needed_by = given, field: field)
    }
  }

  fn type_in(typed: Str) {
    given = read_date(typed) else @entry.before(@date)
    @warning = none
    @entry.record(@date, typed, given)
    save(given, field: which.label)
  }

  fn pick(picked: Date) {
    @warning = none
    save(picked)
    @entry.end()
  }

  // This ends the typing, unless she has to be warned.
  fn confirm() {
    match contents_of(which, @text) {
      :good(_) => @entry.end()
      :blank => {
        save(none)
        @entry.end()
      }
      :refused => warn("{words.date_range} Nothing has changed.")
      :half_typed => warn("That date wasn't finished, so nothing has changed.")
    }
  }

  fn warn(text: Str) { @warning = Warning { text, over: @date } }

  fn leave() {
    confirm()
    @entry.end()
    planner.end_step(which.label)
  }

  fn clear() {
    @warning = none
    save(none)
    Window.focus(which.id)
  }

  <div class="date-field">
    <DateInput
      which={which}
      text={() => @text}
      on.type={type_in(value)}
      on.pick={pick(value)}
      on.confirm={confirm()}
      on.leave={leave()}
    />
    <button
      class="ghost icon small"
      aria-label="Clear {which.label}"
      disabled={@date is none}
      on.click={clear()}
    >
      <Icon name={icons.x}/>
    </button>
  </div>
  if @warning is some(shown) and shown.over == @date {
    <p class="ruled-out" role="alert">{shown.text}</p>
  }
}

// The browser's own field only reports that its text has changed. This works out whether she typed,
// picked a date from the calendar, or got to the end of what she was typing, which confirms it.
// `text` is a function, since a last change may come as she leaves, with no drawing in between.
view DateInput(
  which: ParcelDate,
  text: fn() -> Text,
  on.type: Text,
  on.pick: Date,
  on.confirm,
  on.leave,
) {
  // A date that comes with no key down is from the calendar.
  var is_key_down = false

  // Only a new field forgets a part of a date, since that reads as blank.
  var resets = 0

  fn press(event: KeyEvent) {
    if event.key == "Enter" { return on.confirm() }

    // These open the calendar, which then keeps the key's release to itself.
    @is_key_down = not (event.key == " " or event.key == "F4" or event.alt)
  }

  fn report(shown: Str) {
    // The year 2027 is typed by way of 0002, 0020 and 0202, so only its last digit confirms it.
    ends_year = text().starts_with("0") and not shown.starts_with("0")
    match contents_of(which, shown) {
      :good(date) if not @is_key_down => on.pick(date)
      :good(_) | :half_typed => on.type(shown)
      :refused if @is_key_down and not ends_year => on.type(shown)
      :refused | :blank => {
        on.type(shown)
        on.confirm()
      }
    }
  }

  fn leave() {
    if contents_of(which, text()) == :half_typed { @resets += 1 }
    @is_key_down = false
    on.leave()
  }

  <label for={which.id}>{which.label}</label>
  <input
    id={which.id}
    key={@resets}
    type="date"
    min={first_date}
    max={last_date}
    value={text()}
    on.keydown={press(event)}
    on.keyup={@is_key_down = false}
    on.input={report(value)}
    on.blur={leave()}
  />
}

type Contents = good(Date) | refused | half_typed | blank

// A field that holds a part of a date has no text, and can only be told from a blank by its state.
fn contents_of(which: ParcelDate, text: Str) -> Contents {
  if read_date(text) is some(date) { return :good(date) }
  if not text.is_empty() { return :refused }
  if page.exists("#{which.id}:invalid") { :half_typed } else { :blank }
}
