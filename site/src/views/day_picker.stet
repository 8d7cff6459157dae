import ../rules/week { Weekday }

// A row of seven buttons, any of which can be on.
pub view DayPicker(label: Str, chosen: List<Weekday>, on.toggle: Weekday) {
  <fieldset>
    <legend>{label}</legend>
    for day in Weekday.all key day {
      <button
        type="button"
        class="plain"
        aria-label="{label} {day.label}"
        aria-pressed={chosen.has(day)}
        on.click={on.toggle(day)}
      >
        {day.short}
      </button>
    }
  </fieldset>
}
