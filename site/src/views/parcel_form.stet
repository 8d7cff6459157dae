// The parcel's size, its possible delivery days, and how far she'll carry it.
import ../rules/size { Cuboid, Side, centimeters, longest_side }
import ../rules/week { toggled }
import ../state/planner
import ./date_field { DateField }
import ./day_picker { DayPicker }
import ./entry { Entry }
import ./words

// With one decimal place, its units are millimeters.
type Centimeters = Decimal(1)

table Preset | label: Str | size: Cuboid {
  book       | "Book"     | centimeters(24, 4, 17)
  boots      | "Boots"    | centimeters(45, 18, 30)
  poster     | "Poster"   | centimeters(90, 9, 9)
  oven       | "Oven"     | centimeters(58, 36, 40)
}

table Dimension | label: Str {
  length        | "Length"
  width         | "Width"
  height        | "Height"
}

// A saved plan may have a limit that isn't one of the usual ones.
fn carry_limits(chosen: Int?) -> List<Int> {
  var limits: List<Int> = [250, 500, 750, 1000, 1500, 2000]
  if chosen is some(limit) and not limits.has(limit) { limits.push(limit) }
  limits
}

pub view ParcelForm() {
  live parcel = planner.plan.parcel

  <section class="panel parcel" aria-label="Your parcel">
    <h2>"Your parcel"</h2>
    <SizeFields size={@parcel.size}/>
    <DayPicker
      label="It might come on"
      chosen={@parcel.delivery_days}
      on.toggle={planner.change(
        plan => plan.parcel.delivery_days = toggled(plan.parcel.delivery_days, value)
      )}
    />
    <label>
      <input
        type="checkbox"
        checked={@parcel.may_be_late}
        on.change={planner.change(plan => plan.parcel.may_be_late = checked)}
      />
      "It may be a day late"
    </label>
    <DateField which={:earliest}/>
    <DateField which={:needed_by}/>
    <label class="inline">
      "I'll carry it"
      <select
        value={@parcel.carry_limit}
        on.change={planner.change(plan => plan.parcel.carry_limit = value)}
      >
        <option value="">"any distance"</option>
        for limit in carry_limits(@parcel.carry_limit) key limit {
          <option value={limit}>"up to {words.meters(limit)}"</option>
        }
      </select>
    </label>
  </section>
}

view SizeFields(size: Cuboid) {
  var refused = List<Dimension>()

  task forget_refusals {
    restart on planner.history_moves

    @refused = []
  }

  fn judge(dimension: Dimension, is_good: Bool) {
    @refused = Dimension.all.filter(each => {
      if each == dimension { not is_good } else { @refused.has(each) }
    })
  }

  fn choose(preset: Preset) {
    @refused = []
    planner.change(plan => plan.parcel.size = preset.size)
  }

  fn resize(dimension: Dimension, side: Side) {
    planner.change(plan => {
      side_of(edit plan.parcel.size, dimension) = side
    }, field: dimension.label)
  }

  <div class="presets" role="group" aria-label="Common sizes">
    for preset in Preset.all key preset {
      <button class="small" aria-pressed={size == preset.size} on.click={choose(preset)}>
        {preset.label}
      </button>
    }
  </div>
  <div class="sides">
    for dimension in Dimension.all key dimension {
      <SideField
        label={dimension.label}
        side={side_of(size, dimension)}
        on.set={resize(dimension, value)}
        on.check={judge(dimension, value)}
      />
    }
  </div>
  if not @refused.is_empty() {
    names = words.series(@refused.map(each => Text(each.name)), "and")
    <p class="ruled-out" role="alert">
      "The {names} {if @refused.size == 1 { "was" } else { "were" }} refused. "
      "A side can be from 0.1 to {longest_side / 10} cm, to one decimal place. "
      "The results are for {words.size(size)}."
    </p>
  }
}

// A side counts as soon as it's typed. If it waited for her to leave the field, the results would
// move under the click that she leaves it by. Once she has left, it shows the side that's in use.
view SideField(label: Str, side: Side, on.set: Side, on.check: Bool) {
  var entry = Entry<Side>()

  // 301 is typed by way of 30, which mustn't be left standing as the size.
  fn read(text: Str) {
    given = read_side(text) else @entry.before(side)
    @entry.record(side, text, given)
    on.set(given)
    if not text.is_blank() { on.check(read_side(text) is not none) }
  }

  <label>
    {label}
    <span class="input">
      <input
        inputmode="decimal"
        aria-label="{label} in cm"
        value={@entry.text(side) else words.centimeters(side)}
        on.input={read(value)}
        on.blur={@entry.end()}
        on.keydown.enter={@entry.end()}
      />
      <span>"cm"</span>
    </span>
  </label>
}

// A Cuboid's sides are named as a compartment's are, seen from its door, and plans are saved with
// those names. A parcel is taken to lie with its length across the door, so its own width runs into
// the depth. `words.size` writes the sides in the same order.
fn side_of(size: Cuboid, dimension: Dimension) -> edit Side {
  match dimension {
    :length => size.width
    :width => size.depth
    :height => size.height
  }
}

// A number may have a decimal comma, or be waiting for its decimal.
fn read_side(entry: Str) -> Side? {
  number = entry.trim().replace(",", ".")
  Side.of((try Centimeters.read(number.strip_suffix(".") else number)).units)
}

expect read_side("19.") == 190
expect read_side(" 45 ") == 450 and read_side("19,1") == 191 and read_side("300") == 3000
expect ["", "0", "-4", "300.1", "19.04", "big"].all(entry => read_side(entry) is none)
