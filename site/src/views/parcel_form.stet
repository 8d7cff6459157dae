// The parcel's size, its possible delivery days, and how far she'll carry it.
import ../rules/size { Cuboid, Side, centimeters, longest_side }
import ../rules/week { toggled }
import ../state/planner
import ./day_picker { DayPicker }
import ./words

// With one decimal place, its units are millimeters.
type Centimeters = Decimal(1)

table Preset | label: Str | size: Cuboid {
  book       | "Book"     | centimeters(24, 4, 17)
  boots      | "Boots"    | centimeters(45, 18, 30)
  poster     | "Poster"   | centimeters(90, 9, 9)
  oven       | "Oven"     | centimeters(58, 36, 40)
}

const carry_limits = [250, 500, 750, 1000, 1500, 2000]

pub view ParcelForm() {
  live parcel = planner.plan.parcel

  <section class="panel parcel" aria-label="Your parcel">
    <h2>"Your parcel"</h2>
    <SizeFields size={@parcel.size}/>
    <DayPicker
      label="It might come on"
      chosen={@parcel.delivery_days}
      on.toggle={planner.change(
        plan => plan.parcel.delivery_days = toggled(plan.parcel.delivery_days, value)
      )}
    />
    <label class="inline">
      "I'll carry it"
      <select
        value={@parcel.carry_limit}
        on.change={planner.change(plan => plan.parcel.carry_limit = value)}
      >
        <option value="">"any distance"</option>
        for limit in carry_limits key limit {
          <option value={limit}>"up to {words.meters(limit)}"</option>
        }
      </select>
    </label>
  </section>
}

view SizeFields(size: Cuboid) {
  var was_refused = false

  fn resize(make_change: pure fn(edit Cuboid)) {
    @was_refused = false
    planner.change(plan => make_change(edit plan.parcel.size))
  }

  <div class="presets" role="group" aria-label="Common sizes">
    for preset in Preset.all key preset {
      <button
        class="small"
        aria-pressed={size == preset.size}
        on.click={resize(box => box = preset.size)}
      >
        {preset.label}
      </button>
    }
  </div>
  <div class="sides">
    <SideField
      label="Length"
      side={size.width}
      on.set={resize(box => box.width = value)}
      on.refuse={@was_refused = true}
    />
    <SideField
      label="Width"
      side={size.depth}
      on.set={resize(box => box.depth = value)}
      on.refuse={@was_refused = true}
    />
    <SideField
      label="Height"
      side={size.height}
      on.set={resize(box => box.height = value)}
      on.refuse={@was_refused = true}
    />
  </div>
  if @was_refused {
    <p class="ruled-out" role="alert">
      "A side can be from 0.1 to {longest_side / 10} cm, to one decimal place. The size is as it was."
    </p>
  }
}

// An entry that's refused is put back, so the fields always show the size that the ranking is for.
view SideField(label: Str, side: Side, on.set: Side, on.refuse) {
  <label>
    {label}
    <span class="input">
      <input
        inputmode="decimal"
        aria-label="{label} in cm"
        value={words.centimeters(side)}
        on.change={if read_side(value) is some(entered) { on.set(entered) } else { on.refuse() }}
      />
      <span>"cm"</span>
    </span>
  </label>
}

fn read_side(entry: Str) -> Side? {
  Side.of((try Centimeters.read(entry.trim().replace(",", "."))).units)
}

expect read_side(" 45 ") == 450 and read_side("19,1") == 191 and read_side("300") == 3000
expect ["", "0", "-4", "300.1", "19.04", "big"].all(entry => read_side(entry) is none)
