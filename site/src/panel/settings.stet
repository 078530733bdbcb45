// The numbers that the farmer types. Each takes effect when its field is left, or at Enter.
import notices { Notices }
import ../editor
import ../planning/advice { Rate, rate_range }
import ../planning/machine { Lift, laps_range, turning_radius_range, width_range }

table Field      | label: Str           | range: Str {
  width          | "Width (m)"          | width_range
  turning_radius | "Turning radius (m)" | turning_radius_range
  laps           | "Strip (laps)"       | laps_range
  seed_rate      | "Seed rate (kg/ha)"  | rate_range
  seed_price     | "Seed ($/kg)"        | rate_range
  driving_price  | "Driving ($/km)"     | rate_range
  turn_price     | "Each turn ($)"      | rate_range
  crop_price     | "Missed crop ($/ha)" | rate_range
}

table lift_label(lift: Lift) -> Str {
  :early   => "Early: less overlap"
  :halfway => "Halfway"
  :late    => "Late: fewer gaps"
}

pub view MachineFields() {
  <div class="fields machine" role="group" aria-label="Machine">
    <label>
      {Field.width.label}
      <input
        inputmode="decimal"
        value={editor.machine.width}
        on.change={editor.change(it => it.machine.width = value)}
      />
    </label>
    <label>
      {Field.turning_radius.label}
      <input
        inputmode="decimal"
        value={editor.machine.turning_radius}
        on.change={editor.change(it => it.machine.turning_radius = value)}
      />
    </label>
    <label data-tip="The turning strip is this many widths, round the fence and each tree.">
      {Field.laps.label}
      <input
        inputmode="numeric"
        value={editor.machine.laps}
        on.change={editor.change(it => it.machine.laps = value)}
      />
    </label>
    <label data-tip="Lift when the first tip, the middle or the last tip reaches the strip.">
      "Lift the seeder"
      <select value={editor.machine.lift} on.change={editor.change(it => it.machine.lift = value)}>
        for lift in Lift.all { <option value={lift.name}>{lift_label(lift)}</option> }
      </select>
    </label>
  </div>
}

pub view PriceFields() {
  <div class="fields">
    <RateField
      field={:seed_rate}
      rate={editor.prices.seed_rate}
      on.enter={editor.change(it => it.prices.seed_rate = value)}
    />
    <RateField
      field={:seed_price}
      rate={editor.prices.per_seed_kilogram}
      on.enter={editor.change(it => it.prices.per_seed_kilogram = value)}
    />
    <RateField
      field={:driving_price}
      rate={editor.prices.per_kilometer}
      on.enter={editor.change(it => it.prices.per_kilometer = value)}
    />
    <RateField
      field={:turn_price}
      rate={editor.prices.per_turn}
      on.enter={editor.change(it => it.prices.per_turn = value)}
    />
    <RateField
      field={:crop_price}
      rate={editor.prices.per_missed_hectare}
      on.enter={editor.change(it => it.prices.per_missed_hectare = value)}
    />
  </div>
  <p class="muted">
    "A layout's cost is its driving, its turns, the seed that it sows twice and the profit on the "
    "ground that it misses. The starting prices are only guesses, so put in your own."
  </p>
}

view RateField(field: Field, rate: Rate, on.enter: Rate) {
  <label>{field.label} <input inputmode="decimal" value={rate} on.change={on.enter(value)}/></label>
}

// Stet says that an entry was refused, but not what would do. Its notice begins with the field's
// label. Any other notice draws nothing here, and so is shown in the usual way.
pub view Refusals() {
  <Notices class="refusals">
    view show(notice) {
      field = Field.all.first_where(it => notice.text.starts_with("{it.label}:")) else return
      <div class="refusal">
        <span>"{notice.text} {field.range}"</span>
        <notices.Buttons notice={notice}/>
      </div>
    }
  </Notices>
}
