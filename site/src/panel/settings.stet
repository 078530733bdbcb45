// The numbers that the farmer types. Each takes effect when its field is left, or at Enter.
import ../editor
import ../planning/advice { Rate }
import ../planning/machine { Lift }

table lift_label(lift: Lift) -> Str {
  :early   => "Early: less overlap"
  :halfway => "Halfway"
  :late    => "Late: fewer gaps"
}

pub view MachineFields() {
  <div class="fields machine" role="group" aria-label="Machine">
    <label>
      "Width (m)"
      <input
        inputmode="decimal"
        value={editor.machine.width}
        on.change={editor.change(it => it.machine.width = value)}
      />
    </label>
    <label>
      "Turning radius (m)"
      <input
        inputmode="decimal"
        value={editor.machine.turning_radius}
        on.change={editor.change(it => it.machine.turning_radius = value)}
      />
    </label>
    <label data-tip="The turning strip is this many widths, round the fence and each tree.">
      "Strip (laps)"
      <input
        inputmode="numeric"
        value={editor.machine.laps}
        on.change={editor.change(it => it.machine.laps = value)}
      />
    </label>
    <label data-tip="Lift when the first tip, the middle or the last tip reaches the strip.">
      "Lift the seeder"
      <select value={editor.machine.lift} on.change={editor.change(it => it.machine.lift = value)}>
        for lift in Lift.all { <option value={lift.name}>{lift_label(lift)}</option> }
      </select>
    </label>
  </div>
}

pub view PriceFields() {
  <div class="fields">
    <RateField
      label="Seed rate (kg/ha)"
      rate={editor.prices.seed_rate}
      on.enter={editor.change(it => it.prices.seed_rate = value)}
    />
    <RateField
      label="Seed ($/kg)"
      rate={editor.prices.per_seed_kilogram}
      on.enter={editor.change(it => it.prices.per_seed_kilogram = value)}
    />
    <RateField
      label="Driving ($/km)"
      rate={editor.prices.per_kilometer}
      on.enter={editor.change(it => it.prices.per_kilometer = value)}
    />
    <RateField
      label="Each turn ($)"
      rate={editor.prices.per_turn}
      on.enter={editor.change(it => it.prices.per_turn = value)}
    />
    <RateField
      label="Missed crop ($/ha)"
      rate={editor.prices.per_missed_hectare}
      on.enter={editor.change(it => it.prices.per_missed_hectare = value)}
    />
  </div>
  <p class="muted">
    "A layout's cost is its driving, its turns, the seed that it sows twice and the profit on the "
    "ground that it misses. The starting prices are only guesses, so put in your own."
  </p>
}

view RateField(label: Str, rate: Rate, on.enter: Rate) {
  <label>{label} <input inputmode="decimal" value={rate} on.change={on.enter(value)}/></label>
}
