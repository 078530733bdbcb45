// The numbers that the farmer types. Each takes effect when its field is left, or at Enter.
import ../editor
import ../planning/machine { Lift }

table lift_label(lift: Lift) -> Str {
  :early   => "Early: less overlap"
  :halfway => "Halfway"
  :late    => "Late: fewer gaps"
}

pub view MachineFields() {
  <div class="fields machine" role="group" aria-label="Machine">
    <label>
      "Width (m)"
      <input
        inputmode="decimal"
        value={editor.machine.width}
        on.change={editor.change(it => it.machine.width = value)}
      />
    </label>
    <label>
      "Turning radius (m)"
      <input
        inputmode="decimal"
        value={editor.machine.turning_radius}
        on.change={editor.change(it => it.machine.turning_radius = value)}
      />
    </label>
    <label data-tip="The turning strip is this many widths, round the fence and each tree.">
      "Strip (laps)"
      <input
        inputmode="numeric"
        value={editor.machine.laps}
        on.change={editor.change(it => it.machine.laps = value)}
      />
    </label>
    <label data-tip="Lift when the first tip, the middle or the last tip reaches the strip.">
      "Lift the seeder"
      <select value={editor.machine.lift} on.change={editor.change(it => it.machine.lift = value)}>
        for lift in Lift.all { <option value={lift.name}>{lift_label(lift)}</option> }
      </select>
    </label>
  </div>
}
