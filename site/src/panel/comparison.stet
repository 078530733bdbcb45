// The kept layouts beside the one on the map, and which of them to drive.
import fields
import icons { Icon }
import extra/data_table
import widgets/toasts
import ../editor
import ../planning/advice
import ../planning/guide { Guide }
import ../planning/layout { Job, Layout }
import ../project { max_kept }
import ../units
import ../verdicts
import ./search { SuggestButton }

// Kept layouts are only worked out again once a drag has ended.
live settled_paddock = editor.settled.paddock
live settled_job = Frozen.of(Job(@settled_paddock, editor.machine))
live kept = editor.settled.kept
live kept_layouts = @kept.map(it => Frozen.of(Layout(@settled_job, it.guide)))
live is_stale = @settled_paddock != editor.paddock

live layouts = if editor.project.is_line_kept() {
  @kept_layouts
} else {
  @kept_layouts + [editor.layout]
}

live recommended: Size? = if @is_stale { none } else { advice.recommend(@layouts, editor.prices) }

data Entry { index: Int, name: Text, distance: F64, turns: Int, seed: F64, missed: F64, cost: Int }
pub Entry is fields.Fields

live entries = List.filled_by(@layouts.size, index => {
  layout = @layouts[index]
  Entry {
    index,
    name: @kept.get(index)?.name else "Your line",
    distance: layout.route.length(),
    turns: layout.route.turn_count(),
    seed: advice.wasted_seed(layout, editor.prices),
    missed: layout.areas.missed,
    cost: advice.cost(layout, editor.prices),
  }
})

const columns = [
  data_table.column("name", "Layout"),
  data_table.column("distance", "km", numeric: true),
  data_table.column("turns", "Turns", numeric: true),
  data_table.column("seed", "Twice kg", numeric: true),
  data_table.column("missed", "Missed ha", numeric: true),
  data_table.column("cost", "Cost", numeric: true),
  data_table.actions_column("", width: 48),
]

pub view Comparison() {
  live table = data_table.table(@entries, entry => "{entry.index}", columns)

  <div class="comparison" class.stale={@is_stale}>
    <div class="row">
      <button
        disabled={not editor.project.can_keep_line()}
        on.click={editor.change(it => it.keep_line())}
      >
        <Icon name={icons.pin}/>"Keep this line"
      </button>
      <SuggestButton/>
    </div>
    <data_table.Table table={@table} label="Layouts" cards={false} class="compact">
      view cell(entry, field) { <Cell entry={entry} field={field}/> }
    </data_table.Table>
    <p class="muted advice">{closing_advice()}</p>
  </div>
}

fn closing_advice() -> Text {
  if @is_stale { return "These will be compared again when you let go." }
  if @recommended is none {
    return "None of these can be driven, so none is recommended."
  }

  if @kept.size == max_kept { return "The list is full. Remove a layout to keep another." }
  if @kept.size == max_kept - 1 { return "Remove a layout to make room for suggestions." }
  "The cheapest of these that the machine can drive is recommended."
}

view Cell(entry: Entry, field: Str) {
  match field {
    "name" => <Name entry={entry}/>
    "distance" => "{units.kilometers(entry.distance)}"
    "turns" => "{entry.turns}"
    "seed" => "{units.whole(entry.seed)}"
    "missed" => "{units.hectares(entry.missed)}"
    "cost" => <strong>"${entry.cost.with_commas()}"</strong>
    else => if entry.index < @kept.size {
      <button
        class="ghost icon small"
        aria-label="Remove {entry.name}"
        on.click={editor.change(it => _ = it.kept.remove(entry.index))}
      >
        <Icon name={icons.x}/>
      </button>
    }
  }
}

view Name(entry: Entry) {
  layout = @layouts.get(entry.index) else return

  <div class="name">
    <button
      class="link"
      aria-current={layout.guide == editor.guide}
      on.click={look_at(layout.guide)}
    >
      {entry.name}
    </button>
    if @recommended == entry.index { <span class="badge success">"Recommended"</span> }
    if verdicts.fault(layout.verdict()) is some(fault) {
      <span class="badge danger">{fault.badge}</span>
    }
  </div>
}

fn look_at(line: Guide) {
  var changed = copy editor.project
  if changed.switch_line(line) {
    editor.commit(changed)
  } else {
    toasts.show("Remove a layout first, so that there's room to keep your line.", kind: :warning)
  }
}
