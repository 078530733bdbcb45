// The driving order, as a list.
import fields
import math { tau }
import extra/data_table
import ../editor
import ../geometry/point { Point }
import ../map/drive
import ../planning/layout { Layout, can_follow }
import ../units

const compass: [Str] = ["E", "SE", "S", "SW", "W", "NW", "N", "NE"]

data Entry {
  number: Int,
  name: Text,
  heading: Text,
  length: F64,
  bend: F64,
  is_too_tight: Bool,
  is_blocked: Bool,
}

pub Entry is fields.Fields

fn entries(layout: Layout) -> List<Entry> {
  List.filled_by(layout.route.steps.size, place => {
    step = layout.route.steps[place]
    Entry {
      number: place + 1,
      name: layout.route.pass_name(step.pass),
      heading: compass_point(step.track.start().heading),
      length: step.track.length(),
      bend: step.track.tightest(),
      is_too_tight: not can_follow(layout.route.passes[step.pass], layout.machine),
      is_blocked: if place == 0 { layout.route.has_no_way_in() } else { step.is_blocked() },
    }
  })
}

fn compass_point(heading: Point) -> Str {
  compass[(heading.angle() / tau * 8.0).round().to_int_clamped().floor_mod(8)]
}

const columns = [
  data_table.column("number", "#", width: 48, numeric: true),
  data_table.column("name", "Pass"),
  data_table.column("heading", "Way", sortable: false, width: 48),
  data_table.column("length", "Length", width: 70, numeric: true),
  data_table.column("bend", "Bend", width: 70, numeric: true),
]

pub view RunSheet() {
  live rows = entries(editor.layout)
  live table = data_table.table(@rows, entry => "{entry.number}", columns, is_paged: false)

  <data_table.Table
    table={@table}
    label="Passes in driving order"
    empty="There are no passes to drive."
    cards={false}
    class="compact run-sheet"
    style.max-height="max(16rem, 100dvh - 27.5rem)"
  >
    view cell(entry, field) {
      match field {
        "number" => "{entry.number}"
        "name" => <Name entry={entry}/>
        "heading" => "{entry.heading}"
        "length" => "{units.whole(entry.length)} m"
        else => "{units.bend(entry.bend)}"
      }
    }
  </data_table.Table>
}

view Name(entry: Entry) {
  <button
    class="link"
    aria-current={drive.current_place == entry.number - 1}
    on.click={drive.go_to(entry.number - 1)}
  >
    {entry.name}
  </button>
  if entry.is_too_tight { " " <span class="badge danger">"Too tight"</span> }
  if entry.is_blocked { " " <span class="badge danger">"No way in"</span> }
}
