// Opens a farm map, and asks which of its paddocks to import.
import fields
import uploads
import extra/data_table
import widgets/dialog
import widgets/toasts
import ../replacing
import ../units
import ./geojson { FarmMap }
import ./importing

// A file with several paddocks, until one is chosen.
var offered: FarmMap? = none

pub fn ask_for_file() { Window.click_match("#farm-map", 0) }

action open_map(file: File) {
  queue if running

  text = await Files.read_text(file)
  found = geojson.read(text else "") catch refusal { return refuse(refusal.reason) }
  if found.outlines.size == 1 { choose(found, 0) } else { @offered = found }
}

// A refusal leaves the list open, so that another paddock can be chosen.
fn choose(found: FarmMap, index: Int) {
  paddock = importing.imported(found.outlines[index], found.markers) catch refusal {
    return refuse(refusal.reason)
  }

  @offered = none
  replacing.propose(:boundary(paddock))
}

fn refuse(reason: Str) { toasts.show(reason, kind: :error) }

// The menu's item presses this button. It can't be in the menu, which is gone by the time that a
// file is chosen.
pub view BoundaryChooser() {
  <div class="sr-only" aria-hidden="true">
    <uploads.FileButton
      id="farm-map"
      tabindex="-1"
      accept=".geojson,.json"
      multiple={false}
      on.files={for file in value { open_map(file) }}
    >
      "Choose a farm map"
    </uploads.FileButton>
  </div>
  if @offered is some(found) {
    <dialog.Dialog aria-label="Which paddock?" on.close={@offered = none}>
      <h2>"Which paddock?"</h2>
      <Choices found={found}/>
      <footer><button on.click={@offered = none}>"Cancel"</button></footer>
    </dialog.Dialog>
  }
}

data Entry { index: Int, name: Text, area: F64? }
pub Entry is fields.Fields

const columns = [
  data_table.column("name", "Paddock", sortable: false),
  data_table.column("area", "Area", sortable: false, width: 120, numeric: true),
]

view Choices(found: FarmMap) {
  live entries = List.filled_by(found.outlines.size, index => {
    Entry { index, name: found.outlines[index].name, area: importing.area(found.outlines[index]) }
  })

  live table = data_table.table(@entries, entry => "{entry.index}", columns, is_paged: false)

  <data_table.Table
    table={@table}
    label="Paddocks in the file"
    cards={false}
    style.max-height="60dvh"
  >
    view cell(entry, field) {
      if field == "name" {
        <button class="link" on.click={choose(found, entry.index)}>{entry.name}</button>
      } else {
        {entry.area.map(it => "{units.hectares(it)} ha") else "Unknown"}
      }
    }
  </data_table.Table>
}
