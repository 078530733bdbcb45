// The Paddock menu, and the button beside it that opens a saved paddock.
import icons { Icon }
import json
import uploads
import widgets/menus
import widgets/toasts
import ./downloads
import ./farm/chooser
import ./project { Project }
import ./replacing { propose }
import ./samples { Sample }

pub view PaddockMenu() {
  <menus.Menu class="ghost">
    view label() { "Paddock" <Icon name={icons.chevron_down}/> }
    <menus.MenuItem on.click={propose(:drawing)}>"Draw a new paddock"</menus.MenuItem>
    <menus.MenuItem on.click={chooser.ask_for_file()}>"Import a boundary"</menus.MenuItem>
    for sample in Sample.all {
      <menus.MenuItem on.click={propose(:example(sample))}>
        "Example: {sample.title}"
      </menus.MenuItem>
    }
    <menus.MenuItem on.click={downloads.save_paddock()}>"Save to a file"</menus.MenuItem>
    <menus.MenuItem on.click={downloads.export_layout()}>"Export for the tractor"</menus.MenuItem>
  </menus.Menu>
  <uploads.FileButton
    class="ghost icon"
    aria-label="Open a saved paddock"
    data-tip="Open a saved paddock"
    accept=".json"
    multiple={false}
    on.files={for file in value { open_file(file) }}
  >
    <Icon name={icons.folder_open}/>
  </uploads.FileButton>
}

action open_file(file: File) {
  queue if running

  text = await Files.read_text(file)
  if json.try_decode<Project>(text else "") is some(project) {
    propose(:file(project))
  } else {
    toasts.show("That file isn't a paddock that this page saved.", kind: :error)
  }
}
