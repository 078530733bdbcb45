// The menu that starts a paddock afresh, or moves one to and from a file.
import browser
import icons { Icon }
import json
import uploads
import widgets/menus
import widgets/toasts
import ./editor
import ./map/camera
import ./map/tools
import ./project { Project }
import ./samples { Sample }

pub view FileControls() {
  <menus.Menu class="ghost">
    view label() { "Paddock" <Icon name={icons.chevron_down}/> }
    <menus.MenuItem on.click={tools.begin_sketch()}>"Draw a new paddock"</menus.MenuItem>
    for sample in Sample.all {
      <menus.MenuItem on.click={open_sample(sample)}>"Example: {sample.title}"</menus.MenuItem>
    }
    <menus.MenuItem on.click={Files.download(File([json.encode(editor.project)], "paddock.json"))}>
      "Save to a file"
    </menus.MenuItem>
  </menus.Menu>
  <uploads.FileButton
    class="ghost icon"
    aria-label="Open a saved paddock"
    data-tip="Open a saved paddock"
    accept=".json"
    multiple={false}
    on.files={for file in value { open_file(file) }}
  >
    <Icon name={icons.folder_open}/>
  </uploads.FileButton>
}

// An example is another paddock for the same farmer, whose machine and prices stay as they are.
fn open_sample(sample: Sample) {
  switch_to(Project { ..sample.project(), machine: editor.machine, prices: editor.prices })
}

fn switch_to(project: Project) {
  tools.use_tool(:line)
  if project != editor.project { toasts.show("Undo brings back the paddock that you had.") }
  editor.commit(project)
  camera.fit()
}

action open_file(file: File) {
  queue if running

  text = await Files.read_text(file)
  if json.try_decode<Project>(text else "") is some(project) {
    switch_to(project)
  } else {
    toasts.show("That file isn't a paddock that this page saved.", kind: :error)
  }
}
