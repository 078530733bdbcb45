// The menu that starts a paddock afresh, or moves one to and from a file, and the question that's
// asked before one is replaced.
import browser
import icons { Icon }
import json
import uploads
import widgets/dialog
import widgets/menus
import widgets/toasts
import ./editor
import ./farm/chooser
import ./farm/exporting
import ./farm/importing { Imported }
import ./farm/keeping
import ./map/camera
import ./map/sketch
import ./map/tools
import ./project { Project }
import ./samples { Sample }
import ./units

// What's to take the paddock's place. A `drawing` is yet to begin, and a `drawn_fence` is finished.
pub type Replacement = example(Sample) | file(Project) | boundary(Imported) | drawing | drawn_fence

var proposed: Replacement? = none

pub view FileControls() {
  <menus.Menu class="ghost">
    view label() { "Paddock" <Icon name={icons.chevron_down}/> }
    <menus.MenuItem on.click={propose(:drawing)}>"Draw a new paddock"</menus.MenuItem>
    <menus.MenuItem on.click={chooser.ask_for_file()}>"Import a boundary"</menus.MenuItem>
    for sample in Sample.all {
      <menus.MenuItem on.click={propose(:example(sample))}>
        "Example: {sample.title}"
      </menus.MenuItem>
    }
    <menus.MenuItem on.click={save()}>"Save to a file"</menus.MenuItem>
    <menus.MenuItem on.click={export_layout()}>"Export for the tractor"</menus.MenuItem>
  </menus.Menu>
  <uploads.FileButton
    class="ghost icon"
    aria-label="Open a saved paddock"
    data-tip="Open a saved paddock"
    accept=".json"
    multiple={false}
    on.files={for file in value { open_file(file) }}
  >
    <Icon name={icons.folder_open}/>
  </uploads.FileButton>
}

pub view ReplaceQuestion() {
  replacement = @proposed else return
  nearby: Imported? = match replacement {
    :boundary(imported) if keeping.is_offered(editor.paddock, imported) => imported
    else => none
  }

  <dialog.AlertDialog
    aria-label="Replace this paddock?"
    class.four-choices={nearby is not none}
    on.close={@proposed = none}
  >
    <h2>"Replace this paddock?"</h2>
    <p>
      "Its fence, trees, line and kept layouts will go. Undo can bring them back, but only until "
      "the page is reloaded. A change in another tab ends Undo too."
    </p>
    if nearby is not none {
      <p>
        "Or choose " <strong>"Keep my work"</strong> " to take the new fence, and leave your "
        "trees, line and kept layouts where they are on the ground."
      </p>
    }
    <footer>
      if nearby is some(imported) {
        <button on.click={keep_work(imported)}>"Keep my work"</button>
      }
      <button
        class="primary"
        autofocus
        on.click={
          save()
          carry_out(replacement)
        }
      >
        "Save to a file first"
      </button>
      <button on.click={carry_out(replacement)}>"Replace"</button>
      <button on.click={@proposed = none}>"Cancel"</button>
    </footer>
  </dialog.AlertDialog>
}

// This asks first, unless the paddock is just an example, which can always be had again.
pub fn propose(replacement: Replacement) {
  if Sample.all.any(sample => editor.project.has_same_work(sample.project())) {
    carry_out(replacement)
  } else {
    @proposed = replacement
  }
}

fn carry_out(replacement: Replacement) {
  @proposed = none
  match replacement {
    :example(sample) => open_sample(sample)
    :file(project) => switch_to(project)
    :boundary(imported) => open_boundary(imported)
    :drawing => tools.begin_sketch()
    :drawn_fence => sketch.put_up_fence()
  }
}

fn save() {
  Files.download(File([json.encode(editor.project)], "paddock.json"))
}

fn export_layout() {
  if sketch.is_drawing {
    return toasts.show("There's no layout on the map while a fence is being drawn.", kind: :error)
  }

  layout = exporting.exported(editor.paddock, editor.layout) catch refusal {
    return toasts.show(refusal.reason, kind: :error)
  }

  Files.download(File([layout.geojson()], "paddock.geojson", type: "application/geo+json"))
}

// An example is another paddock for the same farmer, whose machine and prices stay as they are.
fn open_sample(sample: Sample) {
  switch_to(Project { ..sample.project(), machine: editor.machine, prices: editor.prices })
}

fn open_boundary(imported: Imported) {
  switch_to(Project {
    ..editor.project,
    paddock: imported.paddock,
    guide: imported.guide,
    kept: [],
  })

  tell_loss(imported)
}

// A refusal leaves the question open, so that another choice can be made.
fn keep_work(imported: Imported) {
  project = keeping.with_work_kept(editor.project, imported) catch refusal {
    return toasts.show("Your work can't be kept with that fence. {refusal.reason}", kind: :error)
  }

  news = keeping.tree_news(editor.paddock.trees, project.paddock.trees)
  @proposed = none
  switch_to(project)
  tell_loss(imported)
  tell_trees(news)
}

// The next survey takes this down, so that it can't be mistaken for news of that one.
action tell_trees(news: Text?) {
  restart if running

  _ = await toasts.show_with_button(news else return, "OK", duration: 30s)
}

fn tell_loss(imported: Imported) {
  loss = imported.loss else return
  toasts.show(
    "The boundary was thinned to {imported.paddock.fence.size} corners. "
      + "That gave up {units.hectares(loss)} ha of ground ({units.whole(loss)} m²).",
    duration: 30s,
  )
}

fn switch_to(project: Project) {
  tools.use_tool(:line)
  if project != editor.project { editor.promise_undo() }
  editor.commit(project)
  camera.fit()
}

action open_file(file: File) {
  queue if running

  text = await Files.read_text(file)
  if json.try_decode<Project>(text else "") is some(project) {
    propose(:file(project))
  } else {
    toasts.show("That file isn't a paddock that this page saved.", kind: :error)
  }
}
