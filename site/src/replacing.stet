// Replaces the paddock with another, and asks first if that would lose the farmer's work.
import widgets/dialog
import widgets/toasts
import ./downloads
import ./editor
import ./farm/importing { Imported }
import ./farm/keeping
import ./farm/news
import ./map/camera
import ./map/sketch
import ./map/tools
import ./project { Project }
import ./samples { Sample }

// What's to take the paddock's place. A `drawing` is yet to begin, and a `drawn_fence` is finished.
pub type Replacement = example(Sample) | file(Project) | boundary(Imported) | drawing | drawn_fence

var proposed: Replacement? = none

// The project as it was when the farmer agreed to draw another in its place.
var given_up: Project? = none

pub view ReplaceQuestion() {
  replacement = @proposed else return
  nearby: Imported? = match replacement {
    :boundary(imported) if keeping.is_offered(editor.paddock, imported) => imported
    else => none
  }

  <dialog.AlertDialog
    aria-label="Replace this paddock?"
    class.four-choices={nearby is not none}
    on.close={@proposed = none}
  >
    <h2>"Replace this paddock?"</h2>
    <p>
      "Its fence, trees, line and kept layouts will go. Undo can bring them back, but only until "
      "the page is reloaded. A change in another tab ends Undo too."
    </p>
    if nearby is not none {
      <p>
        "Or choose " <strong>"Keep my work"</strong> " to take the new fence, and leave your "
        "trees, line and kept layouts where they are on the ground."
      </p>
    }
    <footer>
      if nearby is some(imported) {
        <button on.click={keep_work(imported)}>"Keep my work"</button>
      }
      <button
        class="primary"
        autofocus
        on.click={
          downloads.save_paddock()
          carry_out(replacement)
        }
      >
        "Save to a file first"
      </button>
      <button on.click={carry_out(replacement)}>"Replace"</button>
      <button on.click={@proposed = none}>"Cancel"</button>
    </footer>
  </dialog.AlertDialog>
}

// This asks first, unless the paddock is just an example, which can always be had again.
pub fn propose(replacement: Replacement) {
  if Sample.all.any(sample => editor.project.has_same_work(sample.project())) {
    carry_out(replacement)
  } else {
    @proposed = replacement
  }
}

// The old paddock can still be worked on during the drawing, in the panel or in another tab. Only
// then is the farmer asked a second time.
pub fn propose_drawn_fence() {
  if sketch.refenced() is none { return }
  if @given_up is some(old_project) and old_project.has_same_work(editor.project) {
    sketch.put_up_fence()
  } else {
    propose(:drawn_fence)
  }
}

fn carry_out(replacement: Replacement) {
  @proposed = none
  match replacement {
    :example(sample) => open_sample(sample)
    :file(project) => switch_to(project)
    :boundary(imported) => open_boundary(imported)
    :drawing => begin_drawing()
    :drawn_fence => sketch.put_up_fence()
  }
}

fn begin_drawing() {
  tools.use_tool(:line)
  sketch.begin()
  @given_up = editor.project
}

// An example is another paddock for the same farmer, whose machine and prices stay as they are.
fn open_sample(sample: Sample) {
  switch_to(Project { ..sample.project(), machine: editor.machine, prices: editor.prices })
}

fn open_boundary(imported: Imported) {
  switch_to(Project {
    ..editor.project,
    paddock: imported.paddock,
    guide: imported.guide,
    kept: [],
  })

  news.tell_loss(imported)
}

// A refusal leaves the question open, so that another choice can be made.
fn keep_work(imported: Imported) {
  outcome = keeping.with_work_kept(editor.project, imported) catch refusal {
    return toasts.show("Your work can't be kept with that fence. {refusal.reason}", kind: :error)
  }

  @proposed = none
  switch_to(outcome.project)
  news.tell_loss(imported)
  news.tell_trees(outcome.tree_changes)
}

fn switch_to(project: Project) {
  tools.use_tool(:line)
  if project != editor.project { editor.promise_undo() }
  editor.commit(project)
  camera.fit()
}
