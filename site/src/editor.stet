// The project that's open, its history, and the layout that follows from it.
import storage
import extra/undo
import widgets/toasts
import ./planning/layout { Job, Layout }
import ./project { Project }
import ./samples { Sample }

live saved = storage.slot("project", Sample.creek.project(), on.outside_change: start_afresh())

// No step is ever forgotten, since a paddock that was replaced may be behind any number of them.
pub var history = undo.History<Project>.new(max_steps: Size.max_items())

// What a drag would make of the project. It's shown, but isn't saved until the drag ends.
pub var draft: Project? = none

pub live settled = @saved.value
pub live project = @draft else @settled

// Each part has a name of its own, so that a change to one doesn't redo the work for the others.
pub live paddock = @project.paddock
pub live machine = @project.machine
pub live guide = @project.guide
pub live prices = @project.prices

pub live job = Frozen.of(Job(@paddock, @machine))
pub live layout = Frozen.of(Layout(@job, @guide))

// Saves a project, as one step for Undo.
pub fn commit(changed: Project) {
  @draft = none
  if changed == @saved.value { return }
  @history.record(@saved.value)
  @saved.set(changed)
}

pub fn change(make_change: fn(edit Project)) {
  var changed = copy @project
  make_change(edit changed)
  commit(changed)
}

// For a change that arrives by itself. A drag that's under way goes on, with the change in it.
pub fn change_in_background(make_change: fn(edit Project)) {
  var dragged = @draft.take()
  change(make_change)
  if edit dragged is some(it) { make_change(edit it) }
  @draft = dragged
}

pub fn preview(changed: Project?) { @draft = changed }

// Only a toast that has a button can be taken down early, as this must be once it's untrue.
pub action promise_undo() {
  restart if running

  _ = await toasts.show_with_button(
    "Undo brings back the paddock that you had.",
    "OK",
    duration: 5s,
  )
}

// In the middle of a drag, this takes back just the drag.
pub fn go_back() {
  if @draft.take() is not none { return }
  promise_undo.stop()
  var earlier = copy @saved.value
  if @history.undo(edit earlier) { @saved.set(earlier) }
}

pub fn go_forward() {
  @draft = none
  var later = copy @saved.value
  if @history.redo(edit later) { @saved.set(later) }
}

// Once another tab has saved, an Undo or a drag here would erase its work.
fn start_afresh() {
  @history.clear()
  promise_undo.stop()
  @draft = none
}
