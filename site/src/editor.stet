// The project that's open, and the layout that follows from it.
import storage
import ./planning/layout { Job, Layout }
import ./project { Project }
import ./samples { Sample }

live saved = storage.slot("project", Sample.creek.project())

pub live project = @saved.value

// Each part has a name of its own, so that a change to one doesn't redo the work for the others.
pub live paddock = @project.paddock
pub live machine = @project.machine
pub live guide = @project.guide
pub live prices = @project.prices

pub live job = Frozen.of(Job(@paddock, @machine))
pub live layout = Frozen.of(Layout(@job, @guide))

pub fn change(make_change: fn(edit Project)) {
  var changed = copy @project
  make_change(edit changed)
  @saved.set(changed)
}
