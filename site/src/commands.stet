// The keyboard shortcuts.
import widgets/shortcuts { Command }
import ./editor
import ./map/camera
import ./map/sketch
import ./map/tools { Tool }

pub type Action = undo | redo | use_tool(Tool) | remove | cancel | fit

pub const all: List<Command<Action>> = [
  Command { id: :use_tool(:line), label: "Edit the line", keys: "l" },
  Command { id: :use_tool(:fence), label: "Edit the fence", keys: "f" },
  Command { id: :use_tool(:trees), label: "Edit the trees", keys: "t" },
  Command { id: :remove, label: "Remove what's selected", keys: "delete" },
  Command { id: :cancel, label: "Cancel", keys: "escape" },
  Command { id: :fit, label: "Show the whole paddock", keys: "0" },
  Command { id: :undo, label: "Undo", keys: "mod+z" },
  Command { id: :redo, label: "Redo", keys: "mod+shift+z" },
]

// A Mac's Delete key is a Backspace.
const backspace = Command { id: Action.remove, label: "Remove what's selected", keys: "backspace" }

var listener = shortcuts.Listener()

pub fn press(event: KeyEvent) {
  chosen = @listener.press(event, all + [backspace]) else return

  // Undo can't bring back a fence that's half drawn, so a stray key mustn't end the drawing.
  if sketch.is_drawing and (chosen is :use_tool(_) or event.in_text_field) { return }
  match chosen {
    :undo => undo()
    :redo => redo()
    :use_tool(tool) => tools.use_tool(tool)
    :remove => tools.remove_selected()
    :cancel => tools.cancel()
    :fit => camera.fit()
  }
}

pub fn undo() {
  if sketch.is_drawing { return sketch.take_back() }
  previous = copy editor.paddock.fence
  editor.go_back()
  camera.keep_in_view(previous)
}

pub fn redo() {
  if sketch.is_drawing { return }
  previous = copy editor.paddock.fence
  editor.go_forward()
  camera.keep_in_view(previous)
}
