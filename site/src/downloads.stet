// The two files that the page saves.
import browser
import json
import widgets/toasts
import ./editor
import ./farm/exporting
import ./map/sketch

pub fn save_paddock() {
  Files.download(File([json.encode(editor.project)], "paddock.json"))
}

pub fn export_layout() {
  if sketch.is_drawing {
    return toasts.show("There's no layout on the map while a fence is being drawn.", kind: :error)
  }

  layout = exporting.exported(editor.paddock, editor.layout) catch refusal {
    return toasts.show(refusal.reason, kind: :error)
  }

  Files.download(File([layout.geojson()], "paddock.geojson", type: "application/geo+json"))
}
