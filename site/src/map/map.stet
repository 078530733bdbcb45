// The map, and the controls that float over it.
import page
import ../editor
import ./camera
import ./picture { Picture }

pub view PaddockMap() {
  task follow_size {
    await page.watch_rect("#map", found => if found is some(box) {
      camera.resize(box.width, box.height)
    })
  }

  <div class="map">
    <svg id="map" viewBox={camera.view_box} role="group" aria-label="Map of the paddock">
      <Picture paddock={editor.paddock} layout={editor.layout} pixel={camera.pixel}/>
    </svg>
  </div>
}
