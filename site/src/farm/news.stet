// Tells the farmer what an import did that isn't plain from the map.
import widgets/toasts
import ../units
import ./importing { Imported }

pub fn tell_loss(imported: Imported) {
  loss = imported.loss else return
  toasts.show(
    "The boundary was thinned to {imported.paddock.fence.size} corners. "
      + "That gave up {units.hectares(loss)} ha of ground ({units.whole(loss)} m²).",
    duration: 30s,
  )
}

// The next survey takes this down, so that it can't be mistaken for news of that one.
pub action tell_trees(news: Text?) {
  restart if running

  _ = await toasts.show_with_button(news else return, "OK", duration: 30s)
}
