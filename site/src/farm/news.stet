// Tells the farmer what an import did that isn't plain from the map.
import widgets/toasts
import ../units
import ./importing { Imported }
import ./keeping { TreeChanges }

pub fn tell_loss(imported: Imported) {
  loss = imported.loss else return
  toasts.show(
    "The boundary was thinned to {imported.paddock.fence.size} corners. "
      + "That gave up {units.hectares(loss)} ha of ground ({units.whole(loss)} m²).",
    duration: 30s,
  )
}

// The next survey takes this down, so that it can't be mistaken for news of that one.
pub action tell_trees(changes: TreeChanges) {
  restart if running

  _ = await toasts.show_with_button(tree_news(changes) else return, "OK", duration: 30s)
}

// It's none if no tree was grown or planted.
fn tree_news(changes: TreeChanges) -> Text? {
  parts = [(changes.grown, "grown"), (changes.planted, "planted")]
    .filter(((count, _)) => count > 0)
    .map(((count, verb)) => "{count.with_noun("tree was", "trees were")} {verb}")
  if parts.is_empty() { return none }
  "{parts.join(" and ")} to cover the boundary's holes."
}
