// The buttons that ask the page for a better line.
import icons { Icon }
import worker
import widgets/toasts
import ../editor
import ../planning/advice { Prices }
import ../planning/guide { Guide }
import ../planning/layout { Job }
import ../planning/suggestions
import ../project { Kept, max_kept }

pub view EaseButton() {
  <button class="primary small" on.click={ease()}>"Ease the curve"</button>
}

fn ease() {
  line = suggestions.eased(editor.guide, editor.job)
    else return toasts.show("This line can't be eased. Try removing a handle.", kind: :warning)
  editor.change(it => it.guide = line)
}

pub view SuggestButton() {
  <button
    disabled={suggest.running or editor.project.kept.size > max_kept - 2}
    aria-busy={suggest.running}
    on.click={suggest()}
  >
    if suggest.running { "Trying lines…" } else { <Icon name={icons.sparkles}/>"Suggest layouts" }
  </button>
}

action suggest() {
  skip if running

  (line, paddock, machine, prices) =
    (copy editor.guide, copy editor.paddock, editor.machine, editor.prices)
  answer = await worker.run(() => search(line, Job(paddock, machine), prices))
  found = answer else return toasts.show("The search couldn't be run.", kind: :error)
  if (paddock, machine, prices) != (editor.paddock, editor.machine, editor.prices) {
    return toasts.show("Things changed during the search, so ask again.", kind: :warning)
  }

  if found.is_empty() {
    return toasts.show("No drivable line was found. Try another number of laps.", kind: :warning)
  }

  editor.change_in_background(it => {
    for kept in found { it.keep(kept.name, kept.guide) }
  })
}

fn search(line: Guide, job: Job, prices: Prices) -> List<Kept> {
  [
    suggestions.best_straight(job, prices).map(guide => Kept { name: "Straight", guide }),
    suggestions.refined(line, job, prices).map(guide => Kept { name: "Refined", guide }),
  ].filter_map(it => it)
}
