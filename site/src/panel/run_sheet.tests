import test_tabs { BrowserTab, css }
import ../planning/layout { Job }
import ../planning/machine { Machine }
import ../project { Project }
import ../samples { Sample }
import ../testing/paddocks { rectangle }
import ../testing/page_readings { drawn }
import ../testing/page_steps { open_with }
import ../testing/projects { arched_project, plain_project }

fn rows(tab: BrowserTab) -> List<Text> { tab.texts(css(".run-sheet tbody tr:has(button)")) }

test "the list has each pass once, and a click shows the machine on it" with test_tabs {
  tab = open_with(Project { ..plain_project(), paddock: rectangle(300, 80) })
  tab.click("Driving order")
  expect rows(tab)[..4] == [
    "1 Left 2 E 260 m straight",
    "2 Left 1 W 260 m straight",
    "3 Master line E 260 m straight",
    "4 Right 1 W 260 m straight",
  ]
  [inner, outer] = rows(tab)[4..] else panic("two laps follow")
  expect inner.starts_with("5 Lap 2 ") and inner.ends_with(" 631 m 5.0 m")
  expect outer.starts_with("6 Lap 1 ") and outer.ends_with(" 711 m 5.0 m")

  tab.click("Left 1")
  expect drawn(tab, "sowing") == [[Point(280, 35), Point(150, 35)]]
}

fn entries_for(project: Project) -> List<Entry> {
  entries(Layout(Job(project.paddock, project.machine), project.guide))
}

test "the passes that are too tight are the ones marked" {
  marked = entries_for(arched_project()).filter(it => it.is_too_tight)
  expect marked.map(it => "{it.name}: {units.bend(it.bend)}").sorted()
    == ["Right 16: 17.7 m", "Right 17: 7.7 m", "Right 18: a corner"]
}

test "no two passes share a name" {
  names = entries_for(Sample.timber.project()).map(it => it.name)
  expect Set.of(names).size == names.size and names.has("Lap 1, part 2")
}

expect [Point(0, -1), Point(1, 1), Point(-1, 0)].map(compass_point) == ["N", "SE", "W"]

test "a pass is badged for its own trouble" with test_tabs {
  machine = Machine { width: 10.0, turning_radius: 9.0, laps: 1 }
  tab = open_with(Project { ..plain_project(), machine })
  tab.click("Driving order")

  // No pass can be driven onto, even the first. The lap can't be either, from the last of them.
  expect rows(tab).map(it => it.contains("No way in")) == List.filled(9, true)
  expect not rows(tab).any(it => it.contains("Too tight"))
}
