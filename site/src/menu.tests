import test_tabs
import ./testing/page_readings { saved }
import ./testing/page_steps { choose, open_file, open_with }
import ./testing/projects { plain_project }

with test_tabs

test "a saved file opens again, and a damaged one changes nothing" {
  tab = open_with(plain_project())
  choose(tab, "Save to a file")
  text = tab.downloads()[0].text()
  choose(tab, "Example: Old timber")
  tab.click("Replace")

  open_file(tab, text.replace(`"laps":2`, `"laps":0`))
  expect tab.is_visible("That file isn't a paddock that this page saved.")
  expect saved(tab) == Project { ..Sample.timber.project(), machine: plain_project().machine }

  open_file(tab, text)
  expect saved(tab) == plain_project()
}
