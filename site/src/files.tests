import test_tabs { css }
import ./testing/page_readings { saved, view_box }
import ./testing/page_steps { open_with, saved_file_input }
import ./testing/projects { plain_project }

with test_tabs

test "Undo brings back the paddock that an example replaced, and shows it" {
  tab = open_with(plain_project())
  before = view_box(tab)
  tab.click("Paddock")
  tab.click("Example: Dogleg")
  tab.click("Replace")
  expect saved(tab) == Project { ..Sample.dogleg.project(), machine: plain_project().machine }
  expect view_box(tab) != before
  tab.click("Undo")
  expect saved(tab) == plain_project() and view_box(tab) == before
}

test "a saved file opens again, and a damaged one changes nothing" {
  tab = open_with(plain_project())
  tab.click("Paddock")
  tab.click("Save to a file")
  text = tab.downloads()[0].text()
  tab.click("Paddock")
  tab.click("Example: Old timber")
  tab.click("Replace")

  tab.add_file("bad.json", "application/json", text.replace(`"laps":2`, `"laps":0`).bytes)
  tab.type(css(saved_file_input), "bad.json")
  expect tab.is_visible("That file isn't a paddock that this page saved.")
  expect saved(tab) == Project { ..Sample.timber.project(), machine: plain_project().machine }

  tab.add_file("good.json", "application/json", text.bytes)
  tab.type(css(saved_file_input), "good.json")
  expect saved(tab) == plain_project()
}
