// The question that's asked before a paddock is replaced.
import json
import test_tabs { BrowserTab, css, open_tab }
import ./pages { enter, saved }
import ./project { Project }
import ./samples { Sample }

with test_tabs

const choices: List<Text> = ["Save to a file first", "Replace", "Cancel"]

fn is_asking(tab: BrowserTab) -> Bool { tab.texts(css("dialog button")) == choices }

fn choose(tab: BrowserTab, item: Str) {
  tab.click("Paddock")
  tab.click(item)
}

fn open_file(tab: BrowserTab, text: Str) {
  tab.add_file("paddock.json", "application/json", text.bytes)
  tab.type(css("input[type=file]"), "paddock.json")
}

test "an example doesn't replace a paddock that has a new tree, until it's been saved" {
  tab = open_tab("/")
  tab.click("Trees")
  tab.click("Add a tree")
  mine = saved(tab)
  expect mine.paddock.trees.size == 3
  choose(tab, "Example: Dogleg")
  expect is_asking(tab)
  tab.click("Cancel")
  tab.reload()
  expect saved(tab) == mine and tab.count(css(".tree")) == 3 and tab.downloads().is_empty()

  choose(tab, "Example: Dogleg")
  tab.click("Save to a file first")
  expect tab.downloads().map(it => json.try_decode<Project>(it.text())) == [some(mine)]
  expect saved(tab) == Sample.dogleg.project() and not is_asking(tab)
  tab.click("Undo")
  expect saved(tab) == mine
}

test "another width is no reason to ask, but a moved handle is" {
  set_time_limit(120s)
  tab = open_tab("/")
  enter(tab, "Width (m)", "12")
  choose(tab, "Example: Dogleg")
  expect not is_asking(tab) and saved(tab).paddock == Sample.dogleg.project().paddock
  tab.press_in("Handle 1", "left")
  mine = saved(tab)

  choose(tab, "Draw a new paddock")
  expect is_asking(tab) and not tab.is_visible("Close the fence")
  tab.press("escape")
  open_file(tab, `{"paddock":1}`)
  expect not is_asking(tab) and tab.is_visible("That file isn't a paddock that this page saved.")
  open_file(tab, json.encode(Sample.timber.project()))
  expect is_asking(tab) and saved(tab) == mine
  tab.click("Replace")
  expect saved(tab) == Sample.timber.project() and tab.downloads().is_empty()
}
