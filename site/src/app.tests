import test_tabs { BrowserTab, css, open_tab }
import ./testing/page_readings { amount, verdict }
import ./testing/page_steps { suggest_layouts }

with test_tabs

test "the help opens and closes" {
  tab = open_tab("/")
  tab.click("How it works")
  expect tab.is_visible("One line, many passes")
  expect tab.texts(css("dialog strong"))
    == ["Import a boundary", "Keep my work", "Export for the tractor"]
  expect tab.has_text(css("dialog"), "No real guidance screen has been tried")
  tab.press("escape")
  expect not tab.is_visible("One line, many passes")
}

test "the first screen's curve is too tight, and one click makes it drivable" {
  tab = open_tab("/")
  expect verdict(tab).ends_with("too tightly")
  tab.click("Ease the curve")
  expect verdict(tab) == "The machine can drive this"
}

// The turns and the cost of the layout in Compare whose row starts with this.
fn compared(tab: BrowserTab, name: Str) -> (Text, Text) {
  rows = tab.texts(css(".comparison tbody tr:has(.name)"))
  row = rows.filter_map(it => it.strip_prefix("{name} ")).first() else panic("no such layout")
  [_, turns, _, _, cost] = row.words().list() else panic("a row has five numbers")
  (turns, cost)
}

test "each step of a first visit leads to a cheaper layout" {
  set_time_limit(120s)
  tab = open_tab("/")
  expect verdict(tab) == "15 passes bend too tightly" and amount(tab, "Turns") == 46.0
  expect compared(tab, "North to south Recommended").1 == "$729"

  tab.click("Ease the curve")
  expect tab.has_text(css(".verdict"), "The tightest bend is 28.8 m.")
  expect compared(tab, "Your line Recommended") == ("51", "$710")

  suggest_layouts(tab)
  expect compared(tab, "Straight 1 Recommended").1 == "$695"
  expect compared(tab, "Refined 1").1 == "$699"
}

test "the tables fit a laptop, and the page fits a phone" {
  tab = open_tab("/")
  tab.click(each("Compare", "Driving order"))
  expect not tab.overflows_horizontally(css(".compact"))
  tab.resize(390, 800)
  expect not tab.overflows_horizontally(css("html"))
}

test "clicking and typing at random breaks nothing" {
  set_time_limit(180s)
  open_tab("/").run_random_steps(60)
}
