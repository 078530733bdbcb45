import test_tabs { css, open_tab }
import ./testing/page_readings { verdict }

with test_tabs

test "the help opens and closes" {
  tab = open_tab("/")
  tab.click("How it works")
  expect tab.is_visible("One line, many passes")
  expect tab.texts(css("dialog strong"))
    == ["Import a boundary", "Keep my work", "Export for the tractor"]
  expect tab.has_text(css("dialog"), "No real guidance screen has been tried")
  tab.press("escape")
  expect not tab.is_visible("One line, many passes")
}

test "the first screen's curve is too tight, and one click makes it drivable" {
  tab = open_tab("/")
  expect verdict(tab).ends_with("too tightly")
  tab.click("Ease the curve")
  expect verdict(tab) == "The machine can drive this"
}

test "the tables fit a laptop, and the page fits a phone" {
  tab = open_tab("/")
  tab.click(each("Compare", "Driving order"))
  expect not tab.overflows_horizontally(css(".compact"))
  tab.resize(390, 800)
  expect not tab.overflows_horizontally(css("html"))
}

test "clicking and typing at random breaks nothing" {
  set_time_limit(180s)
  open_tab("/").run_random_steps(60)
}
