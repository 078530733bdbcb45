import test_tabs { BrowserTab, css, open_tab }
import ./testing/exports { read_back }
import ./testing/farm_maps { shape }
import ./testing/page_readings { amount, figure, layout_rows, verdict }
import ./testing/page_steps { download, import_map, suggest_layouts }

with test_tabs

test "the help opens and closes" {
  tab = open_tab("/")
  tab.click("How it works")
  expect tab.is_visible("One line, many passes")
  expect tab.texts(css("dialog strong"))
    == ["Import a boundary", "Keep my work", "Export for the tractor"]
  expect tab.has_text(css("dialog"), "No real guidance screen has been tried")
  tab.press("escape")
  expect not tab.is_visible("One line, many passes")
}

test "the first screen's curve is too tight, and one click makes it drivable" {
  tab = open_tab("/")
  expect verdict(tab).ends_with("too tightly")
  tab.click("Ease the curve")
  expect verdict(tab) == "The machine can drive this"
}

// The turns and the cost of the layout in Compare whose row starts with this.
fn compared(tab: BrowserTab, name: Str) -> (Text, Text) {
  row = layout_rows(tab).filter_map(it => it.strip_prefix("{name} ")).first()
    else panic("no such layout")
  [_, turns, _, _, cost] = row.words().list() else panic("a row has five numbers")
  (turns, cost)
}

test "each step of a first visit leads to a cheaper layout" {
  set_time_limit(120s)
  tab = open_tab("/")
  expect verdict(tab) == "15 passes bend too tightly" and amount(tab, "Turns") == 46.0
  expect compared(tab, "North to south Recommended").1 == "$729"

  tab.click("Ease the curve")
  expect tab.has_text(css(".verdict"), "The tightest bend is 28.8 m.")
  expect compared(tab, "Your line Recommended") == ("51", "$710")

  suggest_layouts(tab)
  expect compared(tab, "Straight 1 Recommended").1 == "$695"
  expect compared(tab, "Refined 1").1 == "$699"
}

test "the example in README.md runs as shown" {
  set_time_limit(120s)
  boundary = "[[[142,-36.5],[142.006,-36.5],[142.005,-36.503],[142,-36.5035],[142,-36.5]]]"
  tab = open_tab("/")
  import_map(tab, shape("Polygon", boundary))
  expect verdict(tab) == "The machine can drive this"
  expect figure(tab, "Covered").ends_with("of 17.65 ha")
  tab.click("Keep this line")
  tab.click("Handle 2")
  for _ in 0..2 { tab.press("shift+down") }

  suggest_layouts(tab)
  expect layout_rows(tab) == [
    "Layout 1 12.6 22 7 0.46 $402",
    "Straight 1 Recommended 12.9 23 7 0.15 $318",
    "Refined 1 13.0 25 17 0.17 $335",
    "Your line 13.2 25 17 0.27 $369",
  ]

  tab.click("Straight 1")
  expect figure(tab, "Turns").ends_with("22 passes, 2 laps") and amount(tab, "Covered") == 17.49
  kinds = read_back(download(tab) else panic("it can be driven")).map(it => it.kind)
  expect kinds == ["fence", "master"] + List.filled(22, Text("pass")) + List.filled(2, Text("lap"))
}

test "the tables fit a laptop, and the page fits a phone" {
  tab = open_tab("/")
  tab.click(each("Compare", "Driving order"))
  expect not tab.overflows_horizontally(css(".compact"))
  tab.resize(390, 800)
  expect not tab.overflows_horizontally(css("html"))
}

test "clicking and typing at random breaks nothing" {
  set_time_limit(180s)
  open_tab("/").run_random_steps(60)
}
