import test_tabs { BrowserTab, role }
import ../pages { enter, figures, open_with, plain_project, saved }

with test_tabs

fn complaint(tab: BrowserTab) -> Text { tab.texts(role(:alert)).join(" ") }

test "a number that's refused gets its field's range, and changes nothing" {
  (field, typed, range) = each(
    ("Width (m)", "41", "3 to 40 m"),
    ("Turning radius (m)", "70", "2 to 60 m"),
    ("Strip (laps)", "7", "1 to 6"),
    ("Seed rate (kg/ha)", "-1", "0 to 100,000"),
  )

  tab = open_with(plain_project())
  before = figures(tab)
  tab.click("Prices")
  enter(tab, field, typed)
  expect complaint(tab).starts_with(field) and complaint(tab).contains(range)
  expect figures(tab) == before and saved(tab) == plain_project()
}
