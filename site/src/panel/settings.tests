import test_tabs { BrowserTab, css, role }
import ../testing/page_readings { figures, saved }
import ../testing/page_steps { enter, open_with }
import ../testing/projects { plain_project }

with test_tabs

fn complaint(tab: BrowserTab) -> Text { tab.texts(role(:alert)).join(" ") }

test "a number that's refused gets its field's range, and changes nothing" {
  set_time_limit(120s)
  (field, typed, range) = each(
    ("Width (m)", "41", "Enter a width from 3 to 40 m."),
    ("Turning radius (m)", "70", "Enter a radius from 2 to 60 m."),
    ("Strip (laps)", "7", "Enter a whole number from 1 to 6."),
    ("Seed rate (kg/ha)", "-1", "Enter a number from 0 to 100,000."),
  )

  tab = open_with(plain_project())
  before = figures(tab)
  tab.click("Prices")
  tab.type(field, typed)
  if each(true, false) { tab.press("enter") } else { tab.click(css("h1")) }
  expect complaint(tab).starts_with(field) and complaint(tab).contains(range)
  expect figures(tab) == before and saved(tab) == plain_project()
  tab.click("Dismiss")
  expect complaint(tab) == ""
}

// The two numbers in "from 3 to 40", without their commas.
fn range_in(message: Str) -> (F64, F64)? {
  words = (try message.cut_text(" from ").1).words().list()
  [low, "to", high, ..] = words else return none
  (try read_limit(low), try read_limit(high))
}

fn read_limit(word: Str) -> F64? {
  (word.strip_suffix(".") else word).replace(",", "").to_float()
}

test "every field's message gives just the range that it takes, whatever it refused" {
  set_time_limit(120s)
  tab = open_with(plain_project())
  tab.click("Prices")
  fields = tab.texts(css(".fields label:has(input)"))
  expect fields.size == 8
  field = fields[each(0..fields.size)]
  enter(tab, field, "-5")
  (low, high) = range_in(complaint(tab)) else panic("the message gives no range")
  for limit in [low, high] {
    enter(tab, field, "{limit}")
    expect complaint(tab) == ""
  }

  before = saved(tab)
  expect before != plain_project()
  for typed in ["{low - 0.01}", "{high + 0.01}", "{high + 1.0}", "200,000", "1,000,000", "wide"] {
    enter(tab, field, typed)
    expect complaint(tab).starts_with(field) and range_in(complaint(tab)) == (low, high)
    expect saved(tab) == before
  }
}
