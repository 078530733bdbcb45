import ../geometry/polygon
import ../planning/layout { Job, Layout }
import ../testing/paddocks { some_case }

test "the patches come to the areas that were measured, even if each is a speck" (seed: u32) {
  set_time_limit(120s)
  case = some_case(seed, 1200.0, 3.0)
  layout = Layout(Job(case.paddock, case.machine), case.line)
  missed = outlines(layout.coverage, row => row.gaps).sum(polygon.area)
  doubled = outlines(layout.coverage, row => row.overlaps).sum(polygon.area)
  expect missed.is_near(layout.areas.missed, 100.0 + 0.01 * missed)
  expect doubled.is_near(layout.areas.doubled, 100.0 + 0.01 * doubled)
}
