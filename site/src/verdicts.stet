// All the words for a layout's verdict: on its card, in Compare, and when an export is refused.
import ./planning/layout { Layout, Verdict }
import ./units

// `badge` marks a layout in Compare. `summary` is a sentence without its full stop.
pub data Fault { badge: Str, summary: Str }

pub table fault(verdict: Verdict) -> Fault? {
  :drivable  => none
  :too_tight => Fault { badge: "Too tight", summary: "A pass bends too tightly" }
  :no_room   => Fault { badge: "No room to turn", summary: "There's no room to turn" }
  :no_way_in => Fault { badge: "No room to turn", summary: "There's no way onto the first pass" }
  :no_passes => Fault { badge: "No passes", summary: "There's no room for a pass" }
}

// A fault that can be counted gets its count.
pub fn headline(layout: Layout) -> Text {
  match layout.verdict() {
    :too_tight => "{layout.tight_pass_count().with_noun("pass bends", "passes bend")} too tightly"
    :no_room => "{layout.blocked_turn_count().with_noun("turn has", "turns have")} no room"
    other => fault(other)?.summary else "The machine can drive this"
  }
}

pub fn explanation(layout: Layout) -> Text {
  match layout.verdict() {
    :no_room => "A wing would hit the fence or a tree. Try a wider turning strip."
    :no_way_in => "The machine would have to be backed in. Try a wider turning strip."
    :no_passes => "The turning strip takes up the paddock. Try fewer laps or a narrower machine."
    :drivable | :too_tight => about_bends(layout)
  }
}

fn about_bends(layout: Layout) -> Text {
  radius = layout.tightest_bend() else return ""
  if radius > units.widest_bend { return "Its passes are straight." }
  tightest = units.bend(radius)
  limit = layout.machine.bend_limit()
  why = if limit > layout.machine.turning_radius { " to keep its inner wing moving" } else { "" }
  "The tightest bend is {tightest}. The machine needs a radius of {units.entered(limit)}{why}."
}
