// What the line on the map comes to.
import icons { Icon }
import ../editor
import ../planning/advice
import ../planning/layout { Layout }
import ../units { hectares, kilometers, percent }
import ./search { EaseButton }

pub view VerdictCard() {
  live is_drivable = editor.layout.verdict() == :drivable

  <div class="verdict" class.drivable={@is_drivable}>
    <Icon name={if @is_drivable { icons.circle_check } else { icons.triangle_alert }}/>
    <div role="status">
      <h2>{headline(editor.layout)}</h2>
      <p>{explanation(editor.layout)}</p>
      if editor.layout.skips_pocket {
        <p>
          <strong>"Some ground can't be reached."</strong>
          " Every gap into it is narrower than the machine, so it counts as missed."
        </p>
      }
    </div>
    if editor.layout.verdict() == :too_tight { <EaseButton/> }
  </div>
}

fn headline(layout: Layout) -> Text {
  match layout.verdict() {
    :drivable => "The machine can drive this"
    :too_tight => "{layout.tight_pass_count().with_noun("pass bends", "passes bend")} too tightly"
    :no_room => "{layout.blocked_turn_count().with_noun("turn has", "turns have")} no room"
    :no_way_in => "There's no way onto the first pass"
    :no_passes => "There's no room for a pass"
  }
}

fn explanation(layout: Layout) -> Text {
  match layout.verdict() {
    :no_room => "A wing would hit the fence or a tree. Try a wider turning strip."
    :no_way_in => "The machine would have to be backed in. Try a wider turning strip."
    :no_passes => "The turning strip takes up the paddock. Try fewer laps or a narrower machine."
    :drivable | :too_tight => about_bends(layout)
  }
}

fn about_bends(layout: Layout) -> Text {
  radius = layout.tightest_bend() else return ""
  if radius > units.widest_bend { return "Its passes are straight." }
  tightest = units.bend(radius)
  limit = layout.machine.bend_limit()
  why = if limit > layout.machine.turning_radius { " to keep its inner wing moving" } else { "" }
  "The tightest bend is {tightest}. The machine needs a radius of {units.entered(limit)}{why}."
}

pub view Figures() {
  live areas = editor.layout.areas
  live laps = editor.layout.lap_count()
  live passes = editor.layout.route.passes.size - @laps

  <dl class="figures">
    <Figure name="Distance" amount="{kilometers(editor.layout.route.length())} km">
      "{kilometers(editor.layout.route.lifted_length())} km not sowing"
    </Figure>
    <Figure name="Turns" amount="{editor.layout.route.turn_count()}">
      "{@passes.with_noun("pass", "passes")}, {@laps.with_noun("lap", "laps")}"
    </Figure>
    <Figure
      name="Seed sown twice"
      amount="{units.whole(advice.wasted_seed(editor.layout, editor.prices))} kg"
    >
      "on {hectares(@areas.doubled)} ha"
    </Figure>
    <Figure name="Covered" amount="{hectares(@areas.covered)} ha">
      "of {hectares(@areas.arable)} ha"
    </Figure>
    <Figure name="Missed" amount="{hectares(@areas.missed)} ha">
      "{percent(@areas.missed, @areas.arable)} of the ground"
    </Figure>
    <Figure name="Cost" amount="${advice.cost(editor.layout, editor.prices).with_commas()}">
      "driving and waste"
    </Figure>
  </dl>
}

view Figure(name: Str, amount: Str, children: view()) {
  <div><dt>{name}</dt><dd class="amount">{amount}</dd><dd>children()</dd></div>
}
