// What the line on the map comes to.
import icons { Icon }
import ../editor
import ../planning/advice
import ../units { hectares, kilometers, percent }
import ../verdicts
import ./search { EaseButton }

pub view VerdictCard() {
  live is_drivable = editor.layout.verdict() == :drivable

  <div class="verdict" class.drivable={@is_drivable}>
    <Icon name={if @is_drivable { icons.circle_check } else { icons.triangle_alert }}/>
    <div role="status">
      <h2>{verdicts.headline(editor.layout)}</h2>
      <p>{verdicts.explanation(editor.layout)}</p>
      if editor.layout.skips_pocket {
        <p>
          <strong>"Some ground can't be reached."</strong>
          " Every gap into it is narrower than the machine, so it counts as missed."
        </p>
      }
    </div>
    if editor.layout.verdict() == :too_tight { <EaseButton/> }
  </div>
}

pub view Figures() {
  live areas = editor.layout.areas
  live laps = editor.layout.lap_count()
  live passes = editor.layout.route.passes.size - @laps

  <dl class="figures">
    <Figure name="Distance" amount="{kilometers(editor.layout.route.length())} km">
      "{kilometers(editor.layout.route.lifted_length())} km not sowing"
    </Figure>
    <Figure name="Turns" amount="{editor.layout.route.turn_count()}">
      "{@passes.with_noun("pass", "passes")}, {@laps.with_noun("lap", "laps")}"
    </Figure>
    <Figure
      name="Seed sown twice"
      amount="{units.whole(advice.wasted_seed(editor.layout, editor.prices))} kg"
    >
      "on {hectares(@areas.doubled)} ha"
    </Figure>
    <Figure name="Covered" amount="{hectares(@areas.covered)} ha">
      "of {hectares(@areas.arable)} ha"
    </Figure>
    <Figure name="Missed" amount="{hectares(@areas.missed)} ha">
      "{percent(@areas.missed, @areas.arable)} of the ground"
    </Figure>
    <Figure name="Cost" amount="${advice.cost(editor.layout, editor.prices).with_commas()}">
      "driving and waste"
    </Figure>
  </dl>
}

view Figure(name: Str, amount: Str, children: view()) {
  <div><dt>{name}</dt><dd class="amount">{amount}</dd><dd>children()</dd></div>
}
