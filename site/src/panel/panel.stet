// Everything beside the map.
import widgets/tabs
import ./comparison { Comparison }
import ./figures { Figures, VerdictCard }
import ./run_sheet { RunSheet }
import ./settings { MachineFields, PriceFields }

table Topic | title: Str {
  compare   | "Compare"
  order     | "Driving order"
  prices    | "Prices"
}

pub view Panel() {
  var topic = Topic.compare

  <div class="panel">
    <MachineFields/>
    <VerdictCard/>
    <Figures/>
    <tabs.Tabs
      id="topics"
      aria-label="Details"
      items={Topic.all}
      selected={@topic}
      on.select={@topic = value}
    >
      view label(it) { {it.title} }
    </tabs.Tabs>
    <tabs.Panel id="topics">
      match @topic {
        :compare => <Comparison/>
        :order => <RunSheet/>
        :prices => <PriceFields/>
      }
    </tabs.Panel>
  </div>
}
