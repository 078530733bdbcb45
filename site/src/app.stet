import widgets/tooltips
import ./map/map { PaddockMap }
import ./panel/figures { Figures, VerdictCard }
import ./panel/settings { MachineFields }

view Page() {
  <div class="app">
    <header class="top">
      <h1>"Curved Passes"</h1>
      <p class="muted wide-only">"Bend one line, and see the whole paddock sown."</p>
    </header>
    <main>
      <section class="field" aria-label="Paddock"><PaddockMap/></section>
      <div class="panel">
        <MachineFields/>
        <VerdictCard/>
        <Figures/>
      </div>
    </main>
    <tooltips.Tooltips/>
  </div>
}
