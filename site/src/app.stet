import ./map/map { PaddockMap }

view Page() {
  <div class="app">
    <header class="top">
      <h1>"Curved Passes"</h1>
      <p class="muted wide-only">"Bend one line, and see the whole paddock sown."</p>
    </header>
    <main>
      <section class="field" aria-label="Paddock"><PaddockMap/></section>
    </main>
  </div>
}
