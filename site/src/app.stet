import icons { Icon }
import widgets/toasts
import widgets/tooltips
import ./commands
import ./editor
import ./farm/chooser { BoundaryChooser }
import ./help { HelpButton }
import ./map/map { PaddockMap }
import ./menu { PaddockMenu }
import ./panel/panel { Panel }
import ./panel/settings { Refusals }
import ./replacing { ReplaceQuestion }

view Page() {
  <div class="app" on.keydown={commands.press(event)}>
    <TopBar/>
    <main>
      <section class="field" aria-label="Paddock"><PaddockMap/></section>
      <Panel/>
    </main>
    <BoundaryChooser/>
    <ReplaceQuestion/>
    <Refusals/>
    <toasts.ToastList/>
    <tooltips.Tooltips/>
  </div>
}

view TopBar() {
  <header class="top">
    <h1>"Curved Passes"</h1>
    <p class="muted wide-only">"Bend one line, and see the whole paddock sown."</p>
    <div class="actions">
      <PaddockMenu/>
      <button
        class="ghost icon"
        aria-label="Undo"
        data-tip="Undo"
        disabled={not editor.history.can_undo()}
        on.click={commands.undo()}
      >
        <Icon name={icons.undo_2}/>
      </button>
      <button
        class="ghost icon"
        aria-label="Redo"
        data-tip="Redo"
        disabled={not editor.history.can_redo()}
        on.click={commands.redo()}
      >
        <Icon name={icons.redo_2}/>
      </button>
      <HelpButton/>
    </div>
  </header>
}
