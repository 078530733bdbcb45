// Explains the map, for someone who has never driven a seeder.
import icons { Icon }
import widgets/dialog
import widgets/shortcuts
import ./commands

pub view HelpButton() {
  var is_open = false

  <button
    class="ghost icon"
    aria-label="How it works"
    data-tip="How it works"
    on.click={@is_open = true}
  >
    <Icon name={icons.info}/>
  </button>
  if @is_open {
    <dialog.Dialog aria-label="About this page" on.close={@is_open = false}>
      <h2 tabindex="-1" autofocus>"One line, many passes"</h2>
      <p>
        "A guided seeder repeats one master line, a width at a time. Inside a bend, each pass is "
        "one width tighter than the last. So a gentle curve here can be an impossible corner at "
        "the far side of the paddock. Those are marked in red."
      </p>
      <p>
        "Passes stop at the turning strip, which is sown last. One that meets it at a slant sows "
        "a blue wedge twice, and misses a brown one. One that runs right along its edge is sown "
        "whole, unless you lift late, when it would sow nothing new. Turns are driven forward, and "
        "have to keep both wings off the fence and the trees."
      </p>
      <p>
        "If every gap into a pocket is narrower than the machine, as behind a dam, it isn't sown "
        "and counts as missed. If a tenth of the paddock or more is shut off in one part, the "
        "layout is turned down instead."
      </p>
      <p>
        <strong>"Import a boundary"</strong> ", in the Paddock menu, opens a GeoJSON map in "
        "longitude and latitude on WGS 84. Each polygon is a paddock, and its holes and points "
        "become trees. A boundary that was recorded by driving round is thinned from the inside, "
        "and the page says how much ground that gave up."
      </p>
      <p>
        <strong>"Keep my work"</strong> " is offered when you import a boundary within 100 m of "
        "a paddock that was imported before. It takes the new fence, and leaves your trees, line "
        "and kept layouts where they are on the ground, even outside the fence. The file's points "
        "aren't planted. If none of your trees covers a hole, one grows by up to 2 m to do so, or "
        "else the hole gets a new tree."
      </p>
      <p>
        <strong>"Export for the tractor"</strong>
        " saves the fence, the trees, the master line and "
        "each pass and lap as GeoJSON, in driving order and without the turns. It needs an "
        "imported paddock, and a layout that the machine can drive. No real guidance screen has "
        "been tried with it, so check the line on yours before you sow."
      </p>
      <p>
        "The arrow keys move what's selected by 1 m, or by 10 m with Shift. With nothing selected, "
        "as after Escape, they pan the map. Undo goes back through any number of changes, until "
        "the page is reloaded or something is changed in another tab."
      </p>
      <shortcuts.Sheet commands={commands.all}/>
      <footer><button on.click={@is_open = false}>"Close"</button></footer>
    </dialog.Dialog>
  }
}
