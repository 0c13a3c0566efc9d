import icons { Icon }
import widgets/dialog
import widgets/shortcuts
import ../sea/flotilla { max_in_sight }
import ../state/commands

pub view Help() {
  var is_open = false

  <button class="ghost icon" aria-label="Help" data-tip="Help" on.click={@is_open = true}>
    <Icon name={icons.life_buoy}/>
  </button>
  if @is_open {
    <dialog.Dialog class="help" aria-label="How to play" on.close={@is_open = false}>
      <header class="row">
        <h2>"How to play"</h2>
        <button class="ghost icon end" aria-label="Close" on.click={@is_open = false}>
          <Icon name={icons.x}/>
        </button>
      </header>
      <div class="halves">
        <Instructions/>
        <div>
          <shortcuts.Sheet commands={commands.all}/>
          <p class="hint">
            "Tab reaches each thing in the sea. Enter selects it, and the arrows move it. "
            "After them comes a cursor to draw with. Enter puts it down, and lifts it again."
          </p>
        </div>
      </div>
    </dialog.Dialog>
  }
}

view Instructions() {
  <ol>
    <li>
      <strong>"Make a rhythm. "</strong>
      "Click the boxes, or press Tap in time, and then spill the ducks."
    </li>
    <li>
      <strong>"Paint the sea. "</strong>
      "A loop becomes a swirl that turns the way you drew it, and a line becomes a stream."
    </li>
    <li>
      <strong>"String chimes. "</strong>
      "Each one rings once for every duck that crosses it. Click a buoy to tune it."
    </li>
    <li>
      <strong>"Add containers. "</strong>
      "Each has its own row, length, crack and pitch. Click one, or its row, to choose it."
    </li>
    <li>
      <strong>"Listen to it unravel. "</strong>
      "Ducks leave the crack in slightly different lanes, and inner lanes circle sooner."
    </li>
    <li>
      <strong>"Ask the trial ducks. "</strong>
      "“Holds” is how many laps go by before the fastest duck has gained a whole box on the slowest."
    </li>
    <li>
      <strong>"Tidy up. "</strong>
      "Use the net, or collect them all. With {max_in_sight} ducks in sight, one is collected for each that's spilled."
    </li>
  </ol>
}
