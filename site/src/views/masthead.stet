// The page's title, and the buttons that act on the whole chart.
import icons { Icon }
import widgets/menus
import ../sea/presets { Preset }
import ../state/audio
import ../state/links
import ../state/playback
import ../state/workbench
import ./help { Help }

pub view Masthead() {
  <header class="masthead">
    <hgroup>
      <h1>"Ducks on the Gyre"</h1>
      <p>"Spill a rhythm into the sea, and hear it unravel with every lap."</p>
    </hgroup>
    <div class="actions">
      <Volume/>
      <SeaMenu/>
      <button class="ghost" on.click={links.copy_link()}><Icon name={icons.link}/>"Share"</button>
      <button
        class="ghost icon"
        aria-label="Undo"
        data-tip="Undo"
        disabled={not workbench.can_undo}
        on.click={workbench.step_back()}
      >
        <Icon name={icons.undo_2}/>
      </button>
      <button
        class="ghost icon"
        aria-label="Redo"
        data-tip="Redo"
        disabled={not workbench.can_redo}
        on.click={workbench.step_forward()}
      >
        <Icon name={icons.redo_2}/>
      </button>
      <Help/>
    </div>
  </header>
}

view Volume() {
  <label class="setting">
    <Icon name={if audio.volume_percent == 0 { icons.volume_x } else { icons.volume_2 }}/>
    <input
      type="range"
      aria-label="Volume"
      min="0"
      max="100"
      value={audio.volume_percent}
      on.input={audio.set_volume(value)}
    />
  </label>
}

view SeaMenu() {
  <menus.Menu class="ghost">
    view label() { <Icon name={icons.map}/>"Seas" }
    for preset in Preset.all {
      <menus.MenuItem aria-label={preset.label} on.click={choose(preset)}>
        <span class="preset">{preset.label}<small class="hint">{preset.blurb}</small></span>
      </menus.MenuItem>
    }
  </menus.Menu>
}

fn choose(preset: Preset) {
  workbench.leave_link()
  playback.visit(preset.chart())
}
