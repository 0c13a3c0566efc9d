// The page's title, the open sea's name, and the buttons that act on the whole chart.
import icons { Icon }
import ../state/audio
import ../state/history
import ../state/links
import ../state/locker
import ../state/seas
import ./help { Help }
import ./sea_menu { SeaMenu }

pub view Masthead() {
  <header class="masthead">
    <hgroup>
      <h1>"Ducks on the Gyre"</h1>
      <p class="sea-name" title={seas.shown_name}>{seas.shown_name}</p>
      <p class="tagline">"Spill a rhythm into the sea, and hear it unravel with every lap."</p>
    </hgroup>
    <div class="actions">
      <Volume/>
      <SeaMenu/>
      <button class="ghost" on.click={links.copy_link()}><Icon name={icons.link}/>"Share"</button>
      <button
        class="ghost icon"
        aria-label="Undo"
        data-tip="Undo"
        disabled={not history.can_undo}
        on.click={history.step_back()}
      >
        <Icon name={icons.undo_2}/>
      </button>
      <button
        class="ghost icon"
        aria-label="Redo"
        data-tip="Redo"
        disabled={not history.can_redo}
        on.click={history.step_forward()}
      >
        <Icon name={icons.redo_2}/>
      </button>
      <Help/>
    </div>
    if locker.has_unsaved_changes {
      <p class="alert danger" role="alert">
        "This browser won't save your latest changes, so they'll be lost when the page closes. "
        "Delete a sea to make room, or keep a link from Share."
      </p>
    }
  </header>
}

view Volume() {
  <label class="setting">
    <Icon name={if audio.volume_percent == 0 { icons.volume_x } else { icons.volume_2 }}/>
    <input
      type="range"
      aria-label="Volume"
      min="0"
      max="100"
      value={audio.volume_percent}
      on.input={audio.set_volume(value)}
    />
  </label>
}
