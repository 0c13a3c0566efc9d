// The row of boxes, and the buttons that spill it.
import icons { Icon }
import ../state/audio
import ../state/playback
import ../state/workbench
import ./ducks { RubberDuck }

pub view RhythmBar() {
  <section class="panel rhythm" aria-label="Rhythm">
    <button class="spill" on.click={playback.spill()}>
      <Icon name={icons.play}/>"Spill the ducks"
    </button>
    <div class="boxes">
      for i, has_duck in workbench.chart.rhythm key i { <RhythmBox index={i} has_duck={has_duck}/> }
    </div>
    <Transport/>
  </section>
}

view RhythmBox(index: Int, has_duck: Bool) {
  <button
    class="plain box"
    class.playing={playback.playing_box == index}
    aria-label="Box {index + 1}"
    aria-pressed={has_duck}
    on.click={workbench.change(chart => chart.rhythm[index] = not chart.rhythm[index])}
  >
    if has_duck {
      <svg viewBox="-17 -20 36 34" aria-hidden="true"><RubberDuck/></svg>
    }
  </button>
}

view Transport() {
  <div class="transport">
    <label class="setting">
      <Icon name={if audio.volume_percent == 0 { icons.volume_x } else { icons.volume_2 }}/>
      <input
        type="range"
        aria-label="Volume"
        min="0"
        max="100"
        value={audio.volume_percent}
        on.input={audio.set_volume(value)}
      />
    </label>
    <label class="setting">
      <input
        type="checkbox"
        role="switch"
        checked={playback.repeats}
        on.change={playback.set_repeats(checked)}
      />
      "Repeat"
    </label>
    <button
      class="ghost small pause"
      disabled={not playback.is_under_way}
      on.click={playback.toggle_pause()}
    >
      if playback.is_paused {
        <Icon name={icons.play}/>"Resume"
      } else {
        <Icon name={icons.pause}/>"Pause"
      }
    </button>
  </div>
}
