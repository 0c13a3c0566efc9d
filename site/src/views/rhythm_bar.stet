// The rows of boxes, their settings, and the buttons that spill them.
import icons { Icon }
import ../music/rhythm { box_count, fastest_tempo, slowest_tempo }
import ../music/tuning { Pitch, Scale }
import ../sea/waters { narrowest_crack, widest_crack }
import ../state/playback
import ../state/selection
import ../state/tapping
import ../state/workbench
import ./rows { ChosenName, Rows }
import ./slider { Slider }

pub view RhythmBar() {
  <section class="panel rhythm" aria-label="Rhythm">
    <Rows/>
    <button class="spill" on.click={playback.spill()}>
      <Icon name={icons.play}/>"Spill the ducks"
    </button>
    <ChosenSettings/>
    <Transport/>
  </section>
}

view ChosenSettings() {
  <div class="settings own" role="group" aria-label="{selection.chosen.color.label}'s settings">
    <ChosenName/>
    <button
      class="ghost small"
      data-tip="Tap out a rhythm in time"
      data-tip-keys="T"
      on.click={tapping.tap(event.time_stamp)}
    >
      <Icon name={icons.pointer}/>"Tap"
    </button>
    <Slider
      label="Length"
      amount={selection.chosen.row.length}
      least={1}
      most={box_count}
      on.slide={selection.preview_chosen(it => it.row.length = value)}
    />
    <Slider
      label="Crack"
      amount={selection.chosen.crack}
      least={narrowest_crack}
      most={widest_crack}
      on.slide={selection.preview_chosen(it => it.crack = value)}
    />
    <label class="setting">
      "Pitch"
      <select
        class="compact"
        aria-label="Pitch"
        value={selection.chosen.pitch}
        on.change={selection.change_chosen(it => it.pitch = value)}
      >
        for pitch in Pitch.all { <option value={pitch.name}>{pitch.label}</option> }
      </select>
    </label>
  </div>
}

view Transport() {
  <div class="settings">
    <Slider
      label="Tempo"
      amount={workbench.chart.tempo}
      least={slowest_tempo}
      most={fastest_tempo}
      on.slide={workbench.preview(chart => chart.tempo = value)}
    />
    <label class="setting">
      "Scale"
      <select
        class="compact"
        aria-label="Scale"
        value={workbench.chart.scale}
        on.change={workbench.change(chart => chart.scale = value)}
      >
        for scale in Scale.all { <option value={scale.name}>{scale.label}</option> }
      </select>
    </label>
    <label class="setting">
      <input
        type="checkbox"
        role="switch"
        checked={playback.repeats}
        on.change={playback.set_repeats(checked)}
      />
      "Repeat"
    </label>
    <button
      class="ghost small pause"
      disabled={not playback.is_under_way and not playback.is_paused}
      on.click={playback.toggle_pause()}
    >
      if playback.is_paused {
        <Icon name={icons.play}/>"Resume"
      } else {
        <Icon name={icons.pause}/>"Pause"
      }
    </button>
  </div>
}
