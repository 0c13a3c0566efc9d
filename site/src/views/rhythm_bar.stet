// The row of boxes, and the buttons that spill it.
import icons { Icon }
import ../music/rhythm { box_count, fastest_tempo, slowest_tempo }
import ../music/tuning { Pitch, Scale }
import ../sea/waters { narrowest_crack, widest_crack }
import ../state/playback
import ../state/tapping
import ../state/workbench
import ./ducks { RubberDuck }
import ./slider { Slider }

pub view RhythmBar() {
  <section class="panel rhythm" aria-label="Rhythm">
    <button class="spill" on.click={playback.spill()}>
      <Icon name={icons.play}/>"Spill the ducks"
    </button>
    <div class="boxes">
      for i, has_duck in workbench.chosen.row.boxes key i {
        <RhythmBox index={i} has_duck={has_duck}/>
      }
    </div>
    <Transport/>
  </section>
}

view RhythmBox(index: Int, has_duck: Bool) {
  <button
    class="plain box"
    class.playing={playback.playing_boxes[Int(workbench.chosen.color)] == index}
    class.listening={tapping.open_box == index}
    aria-label="Box {index + 1}"
    aria-pressed={has_duck}
    disabled={index >= workbench.chosen.row.length}
    on.click={workbench.change(
      chart => workbench.in_chosen(edit chart, it => it.row.boxes[index] = not it.row.boxes[index])
    )}
  >
    if has_duck {
      <svg viewBox="-17 -20 36 34" aria-hidden="true"><RubberDuck/></svg>
    }
  </button>
}

view Transport() {
  <div class="transport">
    <button
      class="ghost small"
      data-tip="Tap out a rhythm in time"
      data-tip-keys="T"
      on.click={tapping.tap(event.time_stamp)}
    >
      <Icon name={icons.pointer}/>"Tap"
    </button>
    <PhraseSettings/>
    <label class="setting">
      <input
        type="checkbox"
        role="switch"
        checked={playback.repeats}
        on.change={playback.set_repeats(checked)}
      />
      "Repeat"
    </label>
    <button
      class="ghost small pause"
      disabled={not playback.is_under_way and not playback.is_paused}
      on.click={playback.toggle_pause()}
    >
      if playback.is_paused {
        <Icon name={icons.play}/>"Resume"
      } else {
        <Icon name={icons.pause}/>"Pause"
      }
    </button>
  </div>
}

view PhraseSettings() {
  <Slider
    label="Tempo"
    amount={workbench.chart.tempo}
    least={slowest_tempo}
    most={fastest_tempo}
    on.slide={workbench.preview(chart => chart.tempo = value)}
  />
  <Slider
    label="Length"
    amount={workbench.chosen.row.length}
    least={1}
    most={box_count}
    on.slide={workbench.preview(
      chart => workbench.in_chosen(edit chart, it => it.row.length = value)
    )}
  />
  <Slider
    label="Crack"
    amount={workbench.chosen.crack}
    least={narrowest_crack}
    most={widest_crack}
    on.slide={workbench.preview(chart => workbench.in_chosen(edit chart, it => it.crack = value))}
  />
  <label class="setting">
    "Pitch"
    <select
      class="compact"
      aria-label="Pitch"
      value={workbench.chosen.pitch}
      on.change={workbench.change(chart => workbench.in_chosen(edit chart, it => it.pitch = value))}
    >
      for pitch in Pitch.all { <option value={pitch.name}>{pitch.label}</option> }
    </select>
  </label>
  <label class="setting">
    "Scale"
    <select
      class="compact"
      aria-label="Scale"
      value={workbench.chart.scale}
      on.change={workbench.change(chart => chart.scale = value)}
    >
      for scale in Scale.all { <option value={scale.name}>{scale.label}</option> }
    </select>
  </label>
}
