// The settings of the piece that's selected.
import icons { Icon }
import ../music/tuning { Voice, note_count }
import ../sea/chart { Gate }
import ../sea/current { fastest_pace, slowest_pace }
import ../sea/editing { Piece }
import ../sea/land { largest_island, smallest_island }
import ../state/playback
import ../state/selection
import ../state/workbench
import ./shapes { hue_of }
import ./slider { Slider }

pub view Inspector(piece: Piece) {
  <div class="inspector">
    match piece {
      :container(color) => <p class="hint">
        "Drag {color.label} into any lane. The wider its crack, the sooner the phrase comes apart."
      </p>
      :current(index) => <CurrentSettings index={index}/>
      :gate(index) => <ChimeSettings index={index}/>
      :island(index) => <IslandSettings index={index}/>
    }
    if editing.can_remove(workbench.chart, piece) {
      <button
        class="ghost icon small end"
        aria-label="Remove"
        data-tip="Remove"
        on.click={selection.remove_selected()}
      >
        <Icon name={icons.trash_2}/>
      </button>
    }
  </div>
}

view CurrentSettings(index: Size) {
  current = workbench.chart.currents.get(index) else return

  <Slider
    label="Pace"
    amount={current.pace}
    least={slowest_pace}
    most={fastest_pace}
    on.slide={workbench.preview(chart => chart.currents[index].pace = value)}
  />
  <button
    class="ghost small"
    on.click={workbench.change(
      chart => chart.currents[index].is_reversed = not current.is_reversed
    )}
  >
    <Icon name={icons.arrow_left_right}/>"Reverse"
  </button>
}

view IslandSettings(index: Size) {
  island = workbench.chart.islands.get(index) else return

  <Slider
    label="Size"
    amount={island.radius}
    least={smallest_island}
    most={largest_island}
    on.slide={workbench.preview(chart => chart.islands[index].radius = value)}
  />
}

view ChimeSettings(index: Size) {
  gate = workbench.chart.gates.get(index) else return

  <div class="notes" role="group" aria-label="Note">
    for note in 0..note_count {
      <button
        class="plain"
        aria-pressed={note == gate.note}
        style.color="hsl({hue_of(note)} 95% 76%)"
        on.click={retune(index, Gate { ..gate, note })}
      >
        <span>{workbench.chart.scale.note_name(note)}</span>
      </button>
    }
  </div>
  <label class="setting">
    "Voice"
    <select
      class="compact"
      aria-label="Voice"
      value={gate.voice}
      on.change={retune(index, Gate { ..gate, voice: value })}
    >
      for voice in Voice.all { <option value={voice.name}>{voice.label}</option> }
    </select>
  </label>
}

fn retune(index: Size, tuned: Gate) {
  workbench.change(chart => chart.gates[index] = tuned)
  playback.audition(:rang(tuned), tuned.line.end)
}
