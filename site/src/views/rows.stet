// Each container's row of boxes.
import ../sea/container { Color, Container }
import ../state/playback
import ../state/selection
import ../state/tapping
import ../state/workbench
import ./ducks { RubberDuck }

pub view Rows() {
  <div class="rows">
    for container in workbench.chart.containers {
      <div role="group" aria-label="{container.color.label}'s row">
        <Row container={container}/>
      </div>
    }
  </div>
}

// A click anywhere in it chooses the container, and so does a key that presses one of its buttons.
view Row(container: Container) {
  live afloat = playback.ducks.afloat.count(duck => duck.color == container.color)
  live playing_box = playback.playing_box(container.color)
  color = container.color
  is_chosen = selection.chosen.color == color

  <div
    class="phrase wears-{color.name}"
    class.chosen={is_chosen}
    role="presentation"
    on.click={selection.choose(color)}
  >
    <button
      class="plain tag"
      aria-label="Choose {color.label}"
      aria-describedby="afloat-{color.name}"
      aria-pressed={is_chosen}
      on.click={selection.select(:container(color))}
    >
      <span class="owner">{color.label}</span>
      <span class="tally" id="afloat-{color.name}">"{@afloat} afloat"</span>
    </button>
    <div class="boxes">
      for i, has_duck in container.row.boxes key i {
        <RhythmBox
          color={color}
          index={i}
          has_duck={has_duck}
          is_played={i < container.row.length}
          has_playhead={@playing_box == i}
        />
      }
    </div>
  </div>
}

view RhythmBox(color: Color, index: Int, has_duck: Bool, is_played: Bool, has_playhead: Bool) {
  <button
    class="plain box"
    class.playing={is_played and has_playhead}
    class.listening={tapping.is_open(color, index)}
    aria-label="Box {index + 1}"
    aria-pressed={has_duck}
    disabled={not is_played}
    on.click={workbench.change(
      chart => chart.change_container(color, it => it.row.boxes[index] = not it.row.boxes[index])
    )}
  >
    if has_duck {
      <svg viewBox="-17 -20 36 34" aria-hidden="true"><RubberDuck/></svg>
    }
  </button>
}

// Says which container a panel or a setting belongs to.
pub view ChosenName() {
  color = selection.chosen.color

  <span class="whose wears-{color.name}">{color.label}</span>
}
