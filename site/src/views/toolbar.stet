// The tools, with a hint for the one that's chosen.
import icons { Icon }
import ../state/gestures { Tool }
import ../state/selection
import ../state/steering
import ./inspector { Inspector }

table label_of(tool: Tool) -> Str {
  :current   => "Current"
  :chime     => "Chime"
  :island    => "Island"
  :net       => "Net"
  :container => "Container"
}

table hint_for(tool: Tool) -> Str {
  :current   => "Paint a loop for a swirl, or a line for a stream. Drag anything in the sea to move it, and click a buoy to tune its chime."
  :chime     => "Drag across the lanes to string a chime between two buoys."
  :island    => "Click or drag to raise an island. Ducks that meet it are beached."
  :net       => "Hold the net in a lane, or sweep it along a beach, to collect ducks."
  :container => "Click in a lane to place a copy of the chosen container, with a row of its own."
}

pub view Toolbar() {
  <section class="panel toolbar" aria-label="Tools">
    <div class="tools">
      for tool in Tool.all {
        <button
          class="ghost small"
          aria-pressed={gestures.tool == tool}
          on.click={gestures.choose(tool)}
        >
          <ToolIcon tool={tool}/>{label_of(tool)}
        </button>
      }
    </div>
    if selection.selected is some(piece) {
      <Inspector piece={piece}/>
    } else if steering.is_cursor_focused {
      <p class="hint">
        "The arrows move the cursor, and further with Shift. Enter puts the tool down, and lifts it again."
      </p>
    } else {
      <p class="hint">{hint_for(gestures.tool)}</p>
    }
  </section>
}

view ToolIcon(tool: Tool) {
  match tool {
    :current => <Icon name={icons.shell}/>
    :chime => <Icon name={icons.bell}/>
    :island => <Icon name={icons.tree_palm}/>
    :net => <Icon name={icons.lasso}/>
    :container => <Icon name={icons.container}/>
  }
}
