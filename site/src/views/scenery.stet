// The parts of the picture that stand still: the lanes and the land.
import ../sea/land { Island, coastline }
import ../sea/lanes { lane_dashes }
import ../sea/point { sea_height, sea_width }
import ../state/workbench
import ./shapes { path_through, placed_at }

const coast = path_through(coastline()) + "Z"

pub view Lanes() {
  live lanes =
    lane_dashes(workbench.flow).map(((start, end)) => path_through([start, end])).join("")

  <svg viewBox="0 0 {sea_width} {sea_height}" aria-hidden="true">
    <path class="lanes" d={@lanes}/>
  </svg>
}

pub view Land() {
  <svg viewBox="0 0 {sea_width} {sea_height}" aria-hidden="true">
    <path class="shallows" d={coast} stroke-width="46"/>
    <path class="shallows" d={coast} stroke-width="20"/>
    <path class="sand" d="M-9 -9H{sea_width + 9.0}V{sea_height + 9.0}H-9Z{coast}"/>
    for i, island in workbench.chart.islands key i { <Islet island={island}/> }
  </svg>
}

view Islet(island: Island) {
  shore = path_through(island.outline()) + "Z"

  <g class="island">
    <path class="shallows" d={shore} stroke-width="38"/>
    <path class="shallows" d={shore} stroke-width="18"/>
    <path class="sand" d={shore}/>
    <path class="grass" d="{path_through(island.outline(scale: 0.66))}Z"/>
    <g transform="{placed_at(island.center)} scale({F64(island.radius) / 55.0})">
      for leaf in 0..6 {
        <path class="palm" d="M0 0Q13 -11 27 2Q13 3 0 0" transform="rotate({leaf * 60})"/>
      }
      <circle class="coconut" r="3.5"/>
    </g>
  </g>
}
