// The tested spill points on the sea, each with the lane that its trial ducks took.
import ../sea/chart { Chart }
import ../sea/container { Container }
import ../sea/labels { Label, labels_for }
import ../sea/report { mean_lap, site_letter }
import ../sea/trial { Trial }
import ../state/advice
import ../state/selection
import ../state/workbench
import ./shapes { coordinates, path_through, placed_at }

pub view Sites() {
  if advice.is_stale or not advice.is_shown { return }

  for i, trial in advice.findings.trials key i {
    <path
      class="trial-lane"
      class.best={advice.findings.recommended == i}
      d={path_through(trial.lane.map(point => point.place()))}
    />
  }
  <Labels/>
}

// The chosen container marks its own site.
view Labels() {
  live labeled = List
    .filled_by(advice.findings.trials.size, i => (i, advice.findings.trials[i]))
    .filter(((_, trial)) => trial.site != selection.chosen.at)

  // Finding room is slow, so it follows where the pieces are and not the whole chart.
  live pieces = Chart {
    ..advice.layout,
    containers: workbench.chart.containers.map(it => Container { color: it.color, at: it.at }),
  }

  live labels = labels_for(
    @labeled.map(((_, trial)) => trial.site.place()),
    @pieces,
    workbench.flow,
    shapes.token_scale,
    has_times: not shapes.is_phone,
  )

  for i, (index, trial) in @labeled key index {
    <Site index={index} trial={trial} label={@labels[i]}/>
  }
}

view Site(index: Size, trial: Trial, label: Label) {
  <g
    class="site"
    class.best={advice.findings.recommended == index}
    transform={placed_at(trial.site)}
  >
    <path class="tether" d="M0 0L{coordinates(label.letter)}"/>
    <circle class="token" r="2.5"/>
    <g transform="translate({coordinates(label.letter)})">
      <g class="token">
        <rect x="-10" y="-10" width="20" height="20" rx="5"/>
        <text class="letter">{site_letter(index)}</text>

        // On a phone it would be too small to read, so it's left to the table.
        if trial.outcome is :lapped(times) and not shapes.is_phone {
          <text class="lap" y={if label.is_time_above { -21 } else { 21 }}>
            {mean_lap(times)}
          </text>
        }
      </g>
    </g>
  </g>
}
