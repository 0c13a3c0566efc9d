// The tested spill points on the sea, each with the lane that its trial ducks took.
import ../sea/report { mean_lap, site_letter }
import ../sea/trial { Trial }
import ../state/advice
import ../state/workbench
import ./shapes { path_through, placed_at }

pub view Sites() {
  if advice.is_stale or not advice.is_shown { return }

  for i, trial in advice.findings.trials key i {
    <path
      class="trial-lane"
      class.best={advice.findings.recommended == i}
      d={path_through(trial.lane.map(point => point.place()))}
    />
  }
  for i, trial in advice.findings.trials key i {
    if trial.site != workbench.chart.container { <Site index={i} trial={trial}/> }
  }
}

view Site(index: Size, trial: Trial) {
  <g
    class="site"
    class.best={advice.findings.recommended == index}
    transform={placed_at(trial.site)}
  >
    <g class="token">
      <rect x="-10" y="-10" width="20" height="20" rx="5"/>
      <text class="letter">{site_letter(index)}</text>
      if trial.outcome is :lapped(times) { <text class="lap" y="21">{mean_lap(times)}</text> }
    </g>
  </g>
}
