// Keeps the trial ducks' survey up to date with the chart.
import worker
import ../sea/chart { Chart, Gate }
import ../sea/container { Container }
import ../sea/survey { Survey }
import ./selection
import ./workbench

// A drag changes the chart in every frame, so the survey waits for a lull.
const lull = 150ms

pub var findings = Survey.of([])
pub var is_shown = true
var surveyed: Chart? = none

// Just the parts of the chart that can change a survey. Its one container is the chosen one.
pub live layout = Chart {
  currents: workbench.chart.currents,
  gates: workbench.chart.gates.map(gate => Gate { line: gate.line, note: 0 }),
  islands: workbench.chart.islands,
  containers: [Container { at: selection.chosen.at, crack: selection.chosen.crack }],
}

pub live is_stale = @surveyed != @layout

pub fn set_shown(is_on: Bool) { @is_shown = is_on }

pub fn move_container_to(index: Size) {
  site = @findings.trials[index].site
  selection.change_chosen(it => it.at = site)
}

task trace_trial_ducks {
  restart on @layout

  await sleep(lull)
  chart = @layout
  container = chart.containers[0]

  // If the worker can't be loaded, the page does the work itself.
  @findings =
    (await worker.run(() => Survey.run(chart, container))) else Survey.run(chart, container)
  @surveyed = chart
}
