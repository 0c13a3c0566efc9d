// Tests several spill points, and recommends the one where the phrase should hold together longest.
import ./chart { Chart }
import ./container { Container }
import ./current { Current }
import ./line { Line }
import ./point { Point }
import ./trial { Trial, comes_round, rings_on_first_lap }
import ./waters { Waters }

// The container's own place is tested as well.
const site_count = 7

// How far a site is upstream of its gate, and how much further for each site that shares the gate.
const run_up = 48
const run_up_stagger = 24

// `recommended` is a position in `trials`.
pub type Survey { pub readonly trials: List<Trial>, pub readonly recommended: Size? }
  claim if @recommended is some(best) { has_smallest_spread(@trials, best) }
  claim if @recommended is none {
    every trial in @trials { trial.spread() is none }
  }
  // Nobody is sent to a place where a trial duck was beached or never came round, or to a silent
  // one.
  claim if @recommended is some(best) { @trials[best].outcome is :lapped(_) }

spec fn has_smallest_spread(trials: [Trial], best: Size) -> Bool {
  smallest = trials.get(best)?.spread() else return false
  every trial in trials {
    if trial.spread() is some(spread) { smallest <= spread }
  }
}

// A tie goes to the earliest trial.
pub fn Survey.of(take trials: List<Trial>) -> Survey {
  claim result.trials == old trials

  var recommended: Size? = none, smallest = 0
  for i, trial in trials {
    spread = trial.spread() else continue
    if recommended is none or spread < smallest { (recommended, smallest) = (i, spread) }
  }

  Survey { trials, recommended }
}

pub fn Survey.run(chart: Chart, container: Container) -> Survey {
  claim any trial in result.trials { trial.site == container.at }

  // Every trial is run on this chart's own currents, islands and gates, and with this
  // container's crack.
  spec sea = Waters(chart.currents, chart.islands)
  spec lines = chart.gate_lines()
  claim every trial in result.trials { trial == Trial.run(sea, trial.site, container.crack, lines) }

  // Taking the advice never strands a duck on its first lap, whichever slot it leaves by.
  claim if result.recommended is some(best) {
    every start in sea.slots(result.trials[best].site, container.crack) {
      comes_round(sea, start, lines)
    }
  }

  // Nor does it lead to silence, in a sea that has anything to ring.
  claim if chart.gates.size > 0 and result.recommended is some(best) {
    any start in sea.slots(result.trials[best].site, container.crack) {
      rings_on_first_lap(sea, start, chart.gates.map(gate => gate.line))
    }
  }

  // No site is left out, and none is tested twice.
  claim every site in sites_for(chart, sea) {
    any trial in result.trials { trial.site == site }
  }

  claim every later in 0..result.trials.size {
    every earlier in 0..later { result.trials[earlier].site != result.trials[later].site }
  }

  waters = Waters(chart.currents, chart.islands)
  var sites = sites_for(chart, waters)
  if not sites.has(container.at) { sites.push(container.at) }
  gates = chart.gate_lines()
  Survey.of(sites.map(site => Trial.run(waters, site, container.crack, gates)))
}

// A lane that passes no gate makes no music, so the sites are just upstream of the gates. Each is
// at a different place along its gate, which puts them in different lanes.
fn sites_for(chart: Chart, waters: Waters) -> List<Point> {
  claim every later in 0..result.size {
    every earlier in 0..later { result[earlier] != result[later] }
  }

  lines = if chart.gates.is_empty() { chart.currents.map(cut_across) } else { chart.gate_lines() }
  if lines.is_empty() { return [] }
  var sites = List<Point>()
  for i in 0..site_count {
    // A few gates take turns, and many are sampled evenly.
    line = lines[max(i, i * lines.size / site_count) % lines.size]
    on_gate = line.along(F64(i + 1) / F64(site_count + 1))
    site = upstream_of(waters, on_gate, run_up + run_up_stagger * (i / lines.size))
    if not sites.has(site) { sites.push(site) }
  }

  sites
}

// A line across a current's lanes, which stands in for a gate until there is one.
fn cut_across(current: Current) -> Line {
  outline = current.outline()
  middle = Point.nearest(outline[outline.size / 2])
  match current.shape {
    :swirl(_) => Line { start: current.anchor, end: middle }
    :stream(_) => {
      aside = (middle.place() - current.anchor.place()).direction().turned_right() * 50.0
      Line { start: middle.moved(-aside), end: middle.moved(aside) }
    }
  }
}

fn upstream_of(waters: Waters, start: Point, distance: Int) -> Point {
  var here = start
  for _ in 0..distance {
    velocity = waters.flow.velocity_at(here.place())
    behind = here.moved(-velocity.direction())
    if velocity.length() < 1.0 or waters.is_land(behind) { break }
    here = behind
  }

  here
}
