// Draws the chosen container's phrase coming apart. Each row is a lap, and each thread is one duck.
import ../sea/caption { caption_for }
import ../sea/vector { Vector }
import ../state/playback
import ../state/workbench
import ./rows { ChosenName }
import ./shapes { path_through }

const left = 30.0
const top = 10.0
const plot_width = 266.0
const plot_height = 118.0

// The chart has room for this much at first, and squeezes to fit more.
const least_laps = 5
const least_ms = 3500

live laps = playback.logbook.laps()
live longest_ms = max(least_ms, @laps.map(lap => lap.length_ms()).max() else 0)
live row_count = max(least_laps, @laps.size)

pub view LapChart() {
  <section class="panel laps">
    <header><h2>"Lap by lap"</h2><ChosenName/></header>
    <svg
      viewBox="0 0 304 138"
      role="img"
      aria-label="When each duck of the phrase arrived, lap by lap"
    >
      for row in 0..@row_count { <Row row={row}/> }
      for place in 0..playback.logbook.duck_count() { <Thread place={place}/> }
    </svg>
    <p class="hint">{caption_for(playback.logbook, playback.ducks, workbench.chart)}</p>
  </section>
}

view Row(row: Int) {
  y = plotted(row, 0).y

  <path class="row-line" d="M{left} {y}h{plot_width}"/>
  if row % @row_count.ceil_div(8) == 0 { <text x={left - 12.0} y={y}>"{row + 1}"</text> }
}

view Thread(place: Size) {
  dots = dots_of(place)
  hue = 50 - 220 * place / max(playback.logbook.duck_count() - 1, 1)

  <g class="thread" style.color="hsl({hue} 95% 70%)">
    <path d={path_through(dots)}/>
    for i, dot in dots key i {
      <circle cx={dot.x} cy={dot.y} r={min(4.0, 48.0 / F64(@row_count))}/>
    }
  </g>
}

fn plotted(row: Int, ms: Int) -> Vector {
  Vector {
    x: left + plot_width * F64(ms) / F64(@longest_ms),
    y: top + plot_height * F64(row) / F64(@row_count - 1),
  }
}

fn dots_of(place: Size) -> List<Vector> {
  var dots = List<Vector>()
  for row, lap in @laps {
    arrival = lap.arrivals.first_where(it => it.place == place) else break
    dots.push(plotted(row, arrival.ms))
  }

  dots
}
