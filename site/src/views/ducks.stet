// The ducks, and the ripples that they make.
import ../sea/chart { Gate }
import ../sea/container { Color }
import ../sea/flotilla { Duck }
import ../sea/voyage { Cause, Happening }
import ../state/playback { ripple_ms }
import ../state/workbench
import ./shapes { coordinates, hue_of, placed_at }

pub const body_shape = "M-13 -5Q-7 0 0 -3.5A6 6 0 1 1 8 -2.7Q12 0 10.5 4Q9 8 0 8Q-13 8 -13 -5Z"
pub const beak_shape = "M9 -9.5Q16 -9.5 15.5 -7Q13 -4.5 9 -5.5Z"

table splash_hue(color: Color) -> Int {
  :yellow => 48
  :pink   => 330
  :green  => 105
  :white  => 195
}

pub view Ducks() {
  for i, gate in workbench.chart.gates key i { <Quiver gate={gate}/> }
  for i, happening in playback.recent key i { <Ripple happening={happening}/> }
  for duck in playback.ducks.beached {
    <g
      class="duck beached wears-{duck.color.name}"
      transform="{placed_at(duck.at)} rotate({duck.number * 67 % 200 - 100})"
    >
      <RubberDuck/>
    </g>
  }
  for duck in playback.ducks.afloat { <Swimmer duck={duck}/> }
}

// A duck faces the way that it's going, and rocks in its own time.
view Swimmer(duck: Duck) {
  heading = workbench.flow.velocity_at(duck.at.place()).direction()
  facing = if heading.x < 0.0 { -1 } else { 1 }
  tilt = 22.0 * heading.y + 8.0 * (F64(playback.now_ms) / 190.0 + F64(duck.number)).sin()

  <g
    class="duck afloat wears-{duck.color.name}"
    transform="{placed_at(duck.at)} scale({facing} 1) rotate({tilt.round()})"
  >
    <RubberDuck/>
  </g>
}

pub view RubberDuck() {
  <g class="token" transform="scale(1.12)">
    <path class="beak" d={beak_shape}/>
    <path class="body" d={body_shape}/>
    <path class="wing" d="M-7 1Q-2 1 3 0.5Q3 5.5 -2 5Q-6 4.5 -7 1Z"/>
    <circle class="eye" cx="6.3" cy="-9" r="1.2"/>
  </g>
}

view Ripple(happening: Happening) {
  age = age_of(happening)
  (hue, reach) = match happening.cause {
    :rang(gate) => (hue_of(gate.note), 46.0)
    :spilled | :beached => (splash_hue(happening.color), 18.0)
  }

  <circle
    class="ripple"
    transform={placed_at(happening.at)}
    r={6.0 + reach * age.sqrt()}
    opacity={(1.0 - age) * (1.0 - age)}
    style.color="hsl({hue} 95% 76%)"
  />
}

// A gate's rope glows and quivers after its latest ring.
view Quiver(gate: Gate) {
  ring = playback.recent.last_where(it => it.cause == Cause.rang(gate)) else return
  age = age_of(ring)
  (start, end) = (gate.line.start.place(), gate.line.end.place())
  along = (end - start).direction()
  bend = (start + end) / 2.0 + along.turned_right() * (20.0 * (1.0 - age) * (34.0 * age).cos())

  // It stops short of the buoys, which are in the layer below.
  <path
    class="quiver"
    d="M{coordinates(start + along * 9.0)}Q{coordinates(bend)} {coordinates(end - along * 17.0)}"
    opacity={(1.0 - age) * (1.0 - age)}
    style.color="hsl({hue_of(gate.note)} 100% 88%)"
  />
}

// This runs from 0 to 1 as a happening's mark fades.
fn age_of(happening: Happening) -> F64 { F64(playback.now_ms - happening.ms) / F64(ripple_ms) }
