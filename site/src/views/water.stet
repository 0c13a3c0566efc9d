// The moving water: flecks of foam, the ducks' wakes, and the pale trial ducks. None of it affects
// the voyage.
import browser
import math { pi }
import ../sea/flow { Flow }
import ../sea/point { sea_height, sea_width }
import ../sea/vector { Vector }
import ../state/advice
import ../state/playback
import ../state/workbench
import ./ducks { beak_shape, body_shape }

const fleck_count = 420
const fleck_seconds = 3.0
const sharpest_ratio = 2.0

// `age` runs from 0 to 1, and then the fleck starts again somewhere else.
data Fleck { place: Vector, age: F64 }

pub view Water() {
  <canvas aria-hidden="true" on.mount={await animate(element)}></canvas>
}

fn animate(canvas: HTMLCanvasElement) {
  pen = canvas.get_context("2d") else return
  var flecks =
    List.filled_by(fleck_count, i => Fleck { place: anywhere(), age: F64(i) / F64(fleck_count) })
  var clock_ms = 0.0, last_frame = await Window.next_frame()
  loop {
    frame = await Window.next_frame()
    is_still = playback.is_paused or Window.matches_media("(prefers-reduced-motion: reduce)")
    passed_ms = if is_still { 0.0 } else { min(frame - last_frame, 100.0) }
    last_frame = frame
    clock_ms += passed_ms
    drift(edit flecks, workbench.flow, passed_ms / 1000.0)
    wipe(canvas, pen)
    draw_flecks(pen, flecks, workbench.flow)
    draw_wakes(pen, workbench.flow)
    draw_trial_ducks(pen, clock_ms)
  }
}

fn anywhere() -> Vector {
  Vector { x: F64(Random.below(1000)) * sea_width, y: F64(Random.below(1000)) * sea_height }
    / 1000.0
}

fn drift(edit flecks: List<Fleck>, flow: Flow, seconds: F64) {
  for edit fleck in flecks {
    fleck.place += flow.velocity_at(fleck.place) * seconds
    fleck.age += seconds / fleck_seconds
    if fleck.age >= 1.0 { fleck = Fleck { place: anywhere(), age: fleck.age - 1.0 } }
  }
}

// Clears the canvas, and fits it to its size on the screen.
fn wipe(canvas: HTMLCanvasElement, pen: CanvasRenderingContext2D) {
  scale = F64(canvas.client_width) * min(window.device_pixel_ratio, sharpest_ratio) / sea_width
  width = (sea_width * scale).round().to_int_clamped()
  if canvas.width != width {
    canvas.width = width
    canvas.height = (sea_height * scale).floor()
  }

  pen.set_transform(scale, 0, 0, scale, 0, 0)
  pen.clear_rect(0, 0, sea_width, sea_height)
  pen.line_cap = :round
}

fn draw_flecks(pen: CanvasRenderingContext2D, flecks: [Fleck], flow: Flow) {
  pen.stroke_style = "#8fe3f5"
  pen.line_width = 1.5
  for fleck in flecks {
    pen.global_alpha = 0.36 * (pi * fleck.age).sin()
    draw_streak(pen, flow, fleck.place, 2)
  }
}

fn draw_wakes(pen: CanvasRenderingContext2D, flow: Flow) {
  pen.stroke_style = "#6fe0ff"
  pen.global_alpha = 0.11
  for duck in playback.ducks.afloat {
    for (width, steps) in [(13, 3), (5, 7)] {
      pen.line_width = width
      draw_streak(pen, flow, duck.at.place(), steps)
    }
  }
}

// Draws the way that the water has come, in steps of a fourteenth of a second.
fn draw_streak(pen: CanvasRenderingContext2D, flow: Flow, head: Vector, steps: Int) {
  var place = head
  pen.begin_path()
  pen.move_to(place.x, place.y)
  for _ in 0..steps {
    place -= flow.velocity_at(place) / 14.0
    pen.line_to(place.x, place.y)
  }

  pen.stroke()
}

// Trial ducks ring nothing, so they keep out of sight while there are real ones to watch.
fn draw_trial_ducks(pen: CanvasRenderingContext2D, clock_ms: F64) {
  if advice.is_stale or not advice.is_shown or playback.is_under_way { return }
  outline = Path2D("{body_shape}{beak_shape}")
  pen.fill_style = "#d9f8ff"
  pen.global_alpha = 0.4
  for trial in advice.findings.trials {
    place = trial.place_after(clock_ms) else continue
    pen.save()
    pen.translate(place.x, place.y)
    pen.scale(if workbench.flow.velocity_at(place).x < 0.0 { -0.8 } else { 0.8 }, 0.8)
    pen.fill(outline)
    pen.restore()
  }
}
