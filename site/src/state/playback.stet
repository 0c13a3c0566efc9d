// The voyage that's under way, and the frames that drive it.
import widgets/toasts
import ../sea/container { Color }
import ../sea/flotilla { Count }
import ../sea/point { Point }
import ../sea/voyage { Cause, Happening, Voyage }
import ./audio
import ./seas
import ./selection
import ./workbench

// How long a happening leaves a mark on the water.
pub const ripple_ms = 900
const max_ripples = 80

// A hidden tab gets no frames, so a longer gap than this counts as a pause.
const longest_frame_ms = 250.0

pub const net_radius = 46

var voyage = Voyage {}
pub var recent: List<Happening> = []
pub var is_paused = false
var net: Point? = none

pub live now_ms = @voyage.ms
pub live ducks = @voyage.ducks
pub live logbook = @voyage.logbook_of(selection.chosen.color)
pub live repeats = @voyage.repeats
pub live is_spilling = @voyage.is_spilling()
pub live is_under_way = @is_spilling or not @ducks.afloat.is_empty() or not @recent.is_empty()

// The box that a container's playhead is in, while it's spilling.
pub fn playing_box(color: Color) -> Int? { @voyage.spill_of(color).playhead?.box() }

pub fn spill() {
  if not workbench.chart.containers.any(container => container.row.has_duck()) {
    return toasts.show("The boxes are all empty. Click a few to put ducks in them.")
  }

  audio.wake()
  @voyage.spill(workbench.chart)
  @is_paused = false
}

pub fn set_repeats(repeats: Bool) { @voyage.repeats = repeats }

pub fn toggle_pause() {
  audio.wake()
  @is_paused = @is_under_way and not @is_paused
}

// This also stops the spill, so that the sea falls quiet.
pub fn collect_all() {
  @voyage.stop_spilling()
  @voyage.ducks.collect_all()
  @is_paused = false
}

pub fn end_voyage() {
  claim @voyage.ducks.count() == Count { released: 0, afloat: 0, beached: 0, collected: 0 }
  claim @voyage.ducks.total_released == old @voyage.ducks.total_released

  collect_all()
  @voyage.ducks.restart_count()
  @voyage.forget_spills()
}

// This can't wait for a frame, since the container might be back by then.
pub fn dismiss_lost_containers() {
  for color in Color.all {
    if seas.settled.container(color) is none { @voyage.dismiss(color) }
  }
}

pub fn lower_net(at: Point) {
  @net = at
  haul_net()
}

pub fn lift_net() { @net = none }

fn haul_net() {
  if @net is some(at) { @voyage.ducks.collect_near(at, net_radius) }
}

// Plays the sound of something that hasn't happened, so that the listener can try it.
pub fn audition(cause: Cause, at: Point) {
  audio.wake()
  audio.audition(cause, at, @now_ms, workbench.chart.scale)
}

task sail {
  run while @is_under_way and not @is_paused

  var clock = F64(@voyage.ms)
  var last_frame = await Window.next_frame()
  loop {
    frame = await Window.next_frame()
    clock += min(frame - last_frame, longest_frame_ms)
    last_frame = frame
    advance_to(clock.to_int_clamped())
  }
}

fn advance_to(ms: Int) {
  // All that happens in a frame is played, once.
  claim Voyage.advance.calls.size == 1 and audio.play.calls.size == 1
  claim before audio.play(played, _, _) { last Voyage.advance returned all and played == all }

  // The sounds are timed from a moment that none of them comes before.
  claim before audio.play(played, since, _) {
    every it in played { since <= it.ms }
  }

  began_ms = @voyage.ms
  happenings = @voyage.advance(ms, workbench.chart, workbench.waters)
  haul_net()
  audio.play(happenings, began_ms, workbench.chart)
  @recent.retain(happening => happening.ms > ms - ripple_ms)
  @recent.append(happenings)
  @recent.remove_range(0, max(@recent.size - max_ripples, 0))
}
