// What the page tests share.
import json
import test_tabs { BrowserTab, css, open_tab, role }
import ./music/mixer { Cue }
import ./music/speaker { Speaker }
import ./sea/chart { Chart, Gate }
import ./sea/container { Color, Container }
import ./sea/current { Current, oval }
import ./sea/desk { OwnSea }
import ./sea/line { Line }
import ./sea/point { Point }
import ./sea/presets { Preset }
import ./sea/sharing { fragment_for }

// North Pacific's row, as `pattern` gives it.
pub const usual = "x..x..x.x.xx..x."

// A low frame rate keeps long waits quick, and doesn't change what happens on the sea.
pub fn open_page(frame_rate: Int = 10) -> BrowserTab {
  tab = open_tab("/")
  tab.set_frame_rate(frame_rate)
  tab
}

// This has the lowest frame rate at which the sea keeps up with the clock.
pub fn open_for_long_waits() -> BrowserTab { open_page(frame_rate: 4) }

pub fn open_ready_made(label: Str) -> BrowserTab {
  tab = open_for_long_waits()
  choose_sea(tab, label)
  tab
}

pub fn choose_sea(tab: BrowserTab, label: Str) {
  tab.click("Seas")
  tab.click(label)
}

// The listener's own seas, as the menu lists them.
pub fn listed_seas(tab: BrowserTab) -> List<Text> {
  tab.click("Seas")
  marked = tab.texts(css(".own-sea [aria-checked=true] .name"))
  names = tab.texts(css(".own-sea .name"))
  tab.press("escape")
  names.map(name => if marked.has(name) { "{name} (showing)" } else { name })
}

pub fn rename_sea(tab: BrowserTab, name: Str, typed: Str) {
  choose_sea(tab, "Rename {name}")
  tab.type("Name", typed)
  tab.press("enter")
}

pub fn delete_sea(tab: BrowserTab, name: Str) {
  choose_sea(tab, "Delete {name}")
  tab.click(role(:button, "Delete"))
}

// The listener's only sea, as the browser has it.
pub fn saved_chart(tab: BrowserTab) -> Chart {
  key = tab.stored_keys(:local).first_where(it => it.starts_with("chart/")) else panic("no sea")
  json.decode<OwnSea>(tab.stored(:local, key) else panic("it's listed")).chart
}

pub fn all_stored(tab: BrowserTab) -> List<Text> {
  tab.stored_keys(:local).filter_map(key => tab.stored(:local, key))
}

// Typing only previews a slider's change. It's saved once the focus leaves, and Tap is a button
// that's always there to take it.
pub fn set_slider(tab: BrowserTab, label: Str, amount: Int) {
  tab.type(label, "{amount}")
  tab.focus("Tap")
}

pub fn click_chime(tab: BrowserTab, note: Str) { tab.click(css(".chime text", text: note)) }

// Presses Share, and returns an address that a tab can visit.
pub fn share(tab: BrowserTab) -> Text {
  tab.click("Share")
  "/#" + (tab.copied()?.cut('#').1 else panic("no link was copied"))
}

pub fn hold_key(tab: BrowserTab, key: Str, repeats: Int = 3) {
  tab.key_down(key)
  for _ in 0..repeats { tab.key_repeat(key) }
  tab.key_up(key)
}

// A sea whose ducks ring hundreds of times a second.
pub fn open_whirlpool() -> BrowserTab {
  gate = Gate { line: Line { start: Point(500.0, 100.0), end: Point(500.0, 500.0) }, note: 0 }
  whirlpool = Chart {
    currents: List.filled(8, Current { ..oval(Point(500.0, 300.0), 60.0, 60.0), pace: 10 }),
    gates: List.filled(12, gate),
    containers: [Container { at: Point(540.0, 300.0) }],
  }

  open_shared(whirlpool)
}

pub fn open_shared(chart: Chart) -> BrowserTab {
  tab = open_page()
  tab.visit("/#{fragment_for(chart)}")
  tab
}

// North Pacific, with a copy of its container as Pink at (200, 150).
pub fn with_pink() -> Chart {
  var chart = Preset.north_pacific.chart()
  chart.containers.push(Container { color: :pink, at: Point(200.0, 150.0) })
  chart
}

// The ducks that are released, afloat, beached and collected.
pub fn duck_count(tab: BrowserTab) -> List<Int> {
  tab.texts(css(".ledger dd")).map(text => text.to_int() else panic("it isn't a number"))
}

// The number in the line under the count, if that's shown.
pub fn duck_total(tab: BrowserTab) -> Int? {
  line = try tab.texts(css(".total")).first()
  line.cut(' ').0.to_int() else panic("it isn't a number")
}

pub data SilentSpeaker {}

pub SilentSpeaker is Speaker {
  fn wake(self) {}
  fn set_volume(self, _volume: F64) {}
  fn play(self, _cues: [Cue], _since_ms: Int) {}
}

pub fn cues_heard() -> List<Cue> { Speaker.play.calls.flat_map(call => call.args.cues) }

// Each is like "C5 bell".
pub fn chimes_heard() -> List<Text> {
  cues_heard().filter_map(cue => {
    :chime(voice, scale, note, _) = cue.sound else return none
    some("{scale.note_name(note)} {voice.name}")
  })
}

// Presses at the first place and drags through the rest, without letting go.
pub fn drag_through(tab: BrowserTab, places: [(F64, F64)]) {
  for i, (x, y) in places {
    tab.point_at(css("#sea"), x, y)
    if i == 0 { tab.pointer_down() }
  }
}

pub fn draw(tab: BrowserTab, places: [(F64, F64)]) {
  drag_through(tab, places)
  tab.pointer_up()
}

// This uses the keyboard's cursor, which lands on a multiple of 5 exactly.
pub fn place_container(tab: BrowserTab, x: Int, y: Int) {
  tab.click("Container")
  tab.focus("Cursor")
  (from_x, from_y) = place_of(tab, ".cursor")
  for (gap, back, forth) in [(F64(x) - from_x, "left", "right"), (F64(y) - from_y, "up", "down")] {
    (way, steps) = (if gap < 0.0 { back } else { forth }, (gap.abs() / 5.0).to_int_clamped())
    for _ in 0..steps / 5 { tab.press("shift+{way}") }
    for _ in 0..steps % 5 { tab.press(way) }
  }

  for _ in 0..2 { tab.press("enter") }
}

// Whether an element's transform puts it at this place, give or take a pixel of the screen.
pub fn is_drawn_at(tab: BrowserTab, selector: Str, x: F64, y: F64) -> Bool {
  (drawn_x, drawn_y) = place_of(tab, selector)
  drawn_x.is_near(x, 1.5) and drawn_y.is_near(y, 1.5)
}

pub fn place_of(tab: BrowserTab, selector: Str) -> (F64, F64) {
  transform = tab.attribute(css(selector), "transform") else panic("it has no transform")
  numbers = transform.replace("translate(", "").cut(')').0.split(' ').list()
  [some(x), some(y)] = numbers.map(it => it.to_float()) else panic("it isn't a translation")
  (x, y)
}

pub fn box_of(color: Color, number: Int) -> Text {
  css(".phrase.wears-{color.name} [aria-label='Box {number}']")
}

// Each row's name and count, as in "Pink: 7 afloat".
pub fn rows(tab: BrowserTab) -> List<Text> {
  tallies = tab.texts(css(".phrase .tally"))
  names = tab.texts(css(".phrase .owner"))
  List.filled_by(names.size, i => "{names[i]}: {tallies[i]}")
}

// The chosen container, on which its row, the sea, the settings and both panels have to agree.
pub fn chosen(tab: BrowserTab) -> Text {
  names = tab.texts(css(".tag[aria-pressed=true] .owner, .halo ~ text, .whose"))
  expect names == List.filled(5, names[0])
  names[0]
}

// A row of boxes, with an x for each duck.
pub fn pattern(tab: BrowserTab, color: Color = :yellow) -> Text {
  states = List.filled_by(16, i => tab.attribute(box_of(color, i + 1), "aria-pressed"))
  states.map(state => if state == "true" { "x" } else { "." }).join("")
}
