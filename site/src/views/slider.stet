import ../state/workbench

// A slider for a part of the chart. `on.slide` should preview the change, and the whole slide is
// then kept as one step to undo, or dropped if it's interrupted.
pub view Slider(label: Str, amount: Int, least: Int, most: Int, on.slide: Int) {
  var is_key_repeat = false

  // Whether it has previewed a change that hasn't been kept or dropped yet.
  var is_sliding = false

  fn slide(to: Int) {
    @is_sliding = true
    on.slide(to)
  }

  fn end_slide(finish: fn()) {
    if replace(edit @is_sliding, false) { finish() }
  }

  task drop_slide_when_removed {
    on_exit(() => end_slide(workbench.discard_preview))
    await sleep(forever)
  }

  <label class="setting">
    {label}
    <input
      type="range"
      aria-label={label}
      min={least}
      max={most}
      value={amount}
      on.input={slide(value)}
      on.keydown={@is_key_repeat = event.repeat}
      on.keyup={@is_key_repeat = false}
      // A key that's held sends a change each time that it repeats.
      on.change={end_slide(() => workbench.keep_preview(input: :key(is_repeat: @is_key_repeat)))}
      // A browser sends no change if the slider is let go where it began, though a key may have
      // changed the chart meanwhile.
      on.pointerup={end_slide(() => workbench.keep_preview())}
      on.pointercancel={end_slide(workbench.discard_preview)}
    />
    <span class="reading" aria-hidden="true">"{amount}"</span>
  </label>
}
