import ../state/workbench

// A slider for a part of the chart. `on.slide` should preview the change, and the whole slide is
// then kept as one step to undo.
pub view Slider(label: Str, amount: Int, least: Int, most: Int, on.slide: Int) {
  var is_key_repeat = false

  // A key that's held makes a change each time that it repeats.
  fn keep_change() {
    if not @is_key_repeat { workbench.end_amending() }
    @is_key_repeat = false
    workbench.amend_with_preview()
  }

  <label class="setting">
    {label}
    <input
      type="range"
      aria-label={label}
      min={least}
      max={most}
      value={amount}
      on.input={on.slide(value)}
      on.keydown={@is_key_repeat = event.repeat}
      on.change={keep_change()}
    />
    <span class="reading" aria-hidden="true">"{amount}"</span>
  </label>
}
