import ../state/workbench

// A slider for a part of the chart. `on.slide` should preview the change, and the whole slide is
// then kept as one step to undo.
pub view Slider(label: Str, amount: Int, least: Int, most: Int, on.slide: Int) {
  <label class="setting">
    {label}
    <input
      type="range"
      aria-label={label}
      min={least}
      max={most}
      value={amount}
      on.input={on.slide(value)}
      on.change={workbench.keep_preview()}
    />
    <span class="reading" aria-hidden="true">"{amount}"</span>
  </label>
}
