// What the trial ducks found, and the spill point that they recommend.
import extra/data_table
import ../sea/report { TrialRow, row_for, site_letter }
import ../sea/waters { slot_count }
import ../state/advice
import ../state/selection
import ../state/workbench
import ./rows { ChosenName }

pub view Trials() {
  <section class="panel trials" class.stale={advice.is_stale}>
    <header>
      <h2>"Trial ducks"</h2>
      <ChosenName/>
      <label class="setting">
        <input
          type="checkbox"
          role="switch"
          checked={advice.is_shown}
          on.change={advice.set_shown(checked)}
        />
        "Show on sea"
      </label>
    </header>
    <div class="advice"><Recommendation/></div>
    if not advice.findings.trials.is_empty() { <TrialTable/> }
    <p class="hint">
      "Spread is the slowest lap minus the fastest, of {slot_count} trial ducks across the crack."
    </p>
  </section>
}

view Recommendation() {
  match advice.findings.recommended {
    _ if advice.is_stale => <p>"Tracing trial ducks…"</p>
    none if advice.findings.trials.any(trial => trial.outcome == :silent) => <p>
      "Wherever all the ducks come round, they ring nothing. String a chime across their lanes."
    </p>
    none => <p>
      "No site brings all its ducks round. Paint a swirl, and string a chime across it."
    </p>
    some(best) if advice.findings.trials[best].site == selection.chosen.at => <p>
      "The container is at {site_letter(best)}, where your phrase should hold together longest."
    </p>
    some(best) => {
      <p>"Your phrase should hold together longest from {site_letter(best)}."</p>
      <button class="small" on.click={advice.move_container_to(best)}>"Move there"</button>
    }
  }
}

view TrialTable() {
  live columns = [
    data_table.column("site", "Site", sortable: false),
    data_table.column("lap", "Mean lap", sortable: false, numeric: true),
    data_table.column("spread", "Spread", sortable: false, numeric: true),
    data_table.column("holds", "Holds", sortable: false, numeric: true),
  ]
  live rows = List.filled_by(
    advice.findings.trials.size,
    i => row_for(i, advice.findings.trials[i], workbench.chart.tempo),
  )
  live table = data_table.table(@rows, row => row.site, @columns)

  <data_table.Table table={@table} label="Trial ducks" cards={false} class="findings">
    view cell(row, field) {
      if field == "site" { <SiteButton row={row}/> } else { "{@table.cell_text(row, field)}" }
    }
  </data_table.Table>
}

view SiteButton(row: TrialRow) {
  <button
    class="plain letter"
    class.best={advice.findings.recommended == row.index}
    aria-label="Move the container to {row.site}"
    data-tip="Move the container here"
    data-tip-side="left"
    on.click={advice.move_container_to(row.index)}
  >
    {row.site}
  </button>
  if advice.findings.trials.get(row.index)?.site == selection.chosen.at {
    <span class="here">"here"</span>
  }
}
