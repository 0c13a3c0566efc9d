// The count of ducks, written as the sum that always holds.
import ../state/playback

pub view Ledger() {
  live count = playback.ducks.count()
  live total = playback.ducks.total_released
  live is_empty = @count.collected == @count.released and not playback.is_spilling

  <section class="panel">
    <header>
      <h2>"Duck count"</h2>
      <button class="ghost small" disabled={@is_empty} on.click={playback.collect_all()}>
        "Collect all"
      </button>
    </header>
    <dl class="ledger">
      <Figure label="released" count={@count.released}/>
      <Figure label="afloat" count={@count.afloat}/>
      <Figure label="beached" count={@count.beached}/>
      <Figure label="collected" count={@count.collected}/>
    </dl>
    if @total > 0 {
      <p class="hint total">"{@total.with_noun("duck")} spilled since this page was opened"</p>
    }
  </section>
}

view Figure(label: Str, count: Int) {
  <div><dt>{label}</dt><dd>{count.with_commas()}</dd></div>
}
