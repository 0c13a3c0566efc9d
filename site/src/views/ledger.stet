// The count of ducks, written as the sum that always holds.
import ../state/playback

pub view Ledger() {
  live is_empty = playback.ducks.collected == playback.ducks.released and not playback.is_spilling

  <section class="panel">
    <header>
      <h2>"Duck count"</h2>
      <button class="ghost small" disabled={@is_empty} on.click={playback.collect_all()}>
        "Collect all"
      </button>
    </header>
    <dl class="ledger">
      <Figure label="released" count={playback.ducks.released}/>
      <Figure label="afloat" count={playback.ducks.afloat.size}/>
      <Figure label="beached" count={playback.ducks.beached.size}/>
      <Figure label="collected" count={playback.ducks.collected}/>
    </dl>
    if playback.ducks.released > 0 {
      <p class="hint total">
        "{playback.ducks.released.with_noun("duck")} spilled since this page was opened"
      </p>
    }
  </section>
}

view Figure(label: Str, count: Int) {
  <div><dt>{label}</dt><dd>{count.with_commas()}</dd></div>
}
