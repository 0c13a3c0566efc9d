import ./music/speaker { BrowserSpeaker, Speaker }
import ./views/ledger { Ledger }
import ./views/rhythm_bar { RhythmBar }
import ./views/sea { Sea }

with Speaker = BrowserSpeaker {}

view Page() {
  <div class="app dark">
    <header class="masthead">
      <hgroup>
        <h1>"Ducks on the Gyre"</h1>
        <p>"Spill a rhythm into the sea, and hear it unravel with every lap."</p>
      </hgroup>
    </header>
    <main><Sea/><RhythmBar/></main>
    <aside><Ledger/></aside>
  </div>
}
