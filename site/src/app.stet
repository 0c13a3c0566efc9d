import widgets/toasts
import widgets/tooltips
import ./music/speaker { BrowserSpeaker, Speaker }
import ./state/commands
import ./views/lap_chart { LapChart }
import ./views/ledger { Ledger }
import ./views/masthead { Masthead }
import ./views/rhythm_bar { RhythmBar }
import ./views/sea { Sea }
import ./views/toolbar { Toolbar }
import ./views/trials { Trials }

with Speaker = BrowserSpeaker {}

view Page() {
  <div class="app dark" on.keydown={commands.press(event)}>
    <Masthead/>
    <main><Sea/><Toolbar/><RhythmBar/></main>
    <aside><Ledger/><Trials/><LapChart/></aside>
    <toasts.ToastList/>
    <tooltips.Tooltips/>
  </div>
}
