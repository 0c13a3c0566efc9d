import widgets/toasts
import widgets/tooltips
import ./music/speaker { BrowserSpeaker, Speaker }
import ./sea/flotilla { Flotilla }
import ./sea/logbook { Logbook }
import ./sea/voyage { Voyage }
import ./state/commands
import ./state/history
import ./state/locker
import ./state/playback
import ./state/seas
import ./state/workbench
import ./views/lap_chart { LapChart }
import ./views/ledger { Ledger }
import ./views/masthead { Masthead }
import ./views/rhythm_bar { RhythmBar }
import ./views/sea { Sea }
import ./views/sea_menu { DeleteDialog }
import ./views/toolbar { Toolbar }
import ./views/trials { Trials }

with Speaker = BrowserSpeaker {}

// No handler can release or move a duck except in a frame, where all that happens is played.
claim never uses Flotilla.release except [Voyage.advance]
claim never uses Flotilla.drift except [Voyage.advance]
claim never uses Voyage.advance except [playback.advance_to]

// Only a spill, or leaving a sea, can start the count afresh.
claim never uses Flotilla.restart_count except [Voyage.spill, playback.end_voyage]
claim never uses Voyage.spill except [playback.spill]
claim never uses playback.end_voyage except [seas.leave_sea]

// No handler can add a dot to a log except in a frame, which first looks for changes to the sea.
claim never uses Logbook.note except [Voyage.advance]

// No handler can erase a sea except in the dialog that asks first.
claim never uses locker.erase except [DeleteDialog]

view Page() {
  <div
    class="app dark"
    style.--rows={workbench.chart.containers.size}
    on.keydown={commands.press(event)}
    on.focusout={history.note_focus_move()}
  >
    <Masthead/>
    <main><Sea/><Toolbar/><RhythmBar/></main>
    <aside><Ledger/><Trials/><LapChart/></aside>
    <toasts.ToastList/>
    <tooltips.Tooltips/>
  </div>
}
