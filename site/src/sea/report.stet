// Puts a survey's findings into words.
import fields { Fields }
import ../music/rhythm { Tempo, box_ms }
import ./trial { LapTimes, Trial, spread_of }

const most_laps_foretold = 99

pub data TrialRow { index: Size, site: Text, lap: Text, spread: Text = "–", holds: Text = "–" }
pub TrialRow is Fields

pub fn site_letter(index: Size) -> Text { "ABCDEFGHIJKLMNOPQRSTUVWXYZ"[index..index + 1] }

pub fn row_for(index: Size, trial: Trial, tempo: Tempo) -> TrialRow {
  site = site_letter(index)
  match trial.outcome {
    :beached => TrialRow { index, site, lap: "beached" }
    :becalmed => TrialRow { index, site, lap: "becalmed" }
    :silent => TrialRow { index, site, lap: "silent" }
    :lapped(times) => TrialRow {
      index,
      site,
      lap: mean_lap(times),
      spread: "{spread_of(times).with_commas()} ms",
      holds: laps_held(spread_of(times), tempo),
    }
  }
}

pub fn seconds_text(ms: Int) -> Text { "{(F64(ms) / 1000.0).to_fixed(1)} s" }

pub fn mean_lap(times: LapTimes) -> Text { seconds_text(times.sum() / times.size) }

// A phrase holds together until its fastest duck has gained a whole box on its slowest.
pub fn laps_held(spread_ms: Int, tempo: Tempo) -> Text {
  laps = box_ms(tempo) / F64(spread_ms)
  if laps > F64(most_laps_foretold) {
    "{most_laps_foretold}+ laps"
  } else {
    "{laps.to_fixed(1)} laps"
  }
}

expect mean_lap([7000, 7100, 7500]) == "7.2 s"

// At 120 beats a minute, a box lasts 250 ms.
expect [0, 60, 250, 900].map(ms => laps_held(ms, 120))
  == ["99+ laps", "4.2 laps", "1.0 laps", "0.3 laps"]
