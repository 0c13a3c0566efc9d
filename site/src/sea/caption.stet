// Puts a logbook into words.
import ./chart { Chart }
import ./flotilla { Flotilla }
import ./logbook { Logbook, max_laps }
import ./report { seconds_text }

// The chart may have a change that the log hasn't seen, if the sea is paused or at rest.
pub fn caption_for(book: Logbook, ducks: Flotilla, chart: Chart) -> Text {
  lost = losses(book, ducks, "the phrase's")
  chime = match book.standing_in(chart) {
    :timed_by(gate) => gate
    :no_chime =>
      return "Spill the ducks past a chime to see their rhythm here, with a row for each lap.{lost}"
    :outdated => return "The sea has changed since this spill. Spill again to start afresh.{lost}"
  }

  note = chart.scale.note_name(chime.note)
  left = book.among(ducks.afloat)
  if not book.is_phrase_complete or (left.duck_count() > 0 and left.whole_laps().is_empty()) {
    return "Each dot is a duck ringing {note}.{lost}"
  }

  "The phrase first rang {note} for {seconds_text(book.laps()[0].length_ms())}."
    + losses(book, ducks, "its")
    + latest_lap(if left.duck_count() > 0 { left } else { book }, book.duck_count())
}

fn losses(book: Logbook, ducks: Flotilla, whose: Str) -> Text {
  beached = book.among(ducks.beached).duck_count()
  collected = book.duck_count() - beached - book.among(ducks.afloat).duck_count()
  (count, fate) = match (beached, collected) {
    (0, 0) => return ""
    (0, _) => (collected, "collected")
    (_, 0) => (beached, "beached")
    else => (beached, "beached and {collected} collected")
  }

  " So far, {count} of {whose} ducks {if count == 1 { "has" } else { "have" }} been {fate}."
}

fn latest_lap(timed: Logbook, phrase_size: Size) -> Text {
  laps = timed.whole_laps()
  if laps.size < 2 { return "" }
  if_full = if laps.size == max_laps { ", and there the log ends" } else { "" }
  length = seconds_text(laps[laps.size - 1].length_ms())
  match timed.duck_count() {
    count if count == phrase_size => " On lap {laps.size} it took {length}{if_full}."
    1 => " The last has made {laps.size} laps{if_full}."
    count => " On lap {laps.size} the other {count} took {length}{if_full}."
  }
}
