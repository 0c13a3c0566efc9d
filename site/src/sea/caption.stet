// Puts a logbook into words.
import ./chart { Chart }
import ./flotilla { Flotilla }
import ./logbook { Logbook, max_laps }
import ./report { seconds_text }

pub fn caption_for(book: Logbook, _ducks: Flotilla, chart: Chart) -> Text {
  line = book.finish_line()
    else return "Spill the ducks past a chime to see their rhythm here, with a row for each lap."
  gate = chart.gates.first_where(it => it.line == line)
    else return "The chime that timed these laps has moved or gone. Spill again to start afresh."
  note = chart.scale.note_name(gate.note)
  whole = book.laps().filter(lap => lap.arrivals.size == book.duck_count())
  first = whole.first() else return "Each dot is a duck ringing {note}."
  opening = "The phrase first rang {note} for {seconds_text(first.length_ms())}."
  if whole.size == 1 { return opening }
  ending = if whole.size == max_laps { ", and there the log ends" } else { "" }
  "{opening} On lap {whole.size} it took {seconds_text(whole[whole.size - 1].length_ms())}{ending}."
}
