// Plays a chart, for the tests that only need to know what happens.
import ./chart { Chart }
import ./voyage { Happening, Voyage }
import ./waters { Waters }

// All that happens after a spill on an empty sea, in frames that end at these times.
pub fn play(chart: Chart, frame_times: [Int], repeats: Bool = false) -> List<Happening> {
  waters = Waters(chart.currents, chart.islands)
  var voyage = Voyage { repeats }, happenings = List<Happening>()
  voyage.spill(chart)
  for ms in frame_times { happenings.append(voyage.advance(ms, chart, waters)) }
  happenings
}
