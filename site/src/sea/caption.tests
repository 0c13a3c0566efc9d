import ./chart { Gate }
import ./flotilla { Ring }
import ./line { Line }
import ./point { Point }
import ./waters { Waters }

const gate = Gate { line: Line { start: Point(500.0, 100.0), end: Point(500.0, 500.0) }, note: 3 }
const sea = Chart { gates: [gate] }
const eastward = Line { start: Point(499.0, 200.0), end: Point(501.0, 200.0) }
const still_water = Waters([], [])

// In still water, a duck that's released here meets that fate.
table Fate  | at: Point {
  afloat    | Point(300.0, 300.0)
  beached   | Point(0.0, 0.0)
  collected | Point(700.0, 300.0)
}

type LapCount = Int where 0 <= it <= 20

// A duck rings the chime on each of its laps, and then meets its fate.
data Story { laps: LapCount, fate: Fate }

// Each duck falls 0.1 s further behind the one before it with every lap.
fn caption_after(stories: [Story], more_laps: Int = 0) -> Text {
  var book = Logbook.opened_in(sea), ducks = Flotilla()

  // These two belong to an earlier spill.
  for fate in [Fate.beached, :collected] { _ = ducks.release(:yellow, fate.at) }
  for place, story in stories {
    duck = ducks.release(:yellow, story.fate.at).number
    book.follow(duck)
    for lap in 1..=story.laps + (if story.fate == :afloat { more_laps } else { 0 }) {
      book.note(
        Ring { duck, color: :yellow, gate: 0, move: eastward },
        gate,
        lap * (9000 + 100 * place),
      )
    }
  }

  book.complete_phrase()
  _ = ducks.drift(still_water, [])
  ducks.collect_near(Fate.collected.at, 1)
  caption_for(book, ducks, sea)
}

test "whichever ducks are lost, and whenever, they're counted and the rest are still timed" (
  others: List<Story>,
  laps: LapCount,
) {
  stories = others[..min(others.size, 14)] + List.filled(2, Story { laps, fate: :afloat })
  caption = caption_after(stories, more_laps: 2)
  plain = caption.replace(" of its ducks has been", "").replace(" of its ducks have been", "")
  for fate in [Fate.beached, :collected] {
    count = stories.count(story => story.fate == fate)
    expect if count == 0 {
      not plain.contains(fate.name)
    } else {
      plain.contains(" {count} {fate.name}")
    }
  }

  left = stories.filter(story => story.fate == :afloat)
  lap = 2 + (left.map(story => story.laps).min() else panic("two are left"))
  leader = stories.find_where(story => story.fate == :afloat) else panic("two are left")
  expect caption.contains("On lap {lap} ")
  expect caption.ends_with(" took {seconds_text(100 * lap * (stories.size - 1 - leader))}.")
}

fn caption_of(stories: [(LapCount, Fate)]) -> Text {
  caption_after(stories.map(((laps, fate)) => Story { laps, fate }))
}

test "a loss is told of before the first lap is whole, or even begun" {
  expect caption_of([(1, :beached), (0, :afloat)])
    == "Each dot is a duck ringing G4. So far, 1 of the phrase's ducks has been beached."
  expect caption_of([(0, :beached), (0, :beached)])
    .ends_with("each lap. So far, 2 of the phrase's ducks have been beached.")
}

test "one duck that's left has its laps counted, since it has no rhythm to time" {
  expect caption_of([(1, :beached), (5, :afloat), (2, :collected)])
    == "The phrase first rang G4 for 0.2 s. So far, 1 of its ducks has been beached and 1 collected. The last has made 5 laps."
}

test "with no duck left, the last lap that they all made is kept" {
  expect caption_of([(4, :collected), (3, :collected)])
    == "The phrase first rang G4 for 0.1 s. So far, 2 of its ducks have been collected. On lap 3 it took 0.3 s."
}
