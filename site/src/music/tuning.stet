// What a gate can be tuned to. Every scale is pentatonic, so the notes agree in whatever order the
// ducks play them.
import json { Json }

pub const note_count = 11

// A step of the scale, over two octaves from middle C.
pub type Note = Int where 0 <= it < note_count

pub table Scale | label: Str     | semitones: [Int] {
  major         | "Fair weather" | [0, 2, 4, 7, 9]
  minor         | "Night watch"  | [0, 3, 5, 7, 10]
  suspended     | "Trade wind"   | [0, 2, 5, 7, 10]
  hirajoshi     | "Sea fog"      | [0, 2, 3, 7, 8]
}

pub table Voice | label: Str {
  bell          | "Bell"
  glass         | "Glass"
  wood          | "Wood"
  gong          | "Gong"
}

// A container's ducks ring each chime this many octaves above its note.
pub table Pitch | label: Str | octaves: Int {
  low           | "Low"      | -1
  middle        | "Middle"   | 0
  high          | "High"     | 1
}

pub Pitch is Json
pub Scale is Json
pub Voice is Json

const letters: List<Text> = ["C", "D♭", "D", "E♭", "E", "F", "G♭", "G", "A♭", "A", "B♭", "B"]

fn Scale.above_middle_c(self, note: Note) -> Int { note / 5 * 12 + @semitones[note % 5] }

pub fn Scale.note_name(self, note: Note) -> Text {
  semitones = @above_middle_c(note)
  "{letters[semitones % 12]}{4 + semitones / 12}"
}

pub fn Scale.hertz(self, note: Note, pitch: Pitch = :middle) -> F64 {
  440.0 * (F64(@above_middle_c(note) + 12 * pitch.octaves - 9) / 12.0).exp2()
}

expect Scale.major.note_name(4) == "A4" and Scale.major.hertz(4) == 440.0
expect Scale.minor.note_name(6) == "E♭5" and Scale.minor.hertz(6).is_near(622.25, 0.01)
expect Scale.hirajoshi.note_name(10) == "C6" and Scale.hirajoshi.hertz(10).is_near(1046.5, 0.01)
expect Pitch.all.map(it => Scale.major.hertz(5, pitch: it).round()) == [262.0, 523.0, 1047.0]
