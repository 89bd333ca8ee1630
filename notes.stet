// A finished bar, as its player sees it.

import ./timing { Ticks }

// Times are in ticks, and `start` counts from the beginning of the bar. The note sounds for
// `length`, and is followed by a silence of `rest`, which is 0 if it lasts until the next note.
pub data Note { start: Int, length: Int, rest: Int }

pub data Rhythm { notes: List<Note>, ticks: Ticks }

// Prints each length as a part of a whole note, with rests in brackets: "1/4 1/8 (1/8) 1/2".
Rhythm is Shown {
  fn text(self) -> Text {
    var words = List<Text>()
    for note in @notes {
      words.push("{@ticks.fraction(note.length)}")
      if note.rest > 0 { words.push("({@ticks.fraction(note.rest)})") }
    }

    words.join(" ")
  }
}

// The rules are written in terms of these definitions.

// The first note begins the bar, each of the others begins where the note or rest before it ends,
// and the last note or rest ends at the barline.
pub spec fn Rhythm.fills_bar(self) -> Bool {
  @notes.size >= 1 and @notes[0].start == 0 and every index, note in @notes {
    note.start + note.length + note.rest
      == if index + 1 < @notes.size { @notes[index + 1].start } else { @ticks.per_bar }
  }
}

pub spec fn Rhythm.has_nothing_too_short(self) -> Bool {
  every note in @notes {
    note.length >= @ticks.shortest and (note.rest == 0 or note.rest >= @ticks.shortest)
  }
}
