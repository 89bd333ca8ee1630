// A finished bar, as its player sees it.

import ./timing { Ticks }

// Times are in ticks, and `start` counts from the beginning of the bar.
pub data Note { start: Int, length: Int }

pub data Rhythm { notes: List<Note>, ticks: Ticks }

// Prints each length as a part of a whole note, as in "1/4 1/8 1/8 1/2".
Rhythm is Shown {
  fn text(self) -> Text {
    @notes.map(note => "{@ticks.fraction(note.length)}").join(" ")
  }
}

// The rules are written in terms of these definitions.

// The first note begins the bar, each of the others begins where the one before it ends, and the
// last ends at the barline.
pub spec fn Rhythm.fills_bar(self) -> Bool {
  @notes.size >= 1 and @notes[0].start == 0 and every index, note in @notes {
    note.start + note.length
      == if index + 1 < @notes.size { @notes[index + 1].start } else { @ticks.per_bar }
  }
}

pub spec fn Rhythm.has_nothing_too_short(self) -> Bool {
  every note in @notes { note.length >= @ticks.shortest }
}
