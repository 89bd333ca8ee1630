// A finished bar, as its player sees it.

part swing, swing_terms, proofs/swing

import ./meter { Meter, Positive }
import ./timing { Ticks, fraction_text }
import ./tree { Position }

// Times are in ticks.
pub data Note {
  // When the note is struck, from the beginning of the bar.
  start: Int,
  // How long it sounds.
  length: Int,
  // The silence that follows it, or 0 if it lasts until the next note.
  rest: Int,
  // How far syncopation has moved it ahead of its place, or 0 if it hasn't.
  early: Int,
}

// The difficulty is higher for more notes, finer subdivisions, rests and syncopation.
pub data Rhythm { notes: List<Note>, ticks: Ticks, difficulty: Int }

// Prints each length as a part of a whole note, as in "1/4 1/8 <3/8 (1/4)". A rest is in brackets,
// and < marks a note that comes early.
Rhythm is Shown {
  fn text(self) -> Text {
    var words = List<Text>()
    for note in @notes {
      mark = if note.early > 0 { "<" } else { "" }
      words.push("{mark}{fraction_text(note.length, @ticks.per_whole)}")
      if note.rest > 0 { words.push("({fraction_text(note.rest, @ticks.per_whole)})") }
    }

    words.join(" ")
  }
}

// The rules are written in terms of these definitions.

// The first note begins the bar, each of the others begins where the note or rest before it ends,
// and the last note or rest ends at the barline.
pub spec fn Rhythm.fills_bar(self) -> Bool {
  @notes.size >= 1 and @notes[0].start == 0 and every index, note in @notes {
    note.start + note.length + note.rest
      == if index + 1 < @notes.size { @notes[index + 1].start } else { @ticks.per_bar }
  }
}

pub spec fn Rhythm.has_nothing_too_short(self) -> Bool {
  every note in @notes {
    note.length >= @ticks.shortest and (note.rest == 0 or note.rest >= @ticks.shortest)
  }
}

// A note only moves earlier, and stays after both where the one before it is and where that was.
pub spec fn Rhythm.keeps_notes_apart(self) -> Bool {
  (every note in @notes { note.early >= 0 }) and every index in 1..@notes.size {
    @notes[index - 1].start + @notes[index - 1].early < @notes[index].start
  }
}

// A note is syncopated if a position that's stronger than its own goes by before the next note.
internal spec fn Note.is_syncopated(self, positions: [Position]) -> Bool {
  any own in positions {
    own.tick == @start and any passed in positions {
      @start < passed.tick < @start + @length + @rest and passed.depth < own.depth
    }
  }
}

// Whether a beat that's stronger than the note's own goes by before the next note. Every beat is
// stronger than a note that starts between two.
internal spec fn Note.crosses_stronger_beat(self, meter: Meter, per_beat: Int) -> Bool {
  any beat, depth in meter.depths {
    @start < beat * per_beat < @start + @length + @rest
      and not any own, own_depth in meter.depths { own * per_beat == @start and own_depth <= depth }
  }
}

// Whether each position that's stronger than one with a note has a note too.
internal spec fn Rhythm.strikes_strongest(self, positions: [Position]) -> Bool {
  every weaker in positions {
    every stronger in positions {
      if stronger.depth < weaker.depth and @has_note_at(weaker) { @has_note_at(stronger) }
    }
  }
}

internal spec fn Rhythm.has_note_at(self, position: Position) -> Bool {
  any note in @notes { note.start == position.tick }
}
