// The terms that the claims about swing are written in.

part of notes

// Whether every time in the bar still fits in an Int, in ticks that are three times as fine.
spec fn can_triple_bar(ticks: Ticks) -> Bool { 3 * ticks.per_bar <= Int.max_value() }

spec fn can_swing(tick: Int, ticks: Ticks) -> Bool {
  0 <= tick <= ticks.per_bar and can_triple_bar(ticks)
}

// A note's times are where it begins, where it stops, where any rest ends, and its own place.
internal type Point = start | stop | end | place

internal spec fn Note.time(self, point: Point) -> Int {
  match point {
    :start => @start
    :stop => @start + @length
    :end => @start + @length + @rest
    :place => @start + @early
  }
}

// Whether the note has a rest just if the other does, and is early just if the other is.
internal spec fn Note.has_marks_of(self, other: Note) -> Bool {
  (@rest > 0) == (other.rest > 0) and (@early > 0) == (other.early > 0)
}

// Where a time belongs, in ticks that are three times as fine. If its beat swings, the first half
// is 4/3 as long as it was, and the second half 2/3.
internal spec fn finer_time(tick: Int, per_beat: Positive, swings: Bool) -> Int {
  opaque
  begins = tick / per_beat * per_beat
  ends = begins + per_beat
  if not swings {
    3 * tick
  } else if tick - begins <= ends - tick {
    3 * begins + 4 * (tick - begins)
  } else {
    3 * ends - 2 * (ends - tick)
  }
}

// Whether a time swings depends only on its beat. `shortest` is in the swung rhythm's ticks, here
// and below.
internal spec fn Rhythm.swung_time(self, tick: Int, shortest: Int) -> Int {
  opaque
  finer_time(tick, @ticks.per_beat, swings: not @stays_straight(tick / @ticks.per_beat, shortest))
}

spec fn Rhythm.stays_straight(self, beat: Int, shortest: Int) -> Bool {
  opaque
  any note in @notes { note.holds_back(beat, @ticks.per_beat, shortest) }
}

spec fn Note.holds_back(self, beat: Int, per_beat: Positive, shortest: Int) -> Bool {
  is_tuplet_in(beat, @time(:start), per_beat)
    or is_tuplet_in(beat, @time(:stop), per_beat)
    or is_tuplet_in(beat, @time(:place), per_beat)
    or is_cut_short_by(beat, @time(:start), @time(:stop), per_beat, shortest)
    or is_cut_short_by(beat, @time(:stop), @time(:end), per_beat, shortest)
}

spec fn is_tuplet_in(beat: Int, tick: Int, per_beat: Positive) -> Bool {
  tick / per_beat == beat and not halving_reaches(tick, per_beat)
}

spec fn halving_reaches(tick: Int, per_beat: Positive) -> Bool {
  opaque
  any halvings: Size { tick * 2.power(halvings) % per_beat == 0 }
}

// Whether a note or a rest begins in this beat, and would be too short if just this beat swung.
spec fn is_cut_short_by(beat: Int, from: Int, to: Int, per_beat: Positive, shortest: Int) -> Bool {
  from < to
    and from / per_beat == beat
    and finer_time(to, per_beat, to / per_beat == beat) - finer_time(from, per_beat, true)
      < shortest
}
