// Swing, which moves the middle of a beat to two thirds of the way through it.

part of notes

// Returns the rhythm with swing, in three times as many ticks, or none if those don't fit in an
// Int. A beat stays as it is if it has a tuplet, or if swing would leave a note or a rest that
// begins in it shorter than the minimum. It panics unless the rhythm `is_within_bar`.
pub fn Rhythm.swung(self) -> Rhythm? {
  claim never panics except [outside_its_bar]

  // A claim only covers the calls that return, so this says that any other rhythm makes it panic.
  claim @is_within_bar()

  claim (result is none) == (3 * max(@ticks.per_bar, @ticks.per_whole) > Int.max_value())
  claim if result is some(swung) {
    swung.ticks.are_triple(@ticks) and swung.difficulty == @difficulty
  }

  claim if result is some(swung) {
    swung.notes.size == @notes.size and every index, note in @notes {
      every point: Point {
        swung.notes[index].time(point) == @swung_time(note.time(point), swung.ticks.shortest)
      }
    }
  }

  // A `require` would give each importer's call a `slow-guard` warning.
  if not @is_within_bar() { outside_its_bar(self) }

  finer = try @ticks.tripled()
  swing = Swing { ticks: @ticks, straight: @straight_beats(finer.shortest) }

  // Without this step, an importer's `stet prove` can give up before it looks inside `swung_time`.
  prove every tick: Int {
    @swung_time(tick, finer.shortest)
      == finer_time(tick, @ticks.per_beat, not swing.straight.has(tick / @ticks.per_beat))
  } by {
    // Only an importer needs this line, so it mustn't be pruned.
    unfold @swung_time(tick, finer.shortest)
  }

  Rhythm { notes: @notes.map(note => swing.note(note)), ticks: finer, difficulty: @difficulty }
}

fn outside_its_bar(rhythm: Rhythm) -> never {
  proved require not rhythm.is_within_bar()

  panic("can't swing a rhythm that has a negative number or a time outside its bar")
}

// Whether every time in the rhythm is inside its bar, and no note or rest runs backward. That's
// only false of one that a caller has edited.
pub fn Rhythm.is_within_bar(self) -> Bool { @notes.all(note => note.is_within(@ticks.per_bar)) }

fn Note.is_within(self, per_bar: Positive) -> Bool {
  0 <= @start < per_bar
    and 0 <= @early < per_bar - @start
    and 0 <= @length <= per_bar - @start
    and 0 <= @rest <= per_bar - @start - @length
}

// The beats that don't swing, counted from 0. `shortest` is in the swung rhythm's ticks.
fn Rhythm.straight_beats(self, shortest: Positive) -> Set<Int> {
  proved require @is_within_bar() and can_triple_bar(@ticks)
  claim every beat: Int { result.has(beat) == @stays_straight(beat, shortest) }

  per_beat = @ticks.per_beat
  step = finest_half(per_beat)
  var straight = Set<Int>()
  for done, note in @notes {
    invariant every beat: Int {
      straight.has(beat)
        == any earlier in @notes[..done] { earlier.holds_back(beat, per_beat, shortest) }
    }

    stop = note.start + note.length
    place = note.start + note.early
    if note.start % step != 0 or is_cut_short(note.start, stop, @ticks, shortest) {
      straight.add(note.start / per_beat)
    }

    if stop % step != 0 or is_cut_short(stop, stop + note.rest, @ticks, shortest) {
      straight.add(stop / per_beat)
    }

    if place % step != 0 { straight.add(place / per_beat) }
  }

  straight
}

// Halving a beat again and again reaches the multiples of this many ticks, and no other tick.
fn finest_half(per_beat: Positive) -> Positive {
  claim every tick: Int {
    if tick >= 0 { halving_reaches(tick, per_beat) == (tick % result == 0) }
  }

  var part = per_beat
  spec var halvings = 0
  while part % 2 == 0 {
    invariant 0 <= halvings < 63 and per_beat == part * 2.power(halvings)

    part /= 2
    spec halvings += 1
  }

  prove every tick: Int {
    if tick >= 0 { halving_reaches(tick, per_beat) == (tick % part == 0) }
  } by {
    halving_reaches_the_multiples(tick, per_beat, part, halvings)
  }

  part
}

// Whether there's a note or a rest between these times that would be too short if the beat that it
// begins in swung. If it ends in a later beat, swinging that one too can only lengthen it.
fn is_cut_short(from: Int, to: Int, ticks: Ticks, shortest: Positive) -> Bool {
  proved require can_swing(from, ticks) and can_swing(to, ticks)
  claim result == is_cut_short_by(from / ticks.per_beat, from, to, ticks.per_beat, shortest)

  end = if to / ticks.per_beat == from / ticks.per_beat { swung_tick(to, ticks) } else { 3 * to }
  from < to and end - swung_tick(from, ticks) < shortest
}

// Takes times from a rhythm that has these ticks to its swung version.
type Swing { ticks: Ticks, straight: Set<Int> }

fn Swing.note(self, note: Note) -> Note {
  proved require note.is_within(@ticks.per_bar) and can_triple_bar(@ticks)
  claim every point: Point {
    swings = not @straight.has(note.time(point) / @ticks.per_beat)
    result.time(point) == finer_time(note.time(point), @ticks.per_beat, swings)
  }

  start = @tick(note.start)
  stop = @tick(note.start + note.length)
  Note {
    start,
    length: stop - start,
    rest: @tick(note.start + note.length + note.rest) - stop,
    early: @tick(note.start + note.early) - start,
  }
}

fn Swing.tick(self, tick: Int) -> Int {
  proved require can_swing(tick, @ticks)

  if @straight.has(tick / @ticks.per_beat) { 3 * tick } else { swung_tick(tick, @ticks) }
}

// Where a time goes if its beat swings, in ticks that are three times as fine. The delay grows
// evenly from nothing at either end of the beat to a sixth of it in the middle.
fn swung_tick(tick: Int, ticks: Ticks) -> Int {
  proved require can_swing(tick, ticks)
  claim result == finer_time(tick, ticks.per_beat, true)
  claim 3 * tick <= result <= 3 * ticks.per_bar

  offset = tick % ticks.per_beat
  3 * tick + min(offset, ticks.per_beat - offset)
}
