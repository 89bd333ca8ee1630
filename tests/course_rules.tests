// Tries courses on random meters and styles. The examples are in course.tests.

import random
import rhythms { Change, Course, Ladder, Note, Percent, Rhythm, Step, is_detached, positions_of }
import ./helpers { course_of, rung, steps, trial_for, trials }

data Request { ladder: Ladder, note_count: Int, syncopation: Percent, start: Int }

// A ladder, with any goal and start that it has.
fn each_request() -> Request {
  seed = each(0..trials)
  ladder = trial_for(seed).ladder
  var rng = random.new(seed)
  note_count = rng.between(1, min(ladder.size(), 40))
  start = each(1, rng.between(1, note_count))
  Request { ladder, note_count, syncopation: each(40, 100), start }
}

fn Request.course(self) -> Course { course_of(@ladder, @note_count, @syncopation, @start) }

fn own_tick(note: Note) -> Int { note.start + note.early }

test "each step is harder, undoes nothing and fills the bar, and the last is the goal" {
  request = each_request()
  all = steps(request.course())
  expect all[0].rhythm == request.ladder.rung(request.start)
  expect all[all.size - 1].rhythm == request.ladder.rung(request.note_count, request.syncopation)
  for index in 1..all.size {
    before = all[index - 1].rhythm
    rhythm = all[index].rhythm
    expect rhythm.difficulty > before.difficulty
    expect before.notes.all(note => rhythm.notes.any(kept => {
      own_tick(kept) == own_tick(note) and (note.early == 0 or kept.start == note.start)
    }))

    var now = 0, last_own_tick = -1
    for note in rhythm.notes {
      expect note.start == now and last_own_tick < note.start and note.early >= 0
      expect note.length >= rhythm.ticks.shortest
      expect note.rest == 0 or note.rest >= rhythm.ticks.shortest
      now += note.length + note.rest
      last_own_tick = own_tick(note)
    }

    expect now == rhythm.ticks.per_bar
  }
}

// What follows is a slow model of a course. It only asks the ladder for its rungs, its positions
// and which of them are detached.

data Onset { own_tick: Int, early: Int }

fn Ladder.position_at(self, tick: Int) -> rhythms.TreePosition {
  positions_of(self).first_where(position => position.tick == tick) else panic("not a position")
}

fn Ladder.levels_weakened(self, onset: Onset) -> Int {
  @position_at(onset.own_tick - onset.early).depth - @position_at(onset.own_tick).depth
}

fn Ladder.slow_rhythm(self, onsets: [Onset]) -> Rhythm {
  ticks = rung(self, 1).ticks
  var notes = List<Note>(), difficulty = 0
  for index, onset in onsets {
    start = onset.own_tick - onset.early
    end = onsets.get(index + 1).map(next => next.own_tick - next.early) else ticks.per_bar
    home = positions_of(self).count(position => position.tick < onset.own_tick)
    covered =
      positions_of(self).filter(position => is_detached(self, home) and start < position.tick < end)
    stop = covered.min_by(position => (position.depth, -position.tick))?.tick else end
    notes.push(Note { start, length: stop - start, rest: end - stop, early: onset.early })
    difficulty += 2 + Int(stop < end) + @position_at(start).effort + 3 * @levels_weakened(onset)
  }

  Rhythm { notes, ticks, difficulty }
}

fn Request.slow_steps(self) -> List<Step> {
  goal = rung(@ladder, @note_count, @syncopation).notes
  shifts = goal
    .filter(note => note.early > 0)
    .map(note => Onset { own_tick: own_tick(note), early: note.early })

  var onsets = rung(@ladder, @start).notes.map(note => Onset { own_tick: note.start, early: 0 })
  var so_far: List<Step> = [Step { number: 1, rhythm: @ladder.slow_rhythm(onsets), change: none }]
  while onsets.size < goal.size or not shifts.all(shift => onsets.has(shift)) {
    is_behind = onsets.count(onset => onset.early > 0) < shifts.size * onsets.size / goal.size
    waiting = shifts.filter(shift => onsets.has(Onset { ..shift, early: 0 }))
    mildest = waiting.min_by(shift => (@ladder.levels_weakened(shift), shift.own_tick))
    change = if is_behind and mildest is some(shift) {
      note = onsets.count(onset => onset.own_tick < shift.own_tick)
      onsets[note] = shift
      Change { kind: :early, note }
    } else {
      denser = rung(@ladder, onsets.size + 1).notes
      note = denser.find_where(other => not onsets.any(onset => onset.own_tick == other.start))
        else panic("a denser rung has a new note")
      onsets.insert(note, Onset { own_tick: denser[note].start, early: 0 })
      Change { kind: :added, note }
    }

    so_far.push(Step { number: so_far.size + 1, rhythm: @ladder.slow_rhythm(onsets), change })
  }

  so_far
}

test "a course has the steps that its rules give, one at a time" {
  request = each_request()
  expect steps(request.course()) == request.slow_steps()
}

test "a step is found from its own difficulty, and the one before from a point less" {
  course = each_request().course()
  for step in steps(course) {
    expect course.hardest_up_to(step.rhythm.difficulty) == step
    expect course.hardest_up_to(step.rhythm.difficulty - 1) == course.step(step.number - 1)
  }
}

test "lessons are steps in order, and end on the goal" {
  request = each_request()
  course = request.course()
  for count in [1, 2, 3, 8, course.size()] {
    chosen = course.lessons(count)
    expect chosen.size == min(count, course.size())
    expect chosen.all(step => course.step(step.number) == step)
    for index in 1..chosen.size { expect chosen[index - 1].number < chosen[index].number }
    expect chosen.last()?.rhythm == request.ladder.rung(request.note_count, request.syncopation)
  }
}
