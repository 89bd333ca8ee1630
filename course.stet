// A course, whose steps lead up to one rhythm of a ladder by one change at a time.

part of rhythms

pub data Step {
  // The first step is number 1.
  number: Positive,
  rhythm: Rhythm,
  // What's new since the step before, and in which of this rhythm's notes. The first has none.
  change: Change?,
}

// A step's rhythm is only built when it's asked for, since all of them together would cost the
// square of the goal's size.
pub type Course {
  goal: Goal,
  // The changes from an empty bar to the goal. The first `start` of them make the first step.
  changes: List<Change>,
  start: Positive,
}

// The positions where the goal's notes belong, and those where they're struck.
type Goal { ladder: Ladder, homes: List<Size>, starts: List<Size> }

// Returns the course from `rung(start)` to `rung(note_count, syncopation)`, or none unless
// 1 <= start <= note_count <= `size()`.
pub fn Ladder.course(self, note_count: Int, syncopation: Percent = 0, start: Int = 1) -> Course? {
  if not (1 <= start <= note_count <= @size()) { return none }

  homes = @onsets(note_count)
  goal = Goal { ladder: self, starts: anticipate(@tree, @pushes, homes, syncopation), homes }
  Course { changes: schedule.plan(goal.arrivals(), goal.weakening(), start), goal, start }
}

// The number of steps.
pub fn Course.size(self) -> Positive { @changes.size - @start + 1 }

// Returns the step that has this number, or none if that isn't from 1 to `size()`.
pub fn Course.step(self, number: Int) -> Step? {
  if not (1 <= number <= @size()) { return none }

  made = @changes[..@start + number - 1]
  var places = List<Size?>.filled(@goal.homes.size, none)
  for change in made { places[change.note] = @goal.place(change) }

  // A change refers to a note of the goal, and this step may lack some of those to its left.
  latest = made[made.size - 1]
  change = Change { ..latest, note: places[..latest.note].count(place => place is not none) }
  Step { number, rhythm: @goal.rhythm(places), change: if number > 1 { change } else { none } }
}

// The index of each of the goal's notes, in the order that the ladder adds them.
fn Goal.arrivals(self) -> List<Size> {
  @ladder.order[..@homes.size].map(home => @homes.partition_point(other => other < home))
}

// The number of levels by which each note is weaker than its home.
fn Goal.weakening(self) -> List<Size> {
  positions = @ladder.tree.positions
  List.filled_by(
    @homes.size,
    note => positions[@starts[note]].depth - positions[@homes[note]].depth,
  )
}

// The position where a change puts its note.
fn Goal.place(self, change: Change) -> Size {
  match change.kind {
    :added => @homes[change.note]
    :early => @starts[change.note]
  }
}

// The rhythm that strikes each of the goal's notes at its place, and leaves out those with none.
fn Goal.rhythm(self, places: [Size?]) -> Rhythm {
  var homes = List<Size>(), starts = List<Size>()
  for note, place in places {
    start = place else continue
    homes.push(@homes[note])
    starts.push(start)
  }

  @ladder.rhythm(homes, starts)
}
