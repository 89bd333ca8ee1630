// A course, whose steps lead up to one rhythm of a ladder by one change at a time.

part of rhythms

pub data Step {
  // The first step is number 1.
  number: Positive,
  rhythm: Rhythm,
  // What's new since the step before, and in which of this rhythm's notes. The first has none.
  change: Change?,
}

// A step's rhythm is only built when it's asked for, since all of them together would cost the
// square of the goal's size.
pub type Course {
  goal: Goal,
  // The changes from an empty bar to the goal. The first `start` of them make the first step.
  changes: List<Change>,
  start: Positive,
  // Each step's difficulty, so that a search needn't build any rhythms.
  difficulties: List<Int>,
}

// The positions where the goal's notes belong, and those where they're struck.
type Goal { ladder: Ladder, homes: List<Size>, starts: List<Size> }

// Returns the course from `rung(start)` to `rung(note_count, syncopation)`, or none unless
// 1 <= start <= note_count <= `size()`.
pub fn Ladder.course(self, note_count: Int, syncopation: Percent = 0, start: Int = 1) -> Course? {
  if not (1 <= start <= note_count <= @size()) { return none }

  homes = @onsets(note_count)
  goal = Goal { ladder: self, starts: anticipate(@tree, @pushes, homes, syncopation), homes }
  changes = schedule.plan(goal.arrivals(), goal.weakening(), start)
  Course { difficulties: goal.difficulties(changes)[start - 1..], goal, changes, start }
}

// The number of steps.
pub fn Course.size(self) -> Positive { @difficulties.size }

// Returns the step that has this number, or none if that isn't from 1 to `size()`.
pub fn Course.step(self, number: Int) -> Step? {
  if not (1 <= number <= @size()) { return none }

  made = @changes[..@start + number - 1]
  var places = List<Size?>.filled(@goal.homes.size, none)
  for change in made { places[change.note] = @goal.place(change) }

  // A change refers to a note of the goal, and this step may lack some of those to its left.
  latest = made[made.size - 1]
  change = Change { ..latest, note: places[..latest.note].count(place => place is not none) }
  Step { number, rhythm: @goal.rhythm(places), change: if number > 1 { change } else { none } }
}

// Returns this many steps, as evenly spaced in difficulty as they can be, or every step if there
// aren't so many. The last is always the goal.
pub fn Course.lessons(self, count: Positive) -> List<Step> {
  lessons.choose(@difficulties, min(count, @size())).map(index => @step(index + 1) else never)
}

// Returns the hardest step that's at or below this difficulty, or none if every step is harder.
pub fn Course.hardest_up_to(self, difficulty: Int) -> Step? {
  @step(@difficulties.partition_point(other => other <= difficulty))
}

// The index of each of the goal's notes, in the order that the ladder adds them.
fn Goal.arrivals(self) -> List<Size> {
  @ladder.order[..@homes.size].map(home => @homes.partition_point(other => other < home))
}

// The number of levels by which each note is weaker than its home.
fn Goal.weakening(self) -> List<Size> {
  positions = @ladder.tree.positions
  List.filled_by(
    @homes.size,
    note => positions[@starts[note]].depth - positions[@homes[note]].depth,
  )
}

// The position where a change puts its note.
fn Goal.place(self, change: Change) -> Size {
  match change.kind {
    :added => @homes[change.note]
    :early => @starts[change.note]
  }
}

// The rhythm that strikes each of the goal's notes at its place, and leaves out those with none.
fn Goal.rhythm(self, places: [Size?]) -> Rhythm {
  var homes = List<Size>(), starts = List<Size>()
  for note, place in places {
    start = place else continue
    homes.push(@homes[note])
    starts.push(start)
  }

  @ladder.rhythm(homes, starts)
}

// Returns the difficulty after each change. It only scores the notes that the change can affect,
// which are its own and the one before, whose rest it may take away.
fn Goal.difficulties(self, changes: [Change]) -> List<Int> {
  var places = List<Size?>.filled(@homes.size, none), difficulty = 0, difficulties = List<Int>()
  for change in changes {
    before = @points_of(places, change.note - 1) + @points_of(places, change.note)
    places[change.note] = @place(change)
    after = @points_of(places, change.note - 1) + @points_of(places, change.note)
    difficulty = difficulty.checked_add(after - before) else too_large_to_score(@ladder.size())
    difficulties.push(difficulty)
  }

  difficulties
}

// The points that one of the goal's notes earns, or 0 if it has no place. Only the goal's very next
// note can be close enough to leave it no room for a rest.
fn Goal.points_of(self, places: [Size?], note: Int) -> Int {
  if note < 0 { return 0 }
  start = places[note] else return 0
  next = if note + 1 < places.size { places[note + 1] } else { none }
  has_rest = @ladder.is_detached[@homes[note]] and start + 1 < (next else @ladder.size())
  points(@ladder.tree.positions[@homes[note]], @ladder.tree.positions[start], has_rest)
}
