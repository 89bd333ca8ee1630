// A course, whose steps lead up to one rhythm of a ladder by one change at a time.

part of rhythms

pub data Step {
  // The first step is number 1.
  number: Positive,
  rhythm: Rhythm,
  // What's new since the step before, and in which of this rhythm's notes. The first has none.
  change: Change?,
}

// `note` is an index into the step's notes, so it counts from 0 at the left.
pub data Change { kind: ChangeKind, note: Size }

// A step's rhythm is only built when it's asked for, since all of them together would cost the
// square of the goal's size.
pub type Course {
  goal: Goal,
  // The changes from an empty bar to the goal. The first step is made by `first_rung` of them.
  changes: List<PlannedChange>,
  first_rung: Positive,
  // Each step's difficulty, so that a search needn't build any rhythms.
  difficulties: List<Int>,
}
  claim 1 <= @first_rung <= @goal.homes.size and @goal.is_reached_by(@changes, @first_rung)
  claim @goal.has_notes_of(@changes)
  claim @difficulties.size == @changes.size - @first_rung + 1 >= 1
  claim every index, difficulty in @difficulties {
    difficulty == @goal.total(@goal.struck_after(@changes[..@first_rung + index]))
  }
  claim lessons.is_rising(@difficulties)

// The positions where the goal's notes belong, and those where they're struck.
type Goal { ladder: Ladder, homes: List<Size>, starts: List<Size> }
  claim @ladder.can_strike(@homes, @starts)
  claim @homes.size <= @ladder.order.size and @homes == @ladder.onsets(@homes.size)

// Returns the course from `rung(start)` to `rung(note_count, syncopation)`, or none unless
// 1 <= start <= note_count <= `size()`.
pub fn Ladder.course(self, note_count: Int, syncopation: Percent = 0, start: Int = 1) -> Course? {
  claim never panics except [too_large_to_score]
  claim (result is not none) == (1 <= start <= note_count <= @size())
  claim if result is some(course) {
    identical(course.goal.ladder, self)
      and course.goal.homes == @onsets(note_count)
      and course.goal.starts == @starts(note_count, syncopation)
      and course.first_rung == start
  }

  if not (1 <= start <= note_count <= @size()) { return none }

  homes = @onsets(note_count)
  goal = Goal { ladder: self, starts: anticipate(@tree, @pushes, homes, syncopation), homes }
  changes = schedule.plan(goal.arrivals(), goal.weakening(), start)
  proof schedule.plan_so_far(changes, goal.arrivals(), goal.weakening(), start, changes.size)
  difficulties = goal.difficulties(changes)
  prove lessons.is_rising(difficulties) by { totals_rise(goal, changes, start, changes.size) }
  Course { goal, changes, first_rung: start, difficulties: difficulties[start - 1..] }
}

// The number of steps.
pub fn Course.size(self) -> Positive { @difficulties.size }

// Returns the step that has this number, or none if that isn't from 1 to `size()`.
pub fn Course.step(self, number: Int) -> Step? {
  claim never panics except [too_large_to_score]
  claim (result is not none) == (1 <= number <= @size())
  claim if result is some(step) {
    step.number == number
      and step.rhythm.difficulty == @difficulties[number - 1]
      and step.rhythm.fills_bar()
      and step.rhythm.has_nothing_too_short()
      and step.rhythm.keeps_notes_apart()
      and step.rhythm.is_within_bar()
  }

  claim if result is some(step) { @is_step(step) }

  if not (1 <= number <= @size()) { return none }

  made = @changes[..@first_rung + number - 1]
  var struck_at = List<Size?>.filled(@goal.homes.size, none)
  for done, change in made {
    invariant struck_at == @goal.struck_after(made[..done])

    struck_at[change.goal_note] = @goal.destination(change)
  }

  // This step may lack some of the goal's notes to the left of the one that changed.
  latest = made[made.size - 1]
  note = struck_at[..latest.goal_note].count(at => at is not none)
  change = Change { kind: latest.kind, note }
  proof downbeat_is_struck(self, made.size)
  Step { number, rhythm: @goal.rhythm(struck_at), change: if number > 1 { change } else { none } }
}

// Returns this many steps, as evenly spaced in difficulty as they can be, or every step if there
// aren't so many. The last is always the goal.
pub fn Course.lessons(self, count: Positive) -> List<Step> {
  claim never panics except [too_large_to_score]
  claim result.size == min(count, @size()) and result[result.size - 1].number == @size()
  claim result.size == 1 or result[0].number == 1
  claim every lesson in result { @step(lesson.number) == some(lesson) }
  claim every index in 1..result.size { result[index - 1].number < result[index].number }
  claim every index, lesson in result {
    lesson.number == lessons.choose(@difficulties, result.size)[index] + 1
  }

  lessons.choose(@difficulties, min(count, @size())).map(index => @step(index + 1) else never)
}

// Returns the hardest step that's at or below this difficulty, or none if every step is harder.
pub fn Course.hardest_up_to(self, difficulty: Int) -> Step? {
  claim never panics except [too_large_to_score]
  claim if result is some(step) {
    @step(step.number) == some(step) and step.rhythm.difficulty <= difficulty
  }

  claim every number in (result?.number else 0) + 1..=@size() {
    if @step(number) is some(later) { later.rhythm.difficulty > difficulty }
  }

  @step(@difficulties.partition_point(other => other <= difficulty))
}

// The index of each of the goal's notes, in the order that the ladder adds them.
fn Goal.arrivals(self) -> List<Size> {
  claim never panics
  claim order.is_order_of(result, @homes.size)
  claim every turn, note in result { @homes[note] == @ladder.order[turn] }

  proof rises_at_each_step(@homes)
  @ladder.order[..@homes.size].map(home => @homes.partition_point(other => other < home))
}

// The number of levels by which each note is weaker than its home.
fn Goal.weakening(self) -> List<Size> {
  claim never panics
  claim result.size == @homes.size
  claim every note, levels in result {
    levels
        == @ladder.tree.positions[@starts[note]].depth - @ladder.tree.positions[@homes[note]].depth
      and (levels > 0) == (@starts[note] != @homes[note])
  }

  positions = @ladder.tree.positions
  List.filled_by(
    @homes.size,
    note => positions[@starts[note]].depth - positions[@homes[note]].depth,
  )
}

// The position where a change puts its note.
fn Goal.destination(self, change: PlannedChange) -> Size {
  require change.goal_note < @homes.size

  match change.kind {
    :added => @homes[change.goal_note]
    :early => @starts[change.goal_note]
  }
}

// The rhythm of one step. Here and below, `struck_at` has an item for each of the goal's notes.
// It's the position where the step strikes that note, or none if the note hasn't been added yet.
fn Goal.rhythm(self, struck_at: [Size?]) -> Rhythm {
  proved require @allows(struck_at) and struck_at[0] is not none
  claim never panics except [too_large_to_score]
  claim @ladder.is_rhythm_of(result, @homes_in(struck_at), @starts_in(struck_at))
  claim result.fills_bar() and result.has_nothing_too_short() and result.keeps_notes_apart()
  claim result.difficulty == @total(struck_at)

  var homes = List<Size>(), starts = List<Size>()
  for note, at in struck_at {
    invariant homes.size == starts.size == struck_notes(struck_at, note).size
    invariant every index, other in struck_notes(struck_at, note) {
      homes[index] == @homes[other] and struck_at[other] == some(starts[index])
    }

    position = at else continue
    homes.push(@homes[note])
    starts.push(position)
  }

  prove homes == @homes_in(struck_at) and starts == @starts_in(struck_at)
  proof allowed_notes_can_be_struck(self, struck_at)
  proof score_is_the_total(self, struck_at)
  @ladder.rhythm(homes, starts)
}

// Returns the difficulty after each change. It only scores the notes that the change can affect,
// which are its own and the one before, whose rest it may take away.
fn Goal.difficulties(self, changes: [PlannedChange]) -> List<Int> {
  proved require @has_notes_of(changes)
  claim never panics except [too_large_to_score]
  claim result.size == changes.size
  claim every index, difficulty in result {
    difficulty == @total(@struck_after(changes[..index + 1]))
  }

  var struck_at = List<Size?>.filled(@homes.size, none), difficulty = 0, difficulties = List<Int>()
  for done, change in changes {
    invariant struck_at == @struck_after(changes[..done]) and difficulty == @total(struck_at)
    invariant difficulties.size == done

    proof change_is_local(self, struck_at, change.goal_note, @destination(change))
    before = @points_of(struck_at, change.goal_note - 1) + @points_of(struck_at, change.goal_note)
    struck_at[change.goal_note] = @destination(change)
    after = @points_of(struck_at, change.goal_note - 1) + @points_of(struck_at, change.goal_note)
    proof total_is_bounded(self, struck_at)
    difficulty = difficulty.checked_add(after - before) else too_large_to_score(@ladder.size())
    difficulties.push(difficulty)
  }

  difficulties
}

// The points that one of the goal's notes earns, or 0 if it isn't struck. Only the goal's very next
// note can be close enough to leave it no room for a rest.
fn Goal.points_of(self, struck_at: [Size?], note: Int) -> Int {
  proved require @allows(struck_at) and note < struck_at.size
  claim result == @earned(struck_at, note)
  claim 0 <= result <= most_points(@ladder.size())

  if note < 0 { return 0 }
  position = struck_at[note] else return 0
  next = if note + 1 < struck_at.size { struck_at[note + 1] } else { none }
  has_rest = @ladder.is_detached[@homes[note]] and position + 1 < (next else @ladder.size())
  points(@ladder.tree.positions[@homes[note]], @ladder.tree.positions[position], has_rest)
}
