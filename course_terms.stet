// The terms that the claims about a course are written in.

part of rhythms

spec fn Goal.is_reached_by(self, changes: [PlannedChange], first_rung: Int) -> Bool {
  schedule.is_plan(changes, @arrivals(), @weakening(), first_rung)
}

spec fn Goal.has_notes_of(self, changes: [PlannedChange]) -> Bool {
  every change in changes { change.goal_note < @homes.size }
}

// Where each of the goal's notes is struck after these changes, if it has been added.
spec fn Goal.struck_after(self, changes: [PlannedChange]) -> [Size?] {
  claim @allows(result)

  latest = changes.last() else return @homes.map(_ => none)
  before = @struck_after(changes[..changes.size - 1])
  if latest.goal_note < @homes.size {
    before.with_item_at(latest.goal_note, @destination(latest))
  } else {
    before
  }
}

// Whether each note that's struck is at its home, or where the goal has it.
spec fn Goal.allows(self, struck_at: [Size?]) -> Bool {
  struck_at.size == @homes.size and every note, at in struck_at {
    if at is some(position) { position == @homes[note] or position == @starts[note] }
  }
}

// The notes before `end` that are struck, from left to right.
spec fn struck_notes(struck_at: [Size?], end: Int) -> [Int] {
  require 0 <= end <= struck_at.size
  decreases end
  claim result.size == struck_at[..end].count(at => at is not none)
  claim every note in result { 0 <= note < end and struck_at[note] is not none }
  claim every later in 0..result.size {
    every earlier in 0..later { result[earlier] < result[later] }
  }

  claim every note in 0..end { struck_at[note] is none or result.has(note) }

  if end == 0 { return [] }
  struck_notes(struck_at, end - 1) + if struck_at[end - 1] is none { [] } else { [end - 1] }
}

spec fn Goal.homes_in(self, struck_at: [Size?]) -> [Size] {
  struck_notes(struck_at, struck_at.size).map(note => @homes.get(note) else 0)
}

spec fn Goal.starts_in(self, struck_at: [Size?]) -> [Size] {
  struck_notes(struck_at, struck_at.size).map(note => struck_at[note] else 0)
}

// The points for one note, and for any rest after it. A note that isn't struck earns none.
spec fn Goal.earned(self, struck_at: [Size?], note: Int) -> Int {
  if not (0 <= note < struck_at.size == @homes.size) { return 0 }
  position = struck_at[note] else return 0
  is_followed =
    note + 1 < struck_at.size and struck_at[note + 1] is some(next) and next == position + 1
  @ladder.points_for(@homes[note], position, position + 1 < @ladder.order.size and not is_followed)
}

// The difficulty of the notes that are struck.
spec fn Goal.total(self, struck_at: [Size?]) -> Int {
  opaque
  range_list(0, struck_at.size).sum(note => @earned(struck_at, note))
}

// Whether the step's rhythm and change are those that the changes up to its number make.
spec fn Course.is_step(self, step: Step) -> Bool {
  if step.number > @size() { return false }
  struck_at = @goal.struck_after(@changes[..@first_rung + step.number - 1])
  latest = @changes[@first_rung + step.number - 2]
  @goal.ladder.is_rhythm_of(step.rhythm, @goal.homes_in(struck_at), @goal.starts_in(struck_at))
    and (step.change is none) == (step.number == 1)
    and if step.change is some(change) {
      change.kind == latest.kind and change.note == struck_notes(struck_at, latest.goal_note).size
    }
}

// Whether the change's note is new and on its own place, or was there and now comes early, and
// every other note is struck as it was before.
internal spec fn Change.is_all_that_differs(self, before: Rhythm, after: Rhythm) -> Bool {
  note = after.notes.get(@note) else return false
  onsets = after.notes.map(other => (other.start, other.early))
  onsets_before = before.notes.map(other => (other.start, other.early))
  match @kind {
    :added => note.early == 0 and onsets_before == onsets.without(@note)
    :early =>
      note.early > 0 and onsets_before == onsets.with_item_at(@note, (note.start + note.early, 0))
  }
}
