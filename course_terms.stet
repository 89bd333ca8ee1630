// The terms that the claims about a course are written in.

part of rhythms

spec fn Goal.is_reached_by(self, changes: [PlannedChange], start: Int) -> Bool {
  schedule.is_plan(changes, @arrivals(), @weakening(), start)
}

spec fn Goal.has_notes_of(self, changes: [PlannedChange]) -> Bool {
  every change in changes { change.goal_note < @homes.size }
}

// Where each of the goal's notes is struck after these changes, if it has been added.
spec fn Goal.places(self, changes: [PlannedChange]) -> [Size?] {
  claim @allows(result)

  latest = changes.last() else return @homes.map(_ => none)
  before = @places(changes[..changes.size - 1])
  if latest.goal_note < @homes.size {
    before.with_item_at(latest.goal_note, @place(latest))
  } else {
    before
  }
}

// Whether each note that has a place is at its home, or where the goal has it.
spec fn Goal.allows(self, places: [Size?]) -> Bool {
  places.size == @homes.size and every note, place in places {
    if place is some(start) { start == @homes[note] or start == @starts[note] }
  }
}

// The notes before `end` that have a place, from left to right.
spec fn placed(places: [Size?], end: Int) -> [Int] {
  require 0 <= end <= places.size
  decreases end
  claim result.size == places[..end].count(place => place is not none)
  claim every note in result { 0 <= note < end and places[note] is not none }
  claim every later in 0..result.size {
    every earlier in 0..later { result[earlier] < result[later] }
  }

  claim every note in 0..end { places[note] is none or result.has(note) }

  if end == 0 { return [] }
  placed(places, end - 1) + if places[end - 1] is none { [] } else { [end - 1] }
}

spec fn Goal.homes_in(self, places: [Size?]) -> [Size] {
  placed(places, places.size).map(note => @homes.get(note) else 0)
}

spec fn Goal.starts_in(self, places: [Size?]) -> [Size] {
  placed(places, places.size).map(note => places[note] else 0)
}

// The points for one note, and for any rest after it. A note that has no place earns none.
spec fn Goal.earned(self, places: [Size?], note: Int) -> Int {
  if not (0 <= note < places.size == @homes.size) { return 0 }
  start = places[note] else return 0
  is_followed = note + 1 < places.size and places[note + 1] is some(next) and next == start + 1
  @ladder.points_for(@homes[note], start, start + 1 < @ladder.order.size and not is_followed)
}

// The difficulty of the notes that have a place.
spec fn Goal.total(self, places: [Size?]) -> Int {
  opaque
  range_list(0, places.size).sum(note => @earned(places, note))
}

// Whether the step's rhythm and change are those that the changes up to its number make.
spec fn Course.is_step(self, step: Step) -> Bool {
  if step.number > @size() { return false }
  places = @goal.places(@changes[..@start + step.number - 1])
  latest = @changes[@start + step.number - 2]
  @goal.ladder.strikes(step.rhythm, @goal.homes_in(places), @goal.starts_in(places))
    and (step.change is none) == (step.number == 1)
    and if step.change is some(change) {
      change.kind == latest.kind and change.note == placed(places, latest.goal_note).size
    }
}

// Whether the change's note is new and on its own place, or was there and now comes early, and
// every other note is struck as it was before.
internal spec fn Change.is_all_that_differs(self, before: Rhythm, after: Rhythm) -> Bool {
  note = after.notes.get(@note) else return false
  onsets = after.notes.map(other => (other.start, other.early))
  onsets_before = before.notes.map(other => (other.start, other.early))
  match @kind {
    :added => note.early == 0 and onsets_before == onsets.without(@note)
    :early =>
      note.early > 0 and onsets_before == onsets.with_item_at(@note, (note.start + note.early, 0))
  }
}
