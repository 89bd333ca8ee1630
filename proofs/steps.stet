part of rhythms

// A note's index in a step is the number of notes that have a place before it.
proof fn index_of_placed(places: [Size?], note: Int, end: Int) {
  require 0 <= note < end <= places.size, places[note] is not none
  decreases end
  claim placed(places, end).get(placed(places, note).size) == note

  if note + 1 < end { index_of_placed(places, note, end - 1) }
}

proof fn placing_one_more(places: [Size?], note: Int, place: Size, end: Int) {
  spec after = places.with_item_at(note, place)

  require 0 <= note < places.size, 0 <= end <= places.size
  decreases end

  claim placed(places, end)
    == if note < end and places[note] is none {
      placed(after, end).without(placed(after, note).size)
    } else {
      placed(after, end)
    }

  if end > 0 { placing_one_more(places, note, place, end - 1) }
}

spec fn Goal.sounds(self, places: [Size?], rhythm: Rhythm) -> Bool {
  @allows(places)
    and rhythm.notes.size == placed(places, places.size).size
    and every index, note in placed(places, places.size) {
      places[note] is some(start)
        and rhythm.notes[index].start == @ladder.tree.tick(start)
        and rhythm.notes[index].early == @ladder.tree.tick(@homes[note]) - @ladder.tree.tick(start)
    }
}

proof fn step_sounds_its_places(course: Course, step: Step) {
  require course.is_step(step)
  claim course.goal.sounds(
    course.goal.places(course.changes[..course.start + step.number - 1]),
    step.rhythm,
  )
}

proof fn rhythms_differ_by_one_place(
  goal: Goal,
  places: [Size?],
  change: Change,
  shown: Change,
  before: Rhythm,
  after: Rhythm,
) {
  spec moved = places.with_item_at(change.note, goal.place(change))

  require change.note < goal.homes.size, goal.sounds(places, before), goal.sounds(moved, after)
  require shown.kind == change.kind, shown.note == placed(moved, change.note).size
  require match change.kind {
    :added => places[change.note] is none
    :early => places[change.note] == goal.homes[change.note]
      and goal.starts[change.note] < goal.homes[change.note]
  }

  claim after.differs_only_by(shown, before)

  index_of_placed(moved, change.note, moved.size)
  placing_one_more(places, change.note, goal.place(change), places.size)
}

internal proof fn step_makes_its_change(course: Course, number: Positive) {
  claim if course.step(number - 1) is some(before) and course.step(number) is some(after) {
    after.change is some(change) and after.rhythm.differs_only_by(change, before.rhythm)
  }

  if course.step(number - 1) is some(before)
      and course.step(number) is some(after)
      and after.change is some(shown) {
    spec index = course.start + number - 2
    step_sounds_its_places(course, before)
    step_sounds_its_places(course, after)
    change_undoes_nothing(course.goal, course.changes, course.start, index)
    rhythms_differ_by_one_place(
      course.goal,
      course.goal.places(course.changes[..index]),
      course.changes[index],
      shown,
      before.rhythm,
      after.rhythm,
    )
  }
}

internal proof fn one_change_keeps_every_note(before: Rhythm, after: Rhythm, change: Change) {
  require after.differs_only_by(change, before)
  claim every note in before.notes {
    any kept in after.notes {
      kept.start + kept.early == note.start + note.early
        and (note.early == 0 or kept.start == note.start)
    }
  }

  prove every index, note in before.notes {
    after.notes.get(if change.kind is :added and index >= change.note { index + 1 } else { index })
        is some(kept)
      and kept.start + kept.early == note.start + note.early
      and (note.early == 0 or kept.start == note.start)
  }
}
