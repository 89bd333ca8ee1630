part of rhythms

// A note's index in a step is the number of notes that have a place before it.
proof fn index_of_placed(places: [Size?], note: Int, end: Int) {
  require 0 <= note < end <= places.size, places[note] is not none
  decreases end
  claim placed(places, end).get(placed(places, note).size) == note

  if note + 1 < end { index_of_placed(places, note, end - 1) }
}

// A new note goes in among the others, and one that moves keeps its index.
proof fn placing_one_more(places: [Size?], note: Int, place: Size, end: Int) {
  spec after = places.with_item_at(note, place)

  require 0 <= note < places.size, 0 <= end <= places.size
  decreases end

  claim placed(places, end)
    == if note < end and places[note] is none {
      placed(after, end).without(placed(after, note).size)
    } else {
      placed(after, end)
    }

  if end > 0 { placing_one_more(places, note, place, end - 1) }
}

// Whether the rhythm has a note at each of these places, as early as that makes it, and no others.
spec fn Goal.sounds(self, places: [Size?], rhythm: Rhythm) -> Bool {
  @allows(places)
    and rhythm.notes.size == placed(places, places.size).size
    and every index, note in placed(places, places.size) {
      places[note] is some(start)
        and rhythm.notes[index].start == @ladder.tree.tick(start)
        and rhythm.notes[index].early == @ladder.tree.tick(@homes[note]) - @ladder.tree.tick(start)
    }
}

proof fn step_sounds_its_places(course: Course, step: Step) {
  require course.is_step(step)
  claim course.goal.sounds(
    course.goal.places(course.changes[..course.start + step.number - 1]),
    step.rhythm,
  )
}

proof fn rhythms_differ_by_one_place(
  goal: Goal,
  places: [Size?],
  change: PlannedChange,
  shown: Change,
  before: Rhythm,
  after: Rhythm,
) {
  spec moved = places.with_item_at(change.goal_note, goal.place(change))

  require change.goal_note < goal.homes.size, goal.sounds(places, before), goal.sounds(moved, after)
  require shown.kind == change.kind, shown.note == placed(moved, change.goal_note).size
  require match change.kind {
    :added => places[change.goal_note] is none
    :early => places[change.goal_note] == goal.homes[change.goal_note]
      and goal.starts[change.goal_note] < goal.homes[change.goal_note]
  }

  claim shown.is_all_that_differs(before, after)

  index_of_placed(moved, change.goal_note, moved.size)
  placing_one_more(places, change.goal_note, goal.place(change), places.size)
}

internal proof fn step_makes_its_change(course: Course, number: Positive) {
  claim if course.step(number - 1) is some(before) and course.step(number) is some(after) {
    after.change is some(change) and change.is_all_that_differs(before.rhythm, after.rhythm)
  }

  if course.step(number - 1) is some(before)
      and course.step(number) is some(after)
      and after.change is some(shown) {
    spec index = course.start + number - 2
    step_sounds_its_places(course, before)
    change_undoes_nothing(course.goal, course.changes, course.start, index)
    rhythms_differ_by_one_place(
      course.goal,
      course.goal.places(course.changes[..index]),
      course.changes[index],
      shown,
      before.rhythm,
      after.rhythm,
    )
  }
}

internal proof fn one_change_keeps_every_note(before: Rhythm, after: Rhythm, change: Change) {
  require change.is_all_that_differs(before, after)
  claim every note in before.notes {
    any kept in after.notes {
      kept.start + kept.early == note.start + note.early
        and (note.early == 0 or kept.start == note.start)
    }
  }
}

proof fn placed_notes_are_a_rungs(course: Course, count: Int) {
  spec goal = course.goal
  spec places = goal.places(course.changes[..count])
  spec size = schedule.made(course.changes[..count], :added)

  require 1 <= count <= course.changes.size

  claim 1 <= size <= goal.homes.size and goal.homes_in(places) == goal.ladder.onsets(size)

  places_so_far(goal, course.changes, course.start, count)
  schedule.plan_so_far(course.changes, goal.arrivals(), goal.weakening(), course.start, count)
  first_arrivals_are_a_rungs(goal, places, size)
}

proof fn first_arrivals_are_a_rungs(goal: Goal, places: [Size?], size: Positive) {
  spec homes = goal.homes_in(places)
  spec onsets = goal.ladder.onsets(size)

  require size <= goal.homes.size, goal.allows(places)
  require every note, place in places {
    (place is not none) == any turn in 0..size { goal.arrivals()[turn] == note }
  }

  claim homes == onsets

  rises_at_each_step(goal.homes)
  rises_at_each_step(onsets)
  prove every home in homes { goal.ladder.order[..size].has(home) }
  prove every turn in 0..size { homes.has(goal.ladder.order[turn]) } by {
    index_of_placed(places, goal.arrivals()[turn], places.size)
  }

  same_members_sorted(homes, onsets, (a, b) => a < b)
}

proof fn first_step_is_straight(course: Course) {
  spec goal = course.goal
  spec places = goal.places(course.changes[..course.start])

  claim goal.homes_in(places) == goal.ladder.onsets(course.start)
    and goal.starts_in(places) == goal.homes_in(places)

  places_so_far(goal, course.changes, course.start, course.start)
  schedule.plan_so_far(
    course.changes,
    goal.arrivals(),
    goal.weakening(),
    course.start,
    course.start,
  )
  placed_notes_are_a_rungs(course, course.start)
}

proof fn last_step_is_the_goal(course: Course) {
  spec goal = course.goal
  spec places = goal.places(course.changes)

  claim goal.homes_in(places) == goal.homes and goal.starts_in(places) == goal.starts

  places_so_far(goal, course.changes, course.start, course.changes.size)
  prove every note, place in places { place == goal.starts[note] }
  prove every end in 0..=places.size { placed(places, end) == range_list(0, end) }
}

internal proof fn course_has_its_ends(
  ladder: Ladder,
  note_count: Int,
  syncopation: Percent,
  start: Int,
) {
  claim if ladder.course(note_count, syncopation, start) is some(course)
      and course.step(1) is some(first)
      and ladder.rung(start) is some(rung) {
    first.rhythm == rung
  }

  claim if ladder.course(note_count, syncopation, start) is some(course)
      and course.step(course.size()) is some(last)
      and ladder.rung(note_count, syncopation) is some(goal) {
    last.rhythm == goal
  }

  claim if ladder.course(note_count, syncopation, start) is some(course)
      and ladder.rung(note_count, syncopation) is some(goal) {
    course.size() == 1 + note_count - start + goal.notes.count(note => note.early > 0)
  }

  if ladder.course(note_count, syncopation, start) is some(course) {
    first_step_is_straight(course)
    last_step_is_the_goal(course)
    prove ladder.starts(start, 0) == ladder.onsets(start)
    prove course.goal.weakening().count(levels => levels > 0) == range_list(0, note_count)
      .count(note => course.goal.starts[note] != course.goal.homes[note])
  }
}

internal proof fn step_has_a_rungs_notes(course: Course, number: Int) {
  spec goal = course.goal
  spec ladder = goal.ladder

  claim if course.step(number) is some(step) {
    step.rhythm.notes.size <= goal.homes.size and every index, note in step.rhythm.notes {
      ladder.belongs_at(note, ladder.onsets(step.rhythm.notes.size)[index])
        and note.is_syncopated(ladder.positions()) == (note.early > 0)
        and (note.early == 0 or any same, start in goal.starts {
          note.start == ladder.tree.tick(start) and ladder.belongs_at(note, goal.homes[same])
        })
    }
  }

  if course.step(number) is some(step) {
    spec places = goal.places(course.changes[..course.start + number - 1])
    spec homes = goal.homes_in(places)
    spec starts = goal.starts_in(places)
    placed_notes_are_a_rungs(course, course.start + number - 1)
    step_sounds_its_places(course, step)
    prove every index, note in step.rhythm.notes {
      note.is_syncopated(ladder.positions()) == (note.early > 0)
    } by {
      spec next = starts.get(index + 1) else ladder.size()
      home_is_strongest_until(ladder, homes.size, index, next)
      note_is_syncopated_if_early(ladder, note, homes[index], starts[index], next)
    }
  }
}
