part of rhythms

// A note's index in a step is the number of notes that are struck before it.
proof fn index_of_struck(struck_at: [Size?], note: Int, end: Int) {
  require 0 <= note < end <= struck_at.size, struck_at[note] is not none
  decreases end
  claim struck_notes(struck_at, end).get(struck_notes(struck_at, note).size) == note

  if note + 1 < end { index_of_struck(struck_at, note, end - 1) }
}

// A new note goes in among the others, and one that moves keeps its index.
proof fn striking_one_more(struck_at: [Size?], note: Int, at: Size, end: Int) {
  spec after = struck_at.with_item_at(note, at)

  require 0 <= note < struck_at.size, 0 <= end <= struck_at.size
  decreases end

  claim struck_notes(struck_at, end)
    == if note < end and struck_at[note] is none {
      struck_notes(after, end).without(struck_notes(after, note).size)
    } else {
      struck_notes(after, end)
    }

  if end > 0 { striking_one_more(struck_at, note, at, end - 1) }
}

// Whether the rhythm has just the notes that are struck, each as early as its position makes it.
spec fn Goal.sounds(self, struck_at: [Size?], rhythm: Rhythm) -> Bool {
  @allows(struck_at)
    and rhythm.notes.size == struck_notes(struck_at, struck_at.size).size
    and every index, note in struck_notes(struck_at, struck_at.size) {
      struck_at[note] is some(start)
        and rhythm.notes[index].start == @ladder.tree.tick(start)
        and rhythm.notes[index].early == @ladder.tree.tick(@homes[note]) - @ladder.tree.tick(start)
    }
}

proof fn step_sounds_its_notes(course: Course, step: Step) {
  require course.is_step(step)
  claim course.goal.sounds(
    course.goal.struck_after(course.changes[..course.first_rung + step.number - 1]),
    step.rhythm,
  )
}

proof fn rhythms_differ_by_one_note(
  goal: Goal,
  struck_at: [Size?],
  change: PlannedChange,
  shown: Change,
  before: Rhythm,
  after: Rhythm,
) {
  spec moved = struck_at.with_item_at(change.goal_note, goal.destination(change))

  require change.goal_note < goal.homes.size,
    goal.sounds(struck_at, before),
    goal.sounds(moved, after)
  require shown.kind == change.kind, shown.note == struck_notes(moved, change.goal_note).size
  require match change.kind {
    :added => struck_at[change.goal_note] is none
    :early => struck_at[change.goal_note] == goal.homes[change.goal_note]
      and goal.starts[change.goal_note] < goal.homes[change.goal_note]
  }

  claim shown.is_all_that_differs(before, after)

  index_of_struck(moved, change.goal_note, moved.size)
  striking_one_more(struck_at, change.goal_note, goal.destination(change), struck_at.size)
}

internal proof fn step_makes_its_change(course: Course, before: Step, after: Step, shown: Change) {
  require course.is_step(before), course.is_step(after)
  require after.number == before.number + 1, after.change == some(shown)
  claim shown.is_all_that_differs(before.rhythm, after.rhythm)

  spec index = course.first_rung + before.number - 1
  step_sounds_its_notes(course, before)
  change_undoes_nothing(course.goal, course.changes, course.first_rung, index)
  rhythms_differ_by_one_note(
    course.goal,
    course.goal.struck_after(course.changes[..index]),
    course.changes[index],
    shown,
    before.rhythm,
    after.rhythm,
  )
}

internal proof fn one_change_keeps_every_note(before: Rhythm, after: Rhythm, change: Change) {
  require change.is_all_that_differs(before, after)
  claim every note in before.notes {
    any kept in after.notes {
      kept.start + kept.early == note.start + note.early
        and (note.early == 0 or kept.start == note.start)
    }
  }
}

proof fn struck_notes_are_a_rungs(course: Course, count: Int) {
  spec goal = course.goal
  spec struck_at = goal.struck_after(course.changes[..count])
  spec size = schedule.made(course.changes[..count], :added)

  require 1 <= count <= course.changes.size

  claim 1 <= size <= goal.homes.size and goal.homes_in(struck_at) == goal.ladder.onsets(size)

  struck_so_far(goal, course.changes, course.first_rung, count)
  schedule.plan_so_far(course.changes, goal.arrivals(), goal.weakening(), course.first_rung, count)
  first_arrivals_are_a_rungs(goal, struck_at, size)
}

proof fn first_arrivals_are_a_rungs(goal: Goal, struck_at: [Size?], size: Positive) {
  spec homes = goal.homes_in(struck_at)
  spec onsets = goal.ladder.onsets(size)

  require size <= goal.homes.size, goal.allows(struck_at)
  require every note, at in struck_at {
    (at is not none) == any turn in 0..size { goal.arrivals()[turn] == note }
  }

  claim homes == onsets

  rises_at_each_step(goal.homes)
  rises_at_each_step(onsets)
  prove every home in homes { goal.ladder.order[..size].has(home) }
  prove every turn in 0..size { homes.has(goal.ladder.order[turn]) } by {
    index_of_struck(struck_at, goal.arrivals()[turn], struck_at.size)
  }

  same_members_sorted(homes, onsets, (a, b) => a < b)
}

internal proof fn first_step_is_straight(course: Course) {
  spec goal = course.goal
  spec struck_at = goal.struck_after(course.changes[..course.first_rung])

  claim goal.homes_in(struck_at) == goal.ladder.onsets(course.first_rung)
    and goal.starts_in(struck_at) == goal.homes_in(struck_at)
  claim goal.ladder.starts(course.first_rung, 0) == goal.ladder.onsets(course.first_rung)

  struck_so_far(goal, course.changes, course.first_rung, course.first_rung)
  schedule.plan_so_far(
    course.changes,
    goal.arrivals(),
    goal.weakening(),
    course.first_rung,
    course.first_rung,
  )
  struck_notes_are_a_rungs(course, course.first_rung)
}

internal proof fn last_step_is_the_goal(course: Course) {
  spec goal = course.goal
  spec struck_at = goal.struck_after(course.changes)

  claim goal.homes_in(struck_at) == goal.homes and goal.starts_in(struck_at) == goal.starts

  struck_so_far(goal, course.changes, course.first_rung, course.changes.size)
  prove every note, at in struck_at { at == goal.starts[note] }
  prove every end in 0..=struck_at.size { struck_notes(struck_at, end) == range_list(0, end) }
}

internal proof fn course_has_a_change_for_each_shift(course: Course) {
  spec goal = course.goal

  claim course.changes.size
    == goal.homes.size
      + range_list(0, goal.homes.size).count(note => goal.starts[note] != goal.homes[note])

  prove goal.weakening().count(levels => levels > 0)
    == range_list(0, goal.homes.size).count(note => goal.starts[note] != goal.homes[note])
}

internal proof fn step_has_a_rungs_notes(course: Course, number: Int) {
  spec goal = course.goal
  spec ladder = goal.ladder

  claim if course.step(number) is some(step) {
    step.rhythm.notes.size <= goal.homes.size and every index, note in step.rhythm.notes {
      ladder.belongs_at(note, ladder.onsets(step.rhythm.notes.size)[index])
        and note.is_syncopated(ladder.positions()) == (note.early > 0)
        and (note.early == 0 or any same, start in goal.starts {
          note.start == ladder.tree.tick(start) and ladder.belongs_at(note, goal.homes[same])
        })
    }
  }

  if course.step(number) is some(step) {
    spec struck_at = goal.struck_after(course.changes[..course.first_rung + number - 1])
    spec homes = goal.homes_in(struck_at)
    spec starts = goal.starts_in(struck_at)
    struck_notes_are_a_rungs(course, course.first_rung + number - 1)
    step_sounds_its_notes(course, step)
    prove every index, note in step.rhythm.notes {
      note.is_syncopated(ladder.positions()) == (note.early > 0)
    } by {
      spec next = starts.get(index + 1) else ladder.size()
      home_is_strongest_until(ladder, homes.size, index, next)
      note_is_syncopated_if_early(ladder, note, homes[index], starts[index], next)
    }
  }
}
