part of rhythms

proof fn allowed_notes_can_be_struck(goal: Goal, struck_at: [Size?]) {
  require goal.allows(struck_at), struck_at[0] is not none
  claim goal.ladder.can_strike(goal.homes_in(struck_at), goal.starts_in(struck_at))

  rises_at_each_step(goal.homes)
}

// Scoring each of the goal's notes by its neighbor gives what scoring the whole rhythm does.
proof fn score_is_the_total(goal: Goal, struck_at: [Size?]) {
  spec notes = struck_notes(struck_at, struck_at.size)

  require goal.allows(struck_at)

  claim goal.ladder.score(goal.homes_in(struck_at), goal.starts_in(struck_at), notes.size)
    == goal.total(struck_at)

  score_is_a_sum(goal, struck_at, notes.size)
  missing_notes_earn_nothing(goal, struck_at, struck_at.size)
}

proof fn score_is_a_sum(goal: Goal, struck_at: [Size?], count: Int) {
  spec notes = struck_notes(struck_at, struck_at.size)

  require goal.allows(struck_at), 0 <= count <= notes.size
  decreases count

  claim goal.ladder.score(goal.homes_in(struck_at), goal.starts_in(struck_at), count)
    == notes[..count].sum(note => goal.earned(struck_at, note))

  if count > 0 {
    score_is_a_sum(goal, struck_at, count - 1)
    only_the_next_note_is_near(goal, struck_at, count - 1)
  }
}

proof fn only_the_next_note_is_near(goal: Goal, struck_at: [Size?], index: Int) {
  spec notes = struck_notes(struck_at, struck_at.size)
  spec starts = goal.starts_in(struck_at)

  require goal.allows(struck_at), 0 <= index < notes.size

  claim goal.earned(struck_at, notes[index]) == goal.ladder.points_for(
    goal.homes_in(struck_at)[index],
    starts[index],
    starts[index] + 1 < (starts.get(index + 1) else goal.ladder.order.size),
  )

  rises_at_each_step(goal.homes)
  spec note = notes[index]
  prove if note + 1 < struck_at.size and struck_at[note + 1] is not none {
    index + 1 < notes.size and notes[index + 1] == note + 1
  }
}

proof fn missing_notes_earn_nothing(goal: Goal, struck_at: [Size?], end: Int) {
  require 0 <= end <= struck_at.size
  decreases end
  claim struck_notes(struck_at, end).sum(note => goal.earned(struck_at, note))
    == range_list(0, end).sum(note => goal.earned(struck_at, note))

  if end > 0 { missing_notes_earn_nothing(goal, struck_at, end - 1) }
}

proof fn total_is_bounded(goal: Goal, struck_at: [Size?]) {
  require goal.allows(struck_at)
  claim goal.ladder.is_safe_score(goal.total(struck_at), struck_at.size)

  prove every note in 0..struck_at.size {
    0 <= goal.earned(struck_at, note) <= most_points(goal.ladder.size())
  }
}

// Adding or moving a note only changes its own points, and those of the note before it.
proof fn change_is_local(goal: Goal, struck_at: [Size?], note: Int, at: Size) {
  spec after = struck_at.with_item_at(note, at)

  require 0 <= note < struck_at.size

  claim goal.total(after) - goal.earned(after, note - 1) - goal.earned(after, note)
    == goal.total(struck_at) - goal.earned(struck_at, note - 1) - goal.earned(struck_at, note)

  spec notes = range_list(0, struck_at.size)
  sum_differs_at(
    notes,
    note,
    other => goal.earned(after, other),
    other => if other == note { goal.earned(struck_at, other) } else { goal.earned(after, other) },
  )
  if note > 0 {
    sum_differs_at(
      notes,
      note - 1,
      other => if other == note {
        goal.earned(struck_at, other)
      } else {
        goal.earned(after, other)
      },
      other => goal.earned(struck_at, other),
    )
  }
}

// A note is where the goal has it once it's been shifted, and at home between its two changes.
proof fn struck_so_far(goal: Goal, changes: [PlannedChange], first_rung: Int, count: Int) {
  spec done = changes[..count]

  require goal.is_reached_by(changes, first_rung), 0 <= count <= changes.size
  decreases count

  claim every note, at in goal.struck_after(done) {
    (at is not none) == schedule.is_made(done, :added, note)
      and if at is some(position) {
        position
          == if schedule.is_made(done, :early, note) { goal.starts[note] } else { goal.homes[note] }
      }
  }

  if count > 0 {
    struck_so_far(goal, changes, first_rung, count - 1)
    schedule.change_is_new(changes, goal.arrivals(), goal.weakening(), first_rung, count - 1)
  }
}

// A change adds a note that isn't struck yet, or moves one from its home.
proof fn change_undoes_nothing(goal: Goal, changes: [PlannedChange], first_rung: Int, index: Int) {
  spec change = changes[index]
  spec before = goal.struck_after(changes[..index])

  require goal.is_reached_by(changes, first_rung), 0 <= index < changes.size

  claim change.goal_note < goal.homes.size
  claim goal.struck_after(changes[..index + 1])
    == before.with_item_at(change.goal_note, goal.destination(change))
  claim match change.kind {
    :added => before[change.goal_note] is none
    :early => before[change.goal_note] == goal.homes[change.goal_note]
      and goal.starts[change.goal_note] < goal.homes[change.goal_note]
  }

  struck_so_far(goal, changes, first_rung, index)
  schedule.change_is_new(changes, goal.arrivals(), goal.weakening(), first_rung, index)
}

// A new note, or a new shift, earns more than the one rest that it can take from the note before.
proof fn change_adds_points(goal: Goal, struck_at: [Size?], note: Int, at: Size) {
  require goal.allows(struck_at), 0 <= note < struck_at.size
  require (struck_at[note] is none and at == goal.homes[note])
    or (struck_at[note] == goal.homes[note] and at == goal.starts[note] < goal.homes[note])
  claim goal.total(struck_at) < goal.total(struck_at.with_item_at(note, at))

  change_is_local(goal, struck_at, note, at)

  // A shift never lands on a position that's easier to find.
  prove goal.ladder.tree.positions[at].effort >= goal.ladder.tree.positions[goal.homes[note]].effort
}

proof fn totals_rise(goal: Goal, changes: [PlannedChange], first_rung: Int, count: Int) {
  require goal.is_reached_by(changes, first_rung), 0 <= count <= changes.size
  decreases count
  claim every later in 0..=count {
    every earlier in 0..later {
      goal.total(goal.struck_after(changes[..earlier]))
        < goal.total(goal.struck_after(changes[..later]))
    }
  }

  if count > 0 {
    totals_rise(goal, changes, first_rung, count - 1)
    change_undoes_nothing(goal, changes, first_rung, count - 1)
    spec change = changes[count - 1]
    change_adds_points(
      goal,
      goal.struck_after(changes[..count - 1]),
      change.goal_note,
      goal.destination(change),
    )
  }
}

proof fn downbeat_is_struck(course: Course, count: Int) {
  spec goal = course.goal

  require 1 <= count <= course.changes.size

  claim goal.struck_after(course.changes[..count])[0] is not none

  struck_so_far(goal, course.changes, course.first_rung, count)
  schedule.plan_so_far(course.changes, goal.arrivals(), goal.weakening(), course.first_rung, count)
}
