part of rhythms

proof fn placed_notes_can_be_struck(goal: Goal, places: [Size?]) {
  require goal.allows(places), places[0] is not none
  claim goal.ladder.can_strike(goal.homes_in(places), goal.starts_in(places))

  rises_at_each_step(goal.homes)
}

// Scoring each of the goal's notes by its neighbor gives what scoring the whole rhythm does.
proof fn score_is_the_total(goal: Goal, places: [Size?]) {
  spec notes = placed(places, places.size)

  require goal.allows(places)

  claim goal.ladder.score(goal.homes_in(places), goal.starts_in(places), notes.size)
    == goal.total(places)

  score_is_a_sum(goal, places, notes.size)
  unplaced_notes_earn_nothing(goal, places, places.size)
}

proof fn score_is_a_sum(goal: Goal, places: [Size?], count: Int) {
  spec notes = placed(places, places.size)

  require goal.allows(places), 0 <= count <= notes.size
  decreases count

  claim goal.ladder.score(goal.homes_in(places), goal.starts_in(places), count)
    == notes[..count].sum(note => goal.earned(places, note))

  if count > 0 {
    score_is_a_sum(goal, places, count - 1)
    only_the_next_note_is_near(goal, places, count - 1)
  }
}

proof fn only_the_next_note_is_near(goal: Goal, places: [Size?], index: Int) {
  spec notes = placed(places, places.size)
  spec starts = goal.starts_in(places)

  require goal.allows(places), 0 <= index < notes.size

  claim goal.earned(places, notes[index]) == goal.ladder.points_for(
    goal.homes_in(places)[index],
    starts[index],
    starts[index] + 1 < (starts.get(index + 1) else goal.ladder.order.size),
  )

  rises_at_each_step(goal.homes)
  spec note = notes[index]
  prove if note + 1 < places.size and places[note + 1] is not none {
    index + 1 < notes.size and notes[index + 1] == note + 1
  }
}

proof fn unplaced_notes_earn_nothing(goal: Goal, places: [Size?], end: Int) {
  require 0 <= end <= places.size
  decreases end
  claim placed(places, end).sum(note => goal.earned(places, note))
    == range_list(0, end).sum(note => goal.earned(places, note))

  if end > 0 { unplaced_notes_earn_nothing(goal, places, end - 1) }
}

proof fn total_is_bounded(goal: Goal, places: [Size?]) {
  require goal.allows(places)
  claim goal.total(places) >= 0
  claim goal.ladder.size() > safe_size or goal.total(places) <= 5 * safe_size * places.size

  prove every note in 0..places.size {
    0 <= goal.earned(places, note) <= 4 * (goal.ladder.size() + meter.deepest_beat)
  }
}

// Placing a note only changes its own points, and those of the note before it.
proof fn change_is_local(goal: Goal, places: [Size?], note: Int, place: Size) {
  spec after = places.with_item_at(note, place)

  require 0 <= note < places.size

  claim goal.total(after) - goal.earned(after, note - 1) - goal.earned(after, note)
    == goal.total(places) - goal.earned(places, note - 1) - goal.earned(places, note)

  spec notes = range_list(0, places.size)
  sum_differs_at(
    notes,
    note,
    other => goal.earned(after, other),
    other => if other == note { goal.earned(places, other) } else { goal.earned(after, other) },
  )
  if note > 0 {
    sum_differs_at(
      notes,
      note - 1,
      other => if other == note { goal.earned(places, other) } else { goal.earned(after, other) },
      other => goal.earned(places, other),
    )
  }
}

// A note is where the goal has it once it's been shifted, and at home between its two changes.
proof fn places_so_far(goal: Goal, changes: [PlannedChange], start: Int, count: Int) {
  spec done = changes[..count]

  require goal.is_reached_by(changes, start), 0 <= count <= changes.size
  decreases count

  claim every note, place in goal.places(done) {
    (place is not none) == schedule.is_made(done, :added, note)
      and if place is some(at) {
        at
          == if schedule.is_made(done, :early, note) { goal.starts[note] } else { goal.homes[note] }
      }
  }

  if count > 0 {
    places_so_far(goal, changes, start, count - 1)
    schedule.change_is_new(changes, goal.arrivals(), goal.weakening(), start, count - 1)
  }
}

// A change adds a note that has no place, or moves one from its home.
proof fn change_undoes_nothing(goal: Goal, changes: [PlannedChange], start: Int, index: Int) {
  spec change = changes[index]
  spec before = goal.places(changes[..index])

  require goal.is_reached_by(changes, start), 0 <= index < changes.size

  claim change.goal_note < goal.homes.size
  claim goal.places(changes[..index + 1])
    == before.with_item_at(change.goal_note, goal.place(change))
  claim match change.kind {
    :added => before[change.goal_note] is none
    :early => before[change.goal_note] == goal.homes[change.goal_note]
      and goal.starts[change.goal_note] < goal.homes[change.goal_note]
  }

  places_so_far(goal, changes, start, index)
  schedule.change_is_new(changes, goal.arrivals(), goal.weakening(), start, index)
}

// A new note, or a new shift, earns more than the one rest that it can take from the note before.
proof fn change_adds_points(goal: Goal, places: [Size?], note: Int, place: Size) {
  require goal.allows(places), 0 <= note < places.size
  require (places[note] is none and place == goal.homes[note])
    or (places[note] == goal.homes[note] and place == goal.starts[note] < goal.homes[note])
  claim goal.total(places) < goal.total(places.with_item_at(note, place))

  change_is_local(goal, places, note, place)

  // A shift never lands on a position that's easier to find.
  prove goal.ladder.tree.positions[place].effort
    >= goal.ladder.tree.positions[goal.homes[note]].effort
}

proof fn totals_rise(goal: Goal, changes: [PlannedChange], start: Int, count: Int) {
  require goal.is_reached_by(changes, start), 0 <= count <= changes.size
  decreases count
  claim every later in 0..=count {
    every earlier in 0..later {
      goal.total(goal.places(changes[..earlier])) < goal.total(goal.places(changes[..later]))
    }
  }

  if count > 0 {
    totals_rise(goal, changes, start, count - 1)
    change_undoes_nothing(goal, changes, start, count - 1)
    spec change = changes[count - 1]
    change_adds_points(
      goal,
      goal.places(changes[..count - 1]),
      change.goal_note,
      goal.place(change),
    )
  }
}

proof fn downbeat_has_its_place(course: Course, count: Int) {
  spec goal = course.goal

  require 1 <= count <= course.changes.size

  claim goal.places(course.changes[..count])[0] is not none

  places_so_far(goal, course.changes, course.start, count)
  schedule.plan_so_far(course.changes, goal.arrivals(), goal.weakening(), course.start, count)
}
