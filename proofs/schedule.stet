part of schedule

// Whether the queue has each waiting note once, and nothing else.
spec fn are_waiting(queue: [Waiting], done: [PlannedChange], weakening: [Size]) -> Bool {
  queue.all_distinct(item => item.note)
    and (every item in queue {
      is_waiting(item.note, done, weakening) and item.levels == weakening[item.note]
    })
    and every note in 0..weakening.size {
      if is_waiting(note, done, weakening) {
        any item in queue { item.note == note }
      }
    }
}

proof fn every_shift_arrives(arrivals: [Size], weakening: [Size]) {
  require is_order_of(arrivals, weakening.size)
  claim arrivals.count(note => weakening[note] > 0) == weakening.count(levels => levels > 0)

  arrivals_are_counted_once(arrivals, weakening, arrivals.size)

  // With `has`, an importer would have to prove that each index of a proof's list fits in 64 bits.
  prove every note in 0..weakening.size { arrivals.any(other => other == note) } by {
    has_every_position(arrivals, note)
  }

  prove range_list(0, weakening.size).count(note => weakening[note] > 0)
    == weakening.count(levels => levels > 0)
}

proof fn arrivals_are_counted_once(arrivals: [Size], weakening: [Size], count: Int) {
  require is_order_of(arrivals, weakening.size), 0 <= count <= arrivals.size
  claim arrivals[..count].count(note => weakening[note] > 0) == range_list(0, weakening.size)
    .count(note => weakening[note] > 0 and arrivals[..count].any(other => other == note))

  if count > 0 {
    arrivals_are_counted_once(arrivals, weakening, count - 1)
    count_differs_at(
      range_list(0, weakening.size),
      arrivals[count - 1],
      note => weakening[note] > 0 and arrivals[..count].any(other => other == note),
      note => weakening[note] > 0 and arrivals[..count - 1].any(other => other == note),
    )
  }
}

// What the rule has done by any point of a plan.
pub proof fn plan_so_far(
  changes: [PlannedChange],
  arrivals: [Size],
  weakening: [Size],
  first_rung: Int,
  count: Int,
) {
  spec done = changes[..count]
  spec notes = made(done, :added)

  require is_order_of(arrivals, weakening.size),
    follows_rule(changes, arrivals, weakening, first_rung)
  require 0 <= count <= changes.size
  decreases count

  claim min(count, first_rung) <= notes <= arrivals.size and notes + made(done, :early) == count
  claim every change in done { change.goal_note < weakening.size }
  claim every note in 0..weakening.size {
    is_made(done, :added, note) == any turn in 0..notes { arrivals[turn] == note }
  }

  claim every note in 0..weakening.size {
    if is_made(done, :early, note) { is_made(done, :added, note) and weakening[note] > 0 }
  }

  if count > 0 {
    plan_so_far(changes, arrivals, weakening, first_rung, count - 1)
    each_change_is_next(changes, arrivals, weakening, first_rung, count - 1)
  }
}

pub proof fn each_change_is_next(
  changes: [PlannedChange],
  arrivals: [Size],
  weakening: [Size],
  first_rung: Int,
  index: Int,
) {
  require follows_rule(changes, arrivals, weakening, first_rung), 0 <= index < changes.size
  decreases changes.size
  claim is_next(changes[index], changes[..index], arrivals, weakening, first_rung)

  if index + 1 < changes.size {
    each_change_is_next(changes[..changes.size - 1], arrivals, weakening, first_rung, index)
  }
}

pub proof fn change_is_new(
  changes: [PlannedChange],
  arrivals: [Size],
  weakening: [Size],
  first_rung: Int,
  index: Int,
) {
  spec done = changes[..index]
  spec note = changes[index].goal_note

  require is_order_of(arrivals, weakening.size),
    follows_rule(changes, arrivals, weakening, first_rung)
  require 0 <= index < changes.size

  claim note < weakening.size and not is_made(done, :early, note)
  claim is_made(done, :added, note) == (changes[index].kind is :early)
  claim changes[index].kind is :added or weakening[note] > 0

  plan_so_far(changes, arrivals, weakening, first_rung, index)
  each_change_is_next(changes, arrivals, weakening, first_rung, index)
}
