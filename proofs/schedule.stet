part of schedule

// Whether the queue has each waiting note once, and nothing else.
spec fn are_waiting(queue: [Waiting], done: [Change], weakening: [Size]) -> Bool {
  queue.all_distinct(item => item.note)
    and (every item in queue {
      is_waiting(item.note, done, weakening) and item.levels == weakening[item.note]
    })
    and every note in 0..weakening.size {
      if is_waiting(note, done, weakening) {
        any item in queue { item.note == note }
      }
    }
}

proof fn every_shift_arrives(arrivals: [Size], weakening: [Size]) {
  require is_order_of(arrivals, weakening.size)
  claim arrivals.count(note => weakening[note] > 0) == weakening.count(levels => levels > 0)

  arrivals_are_counted_once(arrivals, weakening, arrivals.size)
  prove every note in 0..weakening.size { arrivals.has(note) } by {
    has_every_position(arrivals, note)
  }

  prove range_list(0, weakening.size).count(note => weakening[note] > 0)
    == weakening.count(levels => levels > 0)
}

proof fn arrivals_are_counted_once(arrivals: [Size], weakening: [Size], count: Int) {
  require is_order_of(arrivals, weakening.size), 0 <= count <= arrivals.size
  claim arrivals[..count].count(note => weakening[note] > 0) == range_list(0, weakening.size)
    .count(note => weakening[note] > 0 and arrivals[..count].any(other => other == note))

  if count > 0 {
    arrivals_are_counted_once(arrivals, weakening, count - 1)
    count_differs_at(
      range_list(0, weakening.size),
      arrivals[count - 1],
      note => weakening[note] > 0 and arrivals[..count].any(other => other == note),
      note => weakening[note] > 0 and arrivals[..count - 1].any(other => other == note),
    )
  }
}
