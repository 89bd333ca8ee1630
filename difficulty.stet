// How hard a rhythm is to play.

import ./meter { deepest_beat }
import ./tree { Position }

// One more note, or one more shift, can take away a rest. Each is worth more than a rest so that
// the score still rises.
pub const rest_points = 1
const note_points = 2
const points_per_level_shifted = 3

// The points for a note that belongs at `home` and is struck at `start`, with any rest after it. A
// shift counts by how much weaker it makes the note, as in Longuet-Higgins and Lee's measure.
pub fn points(home: Position, start: Position, has_rest: Bool) -> Int {
  rest = if has_rest { rest_points } else { 0 }
  note_points + start.effort + points_per_level_shifted * (start.depth - home.depth) + rest
}

// No note earns more than this in a tree of `size` positions. By the tree's claim `is_bounded`, no
// effort is over `size`, and no depth is over `deepest_beat + size`.
pub spec fn most_points(size: Int) -> Int {
  note_points + size + points_per_level_shifted * (deepest_beat + size) + rest_points
}
