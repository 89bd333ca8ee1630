// Syncopation by anticipation. A note is shifted to a weaker position just ahead of its own, and is
// held across the place where it was expected.

import random { Rng }
import ./chance { Percent, happens }
import ./tree { Tree, is_run_up }

// How the note at one position would be shifted. These are drawn once for the whole ladder, so that
// neighboring rungs tend to shift the same notes in the same way.
pub type Push {
  // Notes with lower lots are shifted first.
  lot: u64,
  // The position that the note moves to, unless another note is in the way.
  earliest: Size,
}

pub fn choose_pushes(tree: Tree, edit rng: Rng) -> List<Push> {
  claim result.size == tree.positions.size
  claim every home, push in result { push.suits(tree, home) }

  List.filled_by(tree.positions.size, home => {
    var first_weaker = home
    while first_weaker > 0 and tree.positions[first_weaker - 1].depth > tree.positions[home].depth {
      first_weaker -= 1
    }

    // A note goes one or two levels down the tree. Any less of a shift would sound like bad timing.
    far = tree.strongest(first_weaker, home) else home
    near = tree.strongest(far + 1, home) else far
    Push { lot: rng.next(), earliest: if happens(50, edit rng) { far } else { near } }
  })
}

// Whether the push only crosses weaker positions, and moves the note if there's one just ahead of
// it.
pub spec fn Push.suits(self, tree: Tree, home: Int) -> Bool {
  is_run_up(tree.positions, @earliest, home)
    and (@earliest < home or not is_run_up(tree.positions, home - 1, home))
}

// Returns where each note starts, once this share of those that have room have been shifted. The
// share is rounded up, so that any amount but 0 is heard.
pub fn anticipate(tree: Tree, pushes: [Push], homes: [Size], amount: Percent) -> List<Size> {
  proved require can_anticipate(tree, pushes, homes)
  claim result.size == homes.size
  claim every index, start in result {
    start == homes[index] or (amount > 0 and index > 0 and homes[index - 1] < start < homes[index])
  }

  claim every index, start in result { is_run_up(tree.positions, start, homes[index]) }
  claim range_list(0, homes.size).count(note => result[note] != homes[note])
    == (notes_with_room(tree, homes) * amount).ceil_div(100)
  claim are_made(first_share(possible_moves(tree, pushes, homes), amount), homes, result)

  moves = possible_moves(tree, pushes, homes)
  var starts = copy homes
  for done, move in moves[..(moves.size * amount).ceil_div(100)] {
    invariant are_made(moves[..done], homes, starts)
    invariant range_list(0, homes.size).count(note => starts[note] != homes[note]) == done

    spec before = starts
    starts[move.note] = move.to
    proof count_differs_at(
      range_list(0, homes.size),
      move.note,
      note => starts[note] != homes[note],
      note => before[note] != homes[note],
    )
  }

  starts
}

type Move { note: Size, to: Size, lot: u64 }

// Returns a move for each note that has room, in the order that they're made. A note stays after
// the home of the one before it, so whether it can move never depends on which others did.
fn possible_moves(tree: Tree, pushes: [Push], homes: [Size]) -> List<Move> {
  proved require can_anticipate(tree, pushes, homes)
  claim result.size == notes_with_room(tree, homes) and result.all_distinct(move => move.note)
  claim every move in result {
    move.stays_between(homes) and is_run_up(tree.positions, move.to, homes[move.note])
  }

  var moves = List<Move>()
  for note in 1..homes.size {
    invariant every move in moves {
      move.stays_between(homes)
        and is_run_up(tree.positions, move.to, homes[move.note])
        and move.note < note
    }

    invariant moves.size == range_list(1, note).count(earlier => has_room(tree, homes, earlier))

    home = homes[note]
    if tree.strongest(max(homes[note - 1] + 1, pushes[home].earliest), home) is some(to) {
      moves.push(Move { note, to, lot: pushes[home].lot })
    }
  }

  moves.sort_by(move => move.lot)
  moves
}

pub spec fn can_anticipate(tree: Tree, pushes: [Push], homes: [Size]) -> Bool {
  pushes.size == tree.positions.size
    and (every home, push in pushes { push.suits(tree, home) })
    and every home in homes { home < tree.positions.size }
}

// A note has room if the position just ahead of it is weaker, and has no note.
spec fn has_room(tree: Tree, homes: [Size], note: Int) -> Bool {
  0 < note < homes.size
    and homes[note - 1] + 1 < homes[note]
    and is_run_up(tree.positions, homes[note] - 1, homes[note])
}

pub spec fn notes_with_room(tree: Tree, homes: [Size]) -> Int {
  range_list(1, homes.size).count(note => has_room(tree, homes, note))
}

spec fn Move.stays_between(self, homes: [Size]) -> Bool {
  0 < @note < homes.size and homes[@note - 1] < @to < homes[@note]
}

spec fn first_share(moves: [Move], amount: Percent) -> [Move] {
  moves[..(moves.size * amount).ceil_div(100)]
}

// Whether the notes start where these moves put them, and otherwise at home.
spec fn are_made(moves: [Move], homes: [Size], starts: [Size]) -> Bool {
  starts.size == homes.size
    and (every move in moves { starts.get(move.note) == move.to })
    and every note, start in starts {
      start == homes[note] or any move in moves { move.note == note }
    }
}

pub proof fn more_keeps_every_move(
  tree: Tree,
  pushes: [Push],
  homes: [Size],
  less: Percent,
  more: Percent,
) {
  require can_anticipate(tree, pushes, homes), less <= more
  claim every note, start in anticipate(tree, pushes, homes, less) {
    start == homes[note] or start == anticipate(tree, pushes, homes, more)[note]
  }
}
