// Syncopation by anticipation. A note is shifted to a weaker position just ahead of its own, and is
// held across the place where it was expected.

import random { Rng }
import ./chance { Percent, happens }
import ./tree { Tree }

// How the note at one position would be shifted. These are drawn once for the whole ladder, so that
// neighboring rungs tend to shift the same notes in the same way.
pub type Push {
  // Notes with lower lots are shifted first.
  lot: u64,
  // The position that the note moves to, unless another note is in the way.
  earliest: Size,
}

pub fn choose_pushes(tree: Tree, edit rng: Rng) -> List<Push> {
  claim result.size == tree.positions.size

  List.filled_by(tree.positions.size, home => {
    var first_weaker = home
    while first_weaker > 0 and tree.positions[first_weaker - 1].depth > tree.positions[home].depth {
      first_weaker -= 1
    }

    // A note goes one or two levels down the tree. Any less of a shift would sound like bad timing.
    far = tree.strongest(first_weaker, home) else home
    near = tree.strongest(far + 1, home) else far
    Push { lot: rng.next(), earliest: if happens(50, edit rng) { far } else { near } }
  })
}

// Returns where each note starts, once this share of those that have room have been shifted. The
// share is rounded up, so that any amount but 0 is heard. A note stays after the home of the one
// before it, so whether it can move never depends on which others did.
pub fn anticipate(tree: Tree, pushes: [Push], homes: [Size], amount: Percent) -> List<Size> {
  require pushes.size == tree.positions.size
  claim result.size == homes.size
  claim every index, start in result {
    start == homes[index] or (amount > 0 and index > 0 and homes[index - 1] < start < homes[index])
  }

  var moves = List<Move>()
  for note in 1..homes.size {
    invariant every move in moves { move.stays_between(homes) }

    home = homes[note]
    if tree.strongest(max(homes[note - 1] + 1, pushes[home].earliest), home) is some(to) {
      moves.push(Move { note, to, lot: pushes[home].lot })
    }
  }

  moves.sort_by(move => move.lot)
  var starts = copy homes
  for move in moves[..(moves.size * amount).ceil_div(100)] { starts[move.note] = move.to }
  starts
}

type Move { note: Size, to: Size, lot: u64 }

spec fn Move.stays_between(self, homes: [Size]) -> Bool {
  0 < @note < homes.size and homes[@note - 1] < @to < homes[@note]
}
