// Which slips of the thumb can be taken back.
import ./game { Move, replay }
import ./habits { Kind }

// Whether the last of these moves may be undone, which is done by leaving it out of the replay.
pub fn can_undo_last(moves: [Move]) -> Bool {
  last = moves.last() else return false
  before = replay(moves[..moves.size - 1])
  now = replay(moves)

  // A save from older rules may end in a move that's skipped, and undoing that would do nothing.
  before.allows(last)
    and not now.is_last_chapter()
    and Kind.all.all(kind => before.custody.is_hers(kind) == now.custody.is_hers(kind))
}
