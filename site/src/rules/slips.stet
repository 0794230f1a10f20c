// Which slips of the thumb can be taken back.
import ./habits { Kind }
import ./moves { Move }
import ./replay { replay }

// Whether the last of these moves may be undone, which is done by leaving it out of the replay.
pub fn can_undo_last(moves: [Move]) -> Bool {
  spec later = replay(moves)
  spec earlier = replay(moves[..max(moves.size - 1, 0)])

  // Undoing never brings a kind back, or changes how it crossed or the warning that went with it.
  claim if result {
    every kind: Kind {
      earlier.custody.handover(kind) == later.custody.handover(kind)
        and earlier.mind.warning(kind) == later.mind.warning(kind)
    }
  }

  // Nothing is undone in the last chapter or after it, and every other slip can be.
  claim result
    == (moves.last() is some(move)
      and earlier.allows(move)
      and later.scene.chapter != :last
      and match move {
        :choose(_) | :advise(_) | :stay_quiet | :step_in | :let_her_feel_it => true
        :turn_page => every kind: Kind {
          earlier.custody.is_hers(kind) or later.scene.age < earlier.custody.wanted_at(kind)
        }
        :hand_over(_) | :hand_over_with_warning(_) | :time_passes => false
      })

  // The page asks this of its save each time that it opens.
  claim never panics

  last = moves.last() else return false
  before = replay(moves[..moves.size - 1])
  now = replay(moves)

  // A save from older rules may end in a move that's skipped, and undoing that would do nothing.
  before.allows(last)
    and not now.is_last_chapter()
    and Kind.all.all(kind => before.custody.is_hers(kind) == now.custody.is_hers(kind))
}
