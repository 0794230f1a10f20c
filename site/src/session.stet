// The childhood that's being played, which is saved in the browser as a list of moves.
import json { Json }
import storage
import ./rules/game { Move, replay }

pub data Saved { moves: List<Move> = [] }
Saved is Json

live store = storage.slot("childhood", Saved {})

pub live game = replay(@store.value.moves)

pub fn play(move: Move) {
  if not @game.allows(move) { return }

  // If another tab has moved on, this move answers a scene that's already over.
  moves_seen = @store.value.moves.size
  @store.change(saved => if saved.moves.size == moves_seen { saved.moves.push(move) })
}
