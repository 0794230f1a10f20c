// The childhood that's being played, which is saved in the browser as a list of moves.
import json { Json }
import storage
import ./rules/game { Move, replay }

pub type Coloring = fair | golden | tan | deep
pub data Daughter { name: Text, coloring: Coloring }

// There's no daughter while the book is at its cover.
pub data Saved { daughter: Daughter? = none, moves: List<Move> = [] }
Coloring is Json
Daughter is Json
Saved is Json

live store = storage.slot("childhood", Saved {})

pub live daughter = @store.value.daughter
pub live game = replay(@store.value.moves)

// Another tab may have begun since this one drew the cover, and its childhood is kept.
pub fn begin(daughter: Daughter) {
  @store.change(saved => if saved.daughter is none { saved = Saved { daughter } })
}

pub fn play(move: Move) {
  if not @game.allows(move) { return }

  // If another tab has moved on, this move answers a scene that's already over.
  seen = @store.value
  @store.change(saved => if saved == seen { saved.moves.push(move) })
}

pub fn forget() { @store.set(Saved {}) }
