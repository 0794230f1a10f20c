// The childhood that's being played, which is saved in the browser as a list of moves.
import json { Json }
import storage
import ./rules/game { Move, replay }
import ./rules/past { past_of }

pub type Coloring = fair | golden | tan | deep
pub data Daughter { name: Text, coloring: Coloring }

// There's no daughter while the book is at its cover.
pub data Saved { daughter: Daughter? = none, moves: List<Move> = [] }
Coloring is Json
Daughter is Json
Saved is Json

// Another tab may have begun since this one drew the cover, and its childhood is kept.
fn Saved.begin(edit self, daughter: Daughter) {
  claim if old @daughter is none { self == Saved { daughter } } else { identical(self, old self) }

  if @daughter is none { self = Saved { daughter } }
}

// If another tab has moved on since `seen`, this move answers a scene that's already over.
fn Saved.add_move(edit self, move: Move, seen: Saved) {
  claim @daughter == old @daughter
  claim if old self == seen { @moves == old @moves + [move] } else { @moves == old @moves }

  if self == seen { @moves.push(move) }
}

// Nor was a yes to forgetting `seen` a yes to forgetting whatever has been saved since.
fn Saved.forget(edit self, seen: Saved) {
  claim if old self == seen { self == Saved {} } else { identical(self, old self) }

  if self == seen { self = Saved {} }
}

live store = storage.slot("childhood", Saved {})

// The save as this tab last heard of it, which is what the page shows.
pub live shown = @store.value
pub live daughter = @shown.daughter
pub live game = replay(@shown.moves)
pub live past = past_of(@game)

pub fn begin(daughter: Daughter) { @store.change(saved => saved.begin(daughter)) }

pub fn play(move: Move) {
  if not @game.allows(move) { return }
  seen = @shown
  @store.change(saved => saved.add_move(move, seen))
}

pub fn forget() {
  seen = @shown
  @store.change(saved => saved.forget(seen))
}
