// The childhood that's being played, which is saved in the browser as a list of moves.
import json { Json }
import storage
import ./rules/game { Move, replay }
import ./rules/past { past_of }
import ./rules/slips { can_undo_last }

pub type Coloring = fair | golden | tan | deep
pub data Daughter { name: Text, coloring: Coloring }

// There's no daughter while the book is at its cover.
pub data Saved {
  daughter: Daughter? = none,
  moves: List<Move> = [],
  has_just_gone_back: Bool = false,  // This is saved, so that a reload gives no second step back.
}

Coloring is Json
Daughter is Json
Saved is Json

// Another tab may have begun since this one drew the cover, and its childhood is kept.
fn Saved.begin(edit self, daughter: Daughter) {
  claim if old @daughter is none { self == Saved { daughter } } else { identical(self, old self) }

  if @daughter is none { self = Saved { daughter } }
}

// If another tab has moved on since `seen`, this move answers a scene that's already over.
fn Saved.add_move(edit self, move: Move, seen: Saved) {
  claim @daughter == old @daughter
  claim if old self == seen {
    @moves == old @moves + [move] and not @has_just_gone_back
  } else {
    identical(self, old self)
  }

  if self != seen { return }
  @moves.push(move)
  @has_just_gone_back = false
}

fn Saved.can_take_back(self) -> Bool { not @has_just_gone_back and can_undo_last(@moves) }

// If another tab has moved on since `seen`, the last move isn't the one that you meant.
fn Saved.take_back(edit self, seen: Saved) {
  if self != seen or not @can_take_back() { return }
  @moves.truncate(@moves.size - 1)
  @has_just_gone_back = true
}

// Nor was a yes to forgetting `seen` a yes to forgetting whatever has been saved since.
fn Saved.forget(edit self, seen: Saved) {
  claim if old self == seen { self == Saved {} } else { identical(self, old self) }

  if self == seen { self = Saved {} }
}

live store = storage.slot("childhood", Saved {})

// The save as this tab last heard of it, which is what the page shows.
pub live shown = @store.value
pub live daughter = @shown.daughter
pub live game = replay(@shown.moves)
pub live past = past_of(@game)
pub live can_take_back = @shown.can_take_back()

pub fn begin(daughter: Daughter) { @store.change(saved => saved.begin(daughter)) }

pub fn play(move: Move) {
  if not @game.allows(move) { return }
  seen = @shown
  @store.change(saved => saved.add_move(move, seen))
}

pub fn take_back() {
  seen = @shown
  @store.change(saved => saved.take_back(seen))
}

pub fn forget() {
  seen = @shown
  @store.change(saved => saved.forget(seen))
}
