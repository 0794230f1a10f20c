// The childhood that's being played, which is saved in the browser as a list of moves.
import json { Json }
import storage
import ./rules/habits { Kind }
import ./rules/moves { Move }
import ./rules/past { past_of }
import ./rules/replay { replay }
import ./rules/slips { can_undo_last }

pub type Coloring = fair | golden | tan | deep
pub data Daughter { name: Text, coloring: Coloring }

// There's no daughter while the book is at its cover.
pub data Saved {
  daughter: Daughter? = none,
  moves: List<Move> = [],
  has_just_gone_back: Bool = false,  // This is saved, so that a reload gives no second step back.
}

Coloring is Json
Daughter is Json
Saved is Json

// Another tab may have begun since this one drew the cover, and its childhood is kept.
fn Saved.begin(edit self, daughter: Daughter) {
  claim if old @daughter is none { self == Saved { daughter } } else { identical(self, old self) }

  if @daughter is none { self = Saved { daughter } }
}

// If another tab has moved on since `seen`, this move answers a scene that's already over.
fn Saved.add_move(edit self, move: Move, seen: Saved) {
  claim @daughter == old @daughter
  claim if old self == seen {
    @moves == old @moves + [move] and not @has_just_gone_back
  } else {
    identical(self, old self)
  }

  if self != seen { return }
  @moves.push(move)
  @has_just_gone_back = false
}

fn Saved.can_take_back(self) -> Bool { not @has_just_gone_back and can_undo_last(@moves) }

// If another tab has moved on since `seen`, the last move isn't the one that you meant.
fn Saved.take_back(edit self, seen: Saved) {
  claim @daughter == old @daughter
  claim if old self == seen and not old @has_just_gone_back and can_undo_last(old @moves) {
    @moves == (old @moves)[..(old @moves).size - 1] and @has_just_gone_back
  } else {
    identical(self, old self)
  }

  // Whatever is in the save, no kind that she has claimed comes back.
  claim every kind: Kind {
    replay(@moves).custody.handover(kind) == replay(old @moves).custody.handover(kind)
  }

  if self != seen or not @can_take_back() { return }
  @moves.truncate(@moves.size - 1)
  @has_just_gone_back = true
}

// Nor was a yes to forgetting `seen` a yes to forgetting whatever has been saved since.
fn Saved.forget(edit self, seen: Saved) {
  claim if old self == seen { self == Saved {} } else { identical(self, old self) }

  if self == seen { self = Saved {} }
}

// A claim can't call a function that edits its save.
fn after_move(saved: Saved, move: Move) -> Saved {
  var next = saved
  next.add_move(move, saved)
  next
}

fn after_taking_back(saved: Saved, seen: Saved) -> Saved {
  var next = saved
  next.take_back(seen)
  next
}

// Once a move is taken back, she's just as if you had never made it. Whether it can be doesn't
// depend on how often you've gone back before.
pub proof fn a_move_taken_back_leaves_nothing(saved: Saved, move: Move) {
  spec moved = after_move(saved, move)
  spec back = after_taking_back(moved, moved)
  claim moved.can_take_back() == can_undo_last(moved.moves)
  claim if moved.can_take_back() {
    back.daughter == saved.daughter
      and back.moves == saved.moves
      and identical(replay(back.moves), replay(saved.moves))
  }
}

// You can never go back two moves in a row, whatever the tab that tries has seen.
pub proof fn never_goes_back_twice(saved: Saved, seen: Saved, seen_next: Saved) {
  spec once = after_taking_back(saved, seen)
  claim once == saved or not once.can_take_back()
  claim after_taking_back(once, seen_next).moves.size >= saved.moves.size - 1
}

live store = storage.slot("childhood", Saved {})

// The save as this tab last heard of it, which is what the page shows.
pub live shown = @store.value
pub live daughter = @shown.daughter
pub live game = replay(@shown.moves)
pub live can_take_back = @shown.can_take_back()

// The words and the pictures are handed this, and never work it out for themselves.
pub live past = past_of(@game)

pub fn begin(daughter: Daughter) { @store.change(saved => saved.begin(daughter)) }

pub fn play(move: Move) {
  if not @game.allows(move) { return }
  seen = @shown
  @store.change(saved => saved.add_move(move, seen))
}

pub fn take_back() {
  seen = @shown
  @store.change(saved => saved.take_back(seen))
}

pub fn forget() {
  seen = @shown
  @store.change(saved => saved.forget(seen))
}
