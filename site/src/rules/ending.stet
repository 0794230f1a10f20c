// Whether she calls home, and what kind of day she has had.
import ./game { Game }
import ./habits { Kind }
import ./mind { Mind }

pub const kinds_for_a_call = 3

pub type Contact = call | message | silence
pub type Day = good | hard

pub fn trusted_kinds(mind: Mind) -> List<Kind> {
  claim every kind: Kind { result.has(kind) == mind.asks_for_help(kind) }

  Kind.all.filter(kind => mind.asks_for_help(kind))
}

// This is her choice like any other, so it takes her mind and nothing else.
pub fn contact(mind: Mind) -> Contact {
  claim (result == :call) == (Kind.all.count(kind => mind.asks_for_help(kind)) >= 3)
  claim (result == :silence) == (every kind: Kind { not mind.asks_for_help(kind) })

  // She never calls or writes to a parent whose advice and warnings have never helped.
  claim result == :silence
    or mind.advice.any(advice => advice.verdict == :helped)
    or mind.turnings.any(turning => turning.verdict == :helped)

  trusted = trusted_kinds(mind).size
  if trusted >= kinds_for_a_call { :call } else if trusted > 0 { :message } else { :silence }
}

pub fn last_day_mishaps(game: Game) -> Size {
  game.turns.count(turn => turn.scene.chapter == :last and turn.outcome() == :badly)
}

// Anyone can shrug off one mishap.
pub fn last_day(game: Game) -> Day {
  claim (result == :hard)
    == (game.turns.count(turn => turn.scene.chapter == :last and turn.outcome() == :badly) >= 2)

  if last_day_mishaps(game) <= 1 { :good } else { :hard }
}
