// Whether she calls home, and what kind of day she has had.
import ./game { Game }
import ./habits { Kind, Outcome }
import ./mind { Mind }
import ./turn { Turn }

pub const kinds_for_a_call = 3

pub type Contact = call | message | silence
pub type Day = good | hard

pub fn trusted_kinds(mind: Mind) -> List<Kind> {
  claim every kind: Kind { result.has(kind) == mind.asks_for_help(kind) }

  Kind.all.filter(kind => mind.asks_for_help(kind))
}

// This is her choice like any other, so it takes her mind and nothing else.
pub fn contact(mind: Mind) -> Contact {
  claim (result == :call) == (Kind.all.count(kind => mind.asks_for_help(kind)) >= 3)
  claim (result == :silence) == (every kind: Kind { not mind.asks_for_help(kind) })

  // She never calls or writes to a parent whose advice and warnings have never helped.
  claim result == :silence
    or mind.advice.any(advice => advice.verdict == :helped)
    or mind.turnings.any(turning => turning.verdict == :helped)

  trusted = trusted_kinds(mind).size
  if trusted >= kinds_for_a_call { :call } else if trusted > 0 { :message } else { :silence }
}

pub fn last_day_turns(game: Game) -> List<Turn> {
  game.turns.filter(turn => turn.scene.chapter == :last)
}

pub fn last_day_mishaps(game: Game) -> Size {
  last_day_turns(game).count(turn => turn.outcome() == :badly)
}

// Anyone can shrug off one mishap.
pub fn last_day(game: Game) -> Day {
  claim (result == :hard)
    == (game.turns.count(turn => turn.scene.chapter == :last and turn.outcome() == :badly) >= 2)

  if last_day_mishaps(game) <= 1 { :good } else { :hard }
}

// The one pick of her last day that the ending tells of. There's none until she has made one.
pub fn pick_to_tell(game: Game) -> Turn? {
  spec picks = game.turns.filter(turn => turn.scene.chapter == :last)
  claim (result is none) == picks.is_empty()
  claim if result is some(told) {
    any at in 0..picks.size {
      picks[at] == told
        and if picks.any(was_turned) {
          was_turned(told) and every earlier in 0..at { not was_turned(picks[earlier]) }
        } else if last_day(game) == :hard {
          told.outcome() == :badly and every earlier in 0..at { picks[earlier].outcome() != :badly }
        } else {
          (every other in picks { merit(other.outcome()) <= merit(told.outcome()) })
            and every earlier in 0..at { merit(picks[earlier].outcome()) < merit(told.outcome()) }
        }
    }
  }

  day = last_day_turns(game)
  if day.first_where(turn => turn.turning() is not none) is some(turned) { return turned }
  if last_day(game) == :hard { return day.first_where(turn => turn.outcome() == :badly) }
  if day.first_where(turn => turn.outcome() == :well) is some(best) { return best }
  if day.first_where(turn => turn.outcome() == :so_so) is some(best) { return best }
  day.first()
}

spec fn was_turned(turn: Turn) -> Bool { turn.reason is some(:your_warning(_)) }

spec fn merit(outcome: Outcome) -> Int {
  match outcome {
    :well => 2
    :so_so => 1
    :badly => 0
  }
}
