// From a saved list of moves to the childhood that they make.
import ./game { Game }
import ./habits { Habit, Kind }
import ./moves { Move, kind_handed_over }

// Only the moves are saved, so even a save that has been edited by hand keeps the rules.
pub fn replay(moves: [Move]) -> Game {
  claim identical(result, after_all(moves))

  // Whatever is added to a save, she keeps each lesson that she knew, and each kind that she had
  // with its warning or its lack of one.
  claim every count in 0..=moves.size { keeps_what_she_had(after_all(moves[..count]), result) }

  // Whether the last move can be taken back depends on what it handed to her.
  claim if moves.last() is some(last) {
    kinds_follow(after_all(moves[..moves.size - 1]), last, result)
  }

  // The page replays its save each time that it opens, so a panic would shut the book for good.
  claim never panics
  claim terminates

  var game = Game()
  for made, move in moves {
    invariant identical(game, after_all(moves[..made]))
    invariant every count in 0..=made { keeps_what_she_had(after_all(moves[..count]), game) }
    invariant if made > 0 {
      kinds_follow(after_all(moves[..made - 1]), moves[made - 1], game)
    }

    _ = game.play(move)
  }

  game
}

// A claim can't call `play`, which edits its game.
fn after(game: Game, move: Move) -> Game {
  var next = game
  _ = next.play(move)
  next
}

spec fn after_all(moves: [Move]) -> Game {
  last = moves.last() else return Game()
  after(after_all(moves[..moves.size - 1]), last)
}

spec fn kinds_follow(earlier: Game, move: Move, later: Game) -> Bool {
  if earlier.is_last_chapter() { return later.is_last_chapter() }
  every kind: Kind {
    spec is_taken = move == :turn_page and later.scene.age >= earlier.custody.wanted_at(kind)
    spec crosses = earlier.allows(move) and (kind_handed_over(move) == kind or is_taken)
    later.custody.is_hers(kind) == (earlier.custody.is_hers(kind) or crosses)
  }
}

spec fn keeps_what_she_had(earlier: Game, later: Game) -> Bool {
  keeps_kinds = every kind: Kind {
    if earlier.custody.is_hers(kind) {
      later.custody.handover(kind) == earlier.custody.handover(kind)
        and later.mind.warning(kind) == earlier.mind.warning(kind)
    }
  }

  keeps_lessons = every habit: Habit {
    if earlier.mind.felt(habit) is not none { later.mind.felt(habit) == earlier.mind.felt(habit) }
  }

  keeps_kinds and keeps_lessons
}
