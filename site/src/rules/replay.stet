// From a saved list of moves to the childhood that they make.
import ./game { Game }
import ./habits { Habit, Kind }
import ./moves { Move, kind_handed_over }

// Only the moves are saved, so even a save that has been edited by hand keeps the rules.
pub fn replay(moves: [Move]) -> Game {
  claim identical(result, after_all(moves))

  // Whatever is added to a save, she keeps each lesson that she knew, and each kind that she had
  // with its warning or its lack of one.
  claim every count in 0..=moves.size { keeps_what_she_had(after_all(moves[..count]), result) }

  // slips.stet needs these two facts about the last move, to prove which moves can be undone.
  claim if moves.last() is some(last) {
    spec earlier = after_all(moves[..moves.size - 1])
    stays_in_last_chapter(earlier, result) and gains_just_what_crossed(earlier, last, result)
  }

  // The page replays its save each time that it opens, so a panic would shut the book for good.
  claim never panics
  claim terminates

  var game = Game()
  for made, move in moves {
    invariant identical(game, after_all(moves[..made]))
    invariant every count in 0..=made { keeps_what_she_had(after_all(moves[..count]), game) }
    invariant if made > 0 {
      spec earlier = after_all(moves[..made - 1])
      stays_in_last_chapter(earlier, game)
        and gains_just_what_crossed(earlier, moves[made - 1], game)
    }

    _ = game.play(move)
  }

  game
}

// A claim can't call `play`, which edits its game.
fn after(game: Game, move: Move) -> Game {
  var next = game
  _ = next.play(move)
  next
}

spec fn after_all(moves: [Move]) -> Game {
  last = moves.last() else return Game()
  after(after_all(moves[..moves.size - 1]), last)
}

// No move leads back out of the last chapter.
spec fn stays_in_last_chapter(earlier: Game, later: Game) -> Bool {
  if earlier.is_last_chapter() { later.is_last_chapter() }
}

// Until the last chapter, a move leaves her with the kinds that she had, any that it handed over,
// and any that she took as it turned the page. A move that isn't allowed gives her none.
spec fn gains_just_what_crossed(earlier: Game, move: Move, later: Game) -> Bool {
  if earlier.is_last_chapter() { return true }
  every kind: Kind {
    spec is_taken = move == :turn_page and later.scene.age >= earlier.custody.wanted_at(kind)
    spec crosses = earlier.allows(move) and (kind_handed_over(move) == kind or is_taken)
    later.custody.is_hers(kind) == (earlier.custody.is_hers(kind) or crosses)
  }
}

spec fn keeps_what_she_had(earlier: Game, later: Game) -> Bool {
  keeps_kinds = every kind: Kind {
    if earlier.custody.is_hers(kind) {
      later.custody.handover(kind) == earlier.custody.handover(kind)
        and later.mind.warning(kind) == earlier.mind.warning(kind)
    }
  }

  keeps_lessons = every habit: Habit {
    if earlier.mind.felt(habit) is not none { later.mind.felt(habit) == earlier.mind.felt(habit) }
  }

  keeps_kinds and keeps_lessons
}
