import ./game { replay }
import ./parents { Parent }
import ./plot { Scene }

fn ending(parent: Parent) -> (Contact, Day) {
  finished = replay(parent.moves_until(game => game.stage == :over))
  (contact(finished.mind), last_day(finished))
}

test "good advice gets a call, but only her own falls get her through the day" {
  expect ending(:wise) == (:call, :hard)
  expect ending(:quiet) == (:silence, :good)
  expect ending(:patient) == (:call, :good)
}

test "she doesn't call a parent who only chose for her, or who misled her" {
  expect ending(:controlling).0 == :silence
  expect ending(:foolish).0 == :silence
}

// Advises her well everywhere but in these scenes, where she's left to fall.
fn after_falls(falls: [Scene]) -> Game {
  var game = Game()
  while game.stage != :over {
    parent: Parent = if falls.has(game.scene) { :quiet } else { :wise }
    _ = game.play(parent.next_move(game))
  }

  game
}

test "each fall in childhood spares her one at nineteen, and one mishap is still a good day" {
  one_fall = after_falls([:pool])
  expect last_day_mishaps(one_fall) == 2 and last_day(one_fall) == :hard
  two_falls = after_falls([:skates, :pool])
  expect last_day_mishaps(two_falls) == 1 and last_day(two_falls) == :good
}
