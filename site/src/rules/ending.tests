import ./game { replay }
import ./parents { Parent }

fn ending(parent: Parent) -> (Contact, Day) {
  finished = replay(parent.moves_until(game => game.stage == :over))
  (contact(finished.mind), last_day(finished))
}

test "good advice gets a call, but only her own falls get her through the day" {
  expect ending(:wise) == (:call, :hard)
  expect ending(:quiet) == (:silence, :good)
  expect ending(:patient) == (:call, :good)
}

test "she doesn't call a parent who only chose for her, or who misled her" {
  expect ending(:controlling).0 == :silence
  expect ending(:foolish).0 == :silence
}
