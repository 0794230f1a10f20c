import ./habits { Habit }
import ./parents { Parent, is_over, play_until }
import ./plot { Scene }
import ./replay { replay }

fn ending(parent: Parent) -> (Contact, Day) {
  finished = replay(parent.moves_until(is_over))
  (contact(finished.mind), last_day(finished))
}

test "good advice gets a call, but only her own falls get her through the day" {
  expect ending(:wise) == (:call, :hard)
  expect ending(:quiet) == (:silence, :good)
  expect ending(:patient) == (:call, :good)
}

test "she doesn't call a parent who only chose for her, or who misled her" {
  expect ending(:controlling).0 == :silence
  expect ending(:foolish).0 == :silence
}

// Advises her well everywhere but in these scenes, where she's left to fall.
fn after_falls(falls: [Scene]) -> Game {
  moves = play_until(is_over, game => {
    parent: Parent = if falls.has(game.scene) { :quiet } else { :wise }
    parent.next_move(game)
  })

  replay(moves)
}

test "each fall in childhood spares her one at nineteen, and one mishap is still a good day" {
  one_fall = after_falls([:pool])
  expect last_day_mishaps(one_fall) == 2 and last_day(one_fall) == :hard
  two_falls = after_falls([:skates, :pool])
  expect last_day_mishaps(two_falls) == 1 and last_day(two_falls) == :good
}

fn told_of(parent: Parent, warnings: [(Scene, Habit)]) -> Habit? {
  pick_to_tell(replay(parent.moves_with_warnings(warnings)))?.habit()
}

test "the ending tells of the first mishap of a hard day, and the first best pick of a good one" {
  expect told_of(:wise, []) == :cutting_through
  expect told_of(:quiet, []) == :asking_the_way
  expect pick_to_tell(after_falls([:skates, :pool]))?.habit() == :dressing_for_it
  expect pick_to_tell(Game()) is none
}

test "a pick that a warning turned comes before a mishap, and before an earlier best pick" {
  expect told_of(:wise, [(:project, :doing_it_all)]) == :saying_no
  expect told_of(:wise, [(:birthday, :borrowing), (:project, :doing_it_all)]) == :mending
}

test "a warning that turns her on her last day can decide whether she gets in touch" {
  var game = replay(Parent.rescuer.moves_until(at => at.scene == :pool and at.stage is :settled(_)))
  expect game.play(:hand_over_with_warning(:cutting_through))
  while game.scene != :tram { _ = game.play(Parent.rescuer.next_move(game)) }
  expect contact(game.mind) == :silence
  expect game.play(:time_passes) and contact(game.mind) == :message
}
