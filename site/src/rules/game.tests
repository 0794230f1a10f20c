import ./custody { Handover }
import ./parents { Parent, is_over }
import ./replay { replay }

fn whole_game(parent: Parent) -> Game { replay(parent.moves_until(is_over)) }

fn ages_at_handover(game: Game) -> List<Int> {
  Kind.all.filter_map(kind => game.custody.handover(kind)?.scene.age)
}

test "she learns from cold feet only if she chose the socks and you left her with them" {
  expect replay([:stay_quiet, :let_her_feel_it]).mind.judgment(:clothes) == [:ignoring_weather]
  expect replay([:stay_quiet, :step_in]).mind.judgment(:clothes).is_empty()
  expect replay([:choose(0)]).mind.judgment(:clothes).is_empty()
  expect replay([:advise(2)]).mind.judgment(:clothes) == [:dressing_for_it]
}

test "advice that she wishes she had taken wins back her trust" {
  var game = replay([:advise(0), :step_in])
  expect game.mind.trust(:clothes) == -1
  while game.scene != :hike { _ = game.play(Parent.rescuer.next_move(game)) }
  expect game.play(:advise(1)) and game.mind.felt(:ignoring_weather) == :badly
  expect game.mind.advice.map(advice => advice.verdict) == [:misled, :helped]
  expect game.mind.trust(:clothes) == 0
}

test "once a kind is hers you can't choose in it, or rescue her" {
  var game = replay([:hand_over(:clothes)])
  expect not game.play(:choose(2)) and not game.play(:hand_over(:clothes))
  expect game.play(:stay_quiet) and not game.play(:step_in)
  expect game.mind.felt(:ignoring_weather) == :badly
}

test "a warning goes with its kind as you hand it over, and at no other time" {
  var warned = replay([:hand_over_with_warning(:looking_proper)])
  expect warned.custody.handover(:clothes) == Handover { passing: :handed, scene: :socks }
  expect not warned.play(:hand_over_with_warning(:ignoring_weather))
  expect warned.mind.warning(:clothes) == :looking_proper

  expect not replay([:hand_over(:clothes)]).allows(:hand_over_with_warning(:looking_proper))
  expect not replay([:stay_quiet]).allows(:hand_over_with_warning(:looking_proper))
  expect not Game().allows(:hand_over_with_warning(:own_style))
}

test "the socks at three decide the hike at eleven" {
  expect replay(Parent.quiet.moves_until(game => game.scene == :hike)).leaning() == 1
  expect replay(Parent.rescuer.moves_until(game => game.scene == :hike)).leaning() == 0
}

test "she takes everything in the end, and sooner from a parent who always chooses" {
  expect ages_at_handover(whole_game(:quiet)) == [9, 11, 13, 15, 17]
  expect ages_at_handover(whole_game(:controlling)) == [7, 9, 9, 11, 13]
}

test "advising her and stepping in don't make her take anything sooner" {
  parent: Parent = each(:wise, :foolish, :rescuer)
  expect ages_at_handover(whole_game(parent)) == [9, 11, 13, 15, 17]
}

test "any moves at all leave a game that can be finished, by its rules" (
  moves: List<Move>,
  parent: Parent,
) {
  var game = Game(), unplayed = moves.reversed()
  while game.stage != :over {
    if unplayed.pop() is some(move) { _ = game.play(move) }
    if game.stage != :over { expect game.play(parent.next_move(game)) }
  }

  expect game.turns.map(turn => turn.scene) == Scene.all
  for habit in Habit.all {
    was_felt = game.turns.any(turn => turn.habit() == habit and turn.was_felt())
    expect game.mind.memories.has(habit) == was_felt
  }
}
