import ./parents { Parent, is_over }
import ./plot { Scene }

test "a decision, a rescue or a turn of the page can be undone" {
  expect not can_undo_last([])
  expect can_undo_last([each(:choose(2), :advise(2), :stay_quiet)])
  expect can_undo_last([:stay_quiet, each(:step_in, :let_her_feel_it)])
  expect can_undo_last([:choose(2), :turn_page])
}

test "a handover is final, but the move after it isn't" {
  handover: Move = each(:hand_over(:time), :hand_over_with_warning(:ignoring_weather))
  expect not can_undo_last([handover]) and not can_undo_last([:choose(2), handover])
  expect can_undo_last([handover, :stay_quiet])
}

fn scenes_with_no_way_back(parent: Parent) -> List<Scene> {
  Scene.all[1..21].filter(scene => {
    not can_undo_last(parent.moves_until(game => game.scene == scene))
  })
}

test "a turn of the page is final just when she takes a kind, or leaves home" {
  expect scenes_with_no_way_back(:quiet) == [:clubs, :hike, :project, :drums, :quarrel, :sleet]
  expect scenes_with_no_way_back(:controlling) == [:photo, :clubs, :hike, :project, :sleet]
}

test "nothing is undone in the last chapter or after it" {
  moves = Parent.quiet.moves_until(is_over)
  at_home = Parent.quiet.moves_until(game => game.is_last_chapter()).size
  for count in at_home..=moves.size { expect not can_undo_last(moves[..count]) }
}

test "a move that the replay skips isn't offered for undoing" {
  expect not can_undo_last([:choose(2), :let_her_feel_it])
  expect can_undo_last([:choose(2), :let_her_feel_it, :turn_page])
}
