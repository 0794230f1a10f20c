import ./parents { Parent }
import ./replay { replay }

fn opening_of(scene: Scene) -> Game {
  replay(Parent.quiet.moves_until(game => game.scene == scene))
}

test "you can warn her against what has been offered so far, picked or not" {
  expect warnings_to_pick_from(Game(), :clothes)
    == [:ignoring_weather, :looking_proper, :dressing_for_it]
  expect warnings_to_pick_from(Game(), :money).is_empty()
  expect warnings_to_pick_from(opening_of(:skates), :money)
    == [:grabbing_it, :holding_on, :buying_a_memory, :borrowing, :saving_up]
}

test "the list is in the story's order, and is empty once she has taken the kind" {
  game = opening_of(Scene.all[each(0..Scene.all.size)])
  for kind in Kind.all {
    var seen = List<Habit>()
    for habit in Scene.all[..Int(game.scene) + 1].flat_map(scene => scene.options) {
      if habit.kind == kind and game.scene.age < kind.due_age and not seen.has(habit) {
        seen.push(habit)
      }
    }

    expect warnings_to_pick_from(game, kind) == seen
  }
}

test "every habit has an option that first offers it" {
  for habit in Habit.all {
    offer = first_offer(habit)
    expect offer.scene.options[offer.pick] == habit
    expect Scene.all[..Int(offer.scene)].all(scene => not scene.options.has(habit))
  }
}
