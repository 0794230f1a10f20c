// The picks that later scenes recall. It doesn't matter which of you made them.
import ./game { Game }
import ./habits { Habit }
import ./plot { Scene }

pub data Past {
  met_theo_at_four: Bool,
  drummed_at_nine: Bool,
  asked_about_octopuses: Bool,
  kept_the_band: Bool,
  cooked_the_rice: Bool,
}

pub fn past_of(game: Game) -> Past {
  Past {
    met_theo_at_four: was_picked(game, :sandbox, :reaching_out),
    // Drums are one of the five clubs, so she plays them if she signs up for everything too.
    drummed_at_nine: was_picked(game, :clubs, :leaving_room)
      or was_picked(game, :clubs, :doing_it_all),
    asked_about_octopuses: was_picked(game, :lunch, :reaching_out),
    kept_the_band: was_picked(game, :drums, :earning_it),
    cooked_the_rice: was_picked(game, :kitchen, :reaching_out),
  }
}

fn was_picked(game: Game, scene: Scene, habit: Habit) -> Bool {
  game.turns.any(turn => turn.scene == scene and turn.habit() == habit)
}
