// What you can warn her against as you hand a kind over.
import ./game { Game }
import ./habits { Habit, Kind, Pick, picks }
import ./plot { Scene }

pub data Offer { scene: Scene, pick: Pick }

// Where the story first has this habit as an option.
pub fn first_offer(habit: Habit) -> Offer {
  for scene in Scene.all {
    for pick in picks {
      if scene.options[pick] == habit { return Offer { scene, pick } }
    }
  }

  panic("every habit is in some scene")
}

// These are in the order that the story offered them, since Habit's own has the mistakes first.
pub fn warnings_to_pick_from(game: Game, kind: Kind) -> List<Habit> {
  claim every habit: Habit {
    result.has(habit) == (habit.kind == kind and game.allows(:hand_over_with_warning(habit)))
  }

  Habit.all
    .filter(habit => habit.kind == kind and game.allows(:hand_over_with_warning(habit)))
    .sorted_by(habit => place_in_story(first_offer(habit)))
}

fn place_in_story(offer: Offer) -> (Int, Int) { (Int(offer.scene), offer.pick) }
