// What can be done in a childhood. A save is a list of these.
import json { Json }
import ./habits { Habit, Kind, Pick }

pub type Move =
  | choose(Pick)
  | advise(Pick)
  | stay_quiet
  | step_in
  | let_her_feel_it
  | hand_over(Kind)
  | hand_over_with_warning(Habit)  // This hands over the habit's kind.
  | turn_page
  | time_passes  // The clock makes this move, and only in the last chapter.

pub Move is Json

pub spec fn kind_handed_over(move: Move) -> Kind? {
  match move {
    :hand_over(kind) => kind
    :hand_over_with_warning(habit) => habit.kind
    else => none
  }
}
