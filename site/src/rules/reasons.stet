// Why she chose as she did, so that the page can show her thinking.
import ./habits { Habit, Options }
import ./mind { Mind }

pub type Reason =
  | went_well(Habit)
  | your_advice
  | your_old_advice
  | your_warning(Habit)
  | steering_clear(Habit)
  | nearest_to_hand
  | not_listening

pub fn reason(mind: Mind, options: Options, advised: Habit?) -> Reason {
  proved require every habit in options { habit.kind == options[0].kind }

  // She never cites a memory that she doesn't have, or advice that she wasn't given.
  claim if result is :went_well(habit) { mind.felt(habit) == :well }
  claim if result is :steering_clear(habit) { mind.felt(habit) is some(:badly | :so_so) }
  claim if result == :your_advice { advised == options[mind.decide(options, advised)] }
  claim if result == :nearest_to_hand and advised is none {
    mind.decide(options, none) == 0 and mind.felt(options[0]) is none
  }

  claim if result == :your_old_advice {
    any advice in mind.advice { advice.habit == options[mind.decide(options, advised)] }
  }

  // The reason fits the pick: she takes what went well, and not what she says she's avoiding.
  spec taken = options[mind.decide(options, advised)]
  claim (result == :went_well(taken)) == (mind.felt(taken) == :well)
  claim if result is :went_well(habit) { habit == taken }
  claim if result is :steering_clear(habit) and options.any(other => mind.felt(other) is none) {
    habit != taken
  }

  // She never credits your old advice for a habit if any of it has counted against you.
  claim if result == :your_old_advice {
    every advice in mind.advice { advice.habit != taken or advice.verdict != :misled }
  }

  // A warning is her reason just when she'd have picked otherwise without it, and it's one that you
  // gave, against what she'd have picked.
  spec favorite = mind.favorite(options, advised)
  claim (result is :your_warning(_)) == (mind.decide(options, advised) != favorite)
  claim if result is :your_warning(habit) {
    habit == options[favorite] and habit != taken and mind.warning(habit.kind) == habit
  }

  // She says that she isn't listening only if you have lost her trust, and never credits you then.
  claim if result == :not_listening { advised is not none and mind.trust(taken.kind) < 0 }
  claim if result is :your_advice | :your_old_advice | :your_warning(_) {
    mind.trust(taken.kind) >= 0
  }

  if mind.turned_from(options, advised) is some(habit) { return :your_warning(habit) }
  picked = options[mind.decide(options, advised)]
  is_listening = mind.trust(picked.kind) >= 0
  if mind.felt(picked) == :well { return :went_well(picked) }
  if advised is some(habit) {
    if not is_listening { return :not_listening }
    if habit == picked { return :your_advice }
    if has_soured(mind, habit) { return :steering_clear(habit) }
  }

  if is_listening and mind.has_standing_advice(picked) { return :your_old_advice }
  if has_soured(mind, options[0]) { :steering_clear(options[0]) } else { :nearest_to_hand }
}

fn has_soured(mind: Mind, habit: Habit) -> Bool { mind.felt(habit) is some(:badly | :so_so) }
