// What a move may do to a game, under the names that README.md gives its rules. `Game.play` claims
// each `pub spec fn` here, of the game before the move and the game after it. Below a rule are the
// lemmas about a game that complete it.
import ./custody { Handover }
import ./game { Game }
import ./habits { Habit, Kind }
import ./mind { Advice, Turning, Verdict, verdict }
import ./moves { Move, kind_handed_over }
import ./plot { Scene, outcome_of }
import ./reasons { reason }
import ./turn { Role, Turn }

pub spec fn every_game_can_be_played_to_its_end(earlier: Game, move: Move, later: Game) -> Bool {
  was_made = earlier.allows(move)

  // Some move is always allowed, so every game gets there.
  brings_the_end_nearer = if was_made { moves_left(later) < moves_left(earlier) }

  // A scene is left only for the next one, and only once its decision is settled.
  skips_no_scene = if was_made
      and earlier.stage is :settled(_)
      and move is :turn_page | :time_passes {
    if earlier.scene.next() is some(next) {
      later.scene == next and later.stage == :deciding
    } else {
      later.stage == :by_the_phone
    }
  } else {
    later.scene == earlier.scene
  }

  brings_the_end_nearer and skips_no_scene
}

pub proof fn is_never_stuck(game: Game) {
  claim game.stage == :over
    or game.allows(:stay_quiet)
    or game.allows(:let_her_feel_it)
    or game.allows(:turn_page)
    or game.allows(:time_passes)
}

// At most this many more moves can be made: three in each scene, two in the evening, and one to
// hand over each kind.
spec fn moves_left(game: Game) -> Int {
  claim result >= 0

  in_this_scene = match game.stage {
    :deciding => 5
    :wobbling(_) => 4
    :settled(_) => 3
    :by_the_phone => 2
    :last_word => 1
    :over => 0
  }

  3 * (Int(Scene.kitchen) - Int(game.scene))
    + in_this_scene
    + Kind.all.count(kind => not game.custody.is_hers(kind))
}

pub spec fn each_kind_belongs_to_one_of_you(earlier: Game, move: Move, later: Game) -> Bool {
  was_made = earlier.allows(move)
  none_returns = every kind: Kind {
    if earlier.custody.is_hers(kind) {
      later.custody.handover(kind) == earlier.custody.handover(kind)
    }
  }

  // A kind crosses just when you hand it over, or when a scene opens at the age that she wants it.
  crosses_just_when_due = every kind: Kind {
    if earlier.custody.is_hers(kind) {
      later.custody.is_hers(kind)
    } else if was_made and kind_handed_over(move) == kind {
      later.custody.handover(kind) == some(Handover { passing: :handed, scene: later.scene })
    } else if later.scene != earlier.scene and later.scene.age >= earlier.custody.wanted_at(kind) {
      later.custody.handover(kind) == some(Handover { passing: :taken, scene: later.scene })
    } else {
      not later.custody.is_hers(kind)
    }
  }

  // Choosing for her makes her want that kind two years sooner, and nothing else moves that age.
  only_choosing_hastens_it = every kind: Kind {
    spec was_chosen_in = was_made and move is :choose(_) and kind == later.scene.kind()
    later.custody.wanted_at(kind)
      == earlier.custody.wanted_at(kind) - if was_chosen_in { 2 } else { 0 }
  }

  none_returns and crosses_just_when_due and only_choosing_hastens_it
}

// `Game.allows` claims which moves are offered, and this says that each does what it offers.
pub spec fn you_can_do_all_that_the_story_offers(earlier: Game, move: Move, later: Game) -> Bool {
  was_made = earlier.allows(move)
  is_handover = kind_handed_over(move) is not none
  a_handover_decides_nothing = if is_handover { later.stage == earlier.stage }

  // A decision is recorded with the part that you really played. It stays open just when it was her
  // own, is going badly, and is of a kind that's still yours.
  your_part_is_recorded = if was_made and earlier.stage == :deciding and not is_handover {
    later.stage is :wobbling(turn) | :settled(turn)
      and not turn.was_rescued
      and turn.role == match move {
        :choose(_) => Role.chose
        :advise(pick) => Role.advised(pick)
        else => Role.stayed_quiet
      }
      and (later.stage is :wobbling(_))
        == (move is not :choose(_)
          and outcome_of(later.scene.options[turn.pick]) == :badly
          and not later.custody.is_hers(later.scene.kind()))
  }

  // Stepping in doesn't change what she picked.
  stepping_in_only_spares_her = if was_made and earlier.stage is :wobbling(turn) {
    later.stage == :settled(Turn { ..turn, was_rescued: move == :step_in })
  }

  // Each decision goes into the history once, as it's settled.
  history_is_never_rewritten = if earlier.stage is not :settled(_)
      and later.stage is :settled(turn) {
    later.turns == earlier.turns + [turn]
  } else {
    later.turns == earlier.turns
  }

  a_handover_decides_nothing
    and your_part_is_recorded
    and stepping_in_only_spares_her
    and history_is_never_rewritten
}

pub spec fn she_gains_judgment_only_by_feeling(earlier: Game, move: Move, later: Game) -> Bool {
  // It makes no difference whether a warning goes with the kind.
  letting_go_teaches_nothing = if kind_handed_over(move) is not none {
    identical(later.mind.memories, earlier.mind.memories)
  }

  // She learns about a habit only by choosing it herself and being left with what came of it.
  learns_only_what_she_felt = every habit: Habit {
    if later.mind.felt(habit) != earlier.mind.felt(habit) {
      earlier.mind.felt(habit) is none
        and move is not :choose(_)
        and move != :step_in
        and later.stage is :settled(turn)
        and turn.habit() == habit
        and turn.was_felt()
        and later.mind.felt(habit) == some(outcome_of(habit))
    }
  }

  learns_all_that_she_felt = if earlier.allows(move)
      and move is :advise(_) | :stay_quiet | :let_her_feel_it | :time_passes
      and later.stage is :settled(turn) {
    later.mind.memories.has(turn.habit())
  }

  // A memory has the age at which she made it, and is never changed afterward.
  memories_last = every habit: Habit {
    if earlier.mind.memories.get(habit) is some(memory) {
      later.mind.memories.get(habit) == memory
    } else if later.mind.memories.get(habit) is some(memory) {
      memory.age == later.scene.age
    }
  }

  letting_go_teaches_nothing
    and learns_only_what_she_felt
    and learns_all_that_she_felt
    and memories_last
}

// What her mind goes by is claimed in mind.stet. This says that the game leaves the pick to it.
pub spec fn she_goes_by_what_she_has_felt_and_heard(
  earlier: Game,
  move: Move,
  later: Game,
) -> Bool {
  was_made = earlier.allows(move)
  options = later.scene.options
  follows_her_leaning = if was_made and move == :stay_quiet {
    later.stage is :wobbling(turn) | :settled(turn) and turn.pick == earlier.leaning()
  }

  // Unless you choose for her, the pick comes from her mind alone.
  picks_by_her_mind = if was_made
      and earlier.stage == :deciding
      and later.stage is :wobbling(turn) | :settled(turn) {
    turn.scene == earlier.scene
      and turn.pick == match move {
        :choose(pick) => pick
        :advise(pick) => earlier.mind.decide(options, options[pick])
        else => earlier.mind.decide(options, none)
      }
  }

  // The reason that she gives is the one that she had as she decided.
  gives_her_real_reason = if was_made
      and earlier.stage == :deciding
      and later.stage is :wobbling(turn) | :settled(turn) {
    turn.reason == match move {
      :choose(_) => none
      :advise(pick) => some(reason(earlier.mind, options, options[pick]))
      else => some(reason(earlier.mind, options, none))
    }
  }

  follows_her_leaning and picks_by_her_mind and gives_her_real_reason
}

// Every scene has a way that doesn't go badly, so no advice can lead her back into a felt mistake.
pub proof fn never_repeats_a_mistake(game: Game, advised: Habit?) {
  spec pick = game.mind.decide(game.scene.options, advised)
  claim game.mind.felt(game.scene.options[pick]) != :badly
}

pub spec fn a_kind_carries_one_warning(earlier: Game, move: Move, later: Game) -> Bool {
  was_made = earlier.allows(move)

  // A kind gets its warning just as you hand it over with one, and that's never changed.
  is_given_once = every kind: Kind {
    if was_made and move is :hand_over_with_warning(habit) and habit.kind == kind {
      earlier.mind.warning(kind) is none and later.mind.warning(kind) == habit
    } else {
      later.mind.warning(kind) == earlier.mind.warning(kind)
    }
  }

  // It's counted just when it's her reason, and by how the thing that she did instead went.
  counts_when_it_turns_her = if was_made
      and earlier.stage == :deciding
      and later.stage is :wobbling(turn) | :settled(turn)
      and turn.reason is some(:your_warning(habit)) {
    earned = match outcome_of(later.scene.options[turn.pick]) {
      :well => Verdict.helped
      :so_so => Verdict.unclear
      :badly => Verdict.misled
    }

    later.mind.turnings == earlier.mind.turnings + [Turning { habit, verdict: earned }]
  } else {
    later.mind.turnings == earlier.mind.turnings
  }

  is_given_once and counts_when_it_turns_her
}

// She leaves out the option that you warned her against, and takes the stronger of the other two,
// unless one of these stands in the way.
pub proof fn a_warning_rules_its_habit_out(game: Game, advised: Habit?) {
  spec mind = game.mind
  spec kind = game.scene.kind()
  spec pick = mind.decide(game.scene.options, advised)
  claim if mind.warning(kind) is some(habit)
      and mind.felt(habit) is none
      and advised != habit
      and mind.trust(kind) >= 0
      and not mind.turnings.any(t => t.habit == habit and t.verdict == :misled) {
    spec pulls = game.scene.options.map(option => mind.pull(option, advised))
    game.scene.options[pick] != habit and every other in 0..3 {
      game.scene.options[other] == habit
        or pulls[other] < pulls[pick]
        or (pulls[other] == pulls[pick] and other >= pick)
    }
  } else {
    pick == mind.favorite(game.scene.options, advised)
  }
}

// The advice that she remembers is the advice that you gave, judged by what happened next. That she
// asks for help by it is claimed on `Game.is_asking` and `Mind.asks_for_help`.
pub spec fn advice_counts_by_how_it_turned_out(earlier: Game, move: Move, later: Game) -> Bool {
  if earlier.allows(move) and move is :advise(pick) {
    later.stage is :wobbling(turn) | :settled(turn)
      and later.mind.advice
        == earlier.mind.advice + [
          Advice {
            habit: later.scene.options[pick],
            verdict: verdict(pick == turn.pick, outcome_of(later.scene.options[turn.pick])),
            age: later.scene.age,
          },
        ]
  } else {
    later.mind.advice == earlier.mind.advice
  }
}
