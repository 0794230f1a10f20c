// One childhood, and the moves that take it from the first scene to the last. `play` is the only
// way to change a Game, so its claims hold for everything that the page can do.
import ./custody { Custody, Handover }
import ./habits { Habit, Kind, Pick }
import ./mind { Advice, Memory, Mind, Turning, Verdict, verdict }
import ./moves { Move, kind_handed_over }
import ./plot { Scene, outcome_of }
import ./reasons { reason }
import ./turn { Role, Turn }

pub type Stage =
  | deciding
  | wobbling(Turn)  // Her choice is going badly, and you could still step in.
  | settled(Turn)
  | by_the_phone
  | last_word
  | over

pub type Game {
  pub readonly scene: Scene,
  pub readonly stage: Stage,
  pub readonly custody: Custody,
  pub readonly mind: Mind,
  pub readonly turns: List<Turn>,
}
  // She has each kind by its due age, whether you handed it across or not.
  claim every kind: Kind {
    if @scene.age >= kind.due_age { @custody.is_hers(kind) }
  }
  claim if @stage is :wobbling(turn) {
    turn.scene == @scene and turn.was_felt() and not @custody.is_hers(@scene.kind())
  }
  claim if @stage is :by_the_phone | :last_word | :over { @scene == :kitchen }
  // She remembers just the habits that she picked herself and was left with, as they turned out.
  claim every habit: Habit {
    spec has_lived_it =
      @turns.any(t => t.scene.options[t.pick] == habit and t.role != :chose and not t.was_rescued)
    @mind.felt(habit) == if has_lived_it { some(outcome_of(habit)) } else { none }
  }
  // Only a kind that you handed over has a warning, and it's against something that she had seen.
  claim every kind: Kind {
    if @mind.warning(kind) is some(habit) {
      habit.kind == kind
        and @custody.handover(kind) is some(handover)
        and handover.passing == :handed
        and handover.scene.has_offered(habit)
    }
  }

pub fn Game.new() -> Game {
  claim result.scene == :socks and result.stage == :deciding and result.turns.is_empty()
  claim result.mind.memories.size == 0 and result.mind.advice.is_empty()
  claim result.mind.warnings.size == 0 and result.mind.turnings.is_empty()
  claim every kind: Kind {
    not result.custody.is_hers(kind) and result.custody.wanted_at(kind) == kind.due_age
  }

  Game { scene: :socks, stage: :deciding, custody: Custody(), mind: Mind(), turns: [] }
}

pub fn Game.is_last_chapter(self) -> Bool { @scene.chapter == :last }
pub fn Game.is_evening(self) -> Bool { @stage is :by_the_phone | :last_word | :over }
pub fn Game.is_hers(self) -> Bool { @custody.is_hers(@scene.kind()) }

// What she'll do if you say nothing.
pub fn Game.leaning(self) -> Pick { @mind.decide(@scene.options, none) }

pub fn Game.is_asking(self) -> Bool {
  // Until she leaves home, she asks before each decision in a kind where your advice has earned
  // it, whoever holds that kind.
  claim result
    == (@stage == :deciding and @scene.chapter != :last and @mind.asks_for_help(@scene.kind()))

  // She never asks a question that you can't answer.
  claim if result {
    every pick: Pick { @allows(:advise(pick)) }
  }

  @allows(:stay_quiet) and @mind.asks_for_help(@scene.kind())
}

pub fn Game.allows(self, move: Move) -> Bool {
  // You can't choose for her or step in once the kind is hers.
  claim if result and move is :choose(_) | :step_in { not @custody.is_hers(@scene.kind()) }

  // In the last chapter there's nothing that you can do.
  claim if result and @scene.chapter == :last { move == :time_passes }

  // And nothing else is refused. Letting go of a kind costs you only choosing and stepping in.
  spec is_at_home = @scene.chapter != :last
  spec is_undecided = is_at_home and @stage == :deciding
  claim if move is :advise(_) | :stay_quiet { result == is_undecided }
  claim if move is :choose(_) {
    result == (is_undecided and not @custody.is_hers(@scene.kind()))
  }

  claim if move is :step_in | :let_her_feel_it { result == (@stage is :wobbling(_)) }
  claim if move is :hand_over(kind) {
    result == (not @custody.is_hers(kind) and @stage is not :wobbling(_))
  }

  claim if move is :hand_over_with_warning(habit) {
    result
      == (not @custody.is_hers(habit.kind)
        and @stage is not :wobbling(_)
        and any scene: Scene { Int(scene) <= Int(@scene) and scene.options.has(habit) })
  }

  claim if move == :turn_page { result == (is_at_home and @stage is :settled(_)) }
  claim if move == :time_passes { result == (not is_at_home and @stage != :over) }

  if @is_last_chapter() { return move == :time_passes and @stage != :over }
  match move {
    :choose(_) => @stage == :deciding and not @is_hers()
    :advise(_) | :stay_quiet => @stage == :deciding
    :step_in | :let_her_feel_it => @stage is :wobbling(_)
    :hand_over(kind) => @can_hand_over(kind)
    :hand_over_with_warning(habit) => @can_hand_over(habit.kind) and @scene.has_offered(habit)
    :turn_page => @stage is :settled(_)
    :time_passes => false
  }
}

fn Game.can_hand_over(self, kind: Kind) -> Bool {
  @stage is not :wobbling(_) and not @custody.is_hers(kind)
}

pub proof fn is_never_stuck(game: Game) {
  claim game.stage == :over
    or game.allows(:stay_quiet)
    or game.allows(:let_her_feel_it)
    or game.allows(:turn_page)
    or game.allows(:time_passes)
}

// At most this many more moves can be made: three in each scene, two in the evening, and one to
// hand over each kind.
spec fn moves_left(game: Game) -> Int {
  claim result >= 0

  in_this_scene = match game.stage {
    :deciding => 5
    :wobbling(_) => 4
    :settled(_) => 3
    :by_the_phone => 2
    :last_word => 1
    :over => 0
  }

  3 * (Int(Scene.kitchen) - Int(game.scene))
    + in_this_scene
    + Kind.all.count(kind => not game.custody.is_hers(kind))
}

// Every scene has a way that doesn't go badly, so no advice can lead her back into a felt mistake.
pub proof fn never_repeats_a_mistake(game: Game, advised: Habit?) {
  spec pick = game.mind.decide(game.scene.options, advised)
  claim game.mind.felt(game.scene.options[pick]) != :badly
}

// She leaves out the option that you warned her against, and takes the stronger of the other two,
// unless one of these stands in the way.
pub proof fn a_warning_rules_its_habit_out(game: Game, advised: Habit?) {
  spec mind = game.mind
  spec kind = game.scene.kind()
  spec pick = mind.decide(game.scene.options, advised)
  claim if mind.warning(kind) is some(habit)
      and mind.felt(habit) is none
      and advised != habit
      and mind.trust(kind) >= 0
      and not mind.turnings.any(t => t.habit == habit and t.verdict == :misled) {
    spec pulls = game.scene.options.map(option => mind.pull(option, advised))
    game.scene.options[pick] != habit and every other in 0..3 {
      game.scene.options[other] == habit
        or pulls[other] < pulls[pick]
        or (pulls[other] == pulls[pick] and other >= pick)
    }
  } else {
    pick == mind.favorite(game.scene.options, advised)
  }
}

// Returns false, and changes nothing, if the move isn't allowed now.
pub fn Game.play(edit self, move: Move) -> Bool {
  claim result == old @allows(move)
  claim if not result { identical(self, old self) }

  // Every move brings the end nearer. Some move is always allowed, so every game gets there.
  claim if result { moves_left(self) < moves_left(old self) }

  // No scene is skipped, and none is left until its decision is settled.
  claim if result and old @stage is :settled(_) and move is :turn_page | :time_passes {
    if (old @scene).next() is some(next) {
      @scene == next and @stage == :deciding
    } else {
      @stage == :by_the_phone
    }
  } else {
    @scene == old @scene
  }

  claim if kind_handed_over(move) is not none { @stage == old @stage }

  // Nothing that she has claimed ever comes back.
  claim every kind: Kind {
    if old @custody.is_hers(kind) { @custody.handover(kind) == old @custody.handover(kind) }
  }

  // A kind crosses just when you hand it over, or when a scene opens at the age that she wants it.
  claim every kind: Kind {
    if old @custody.is_hers(kind) {
      @custody.is_hers(kind)
    } else if result and kind_handed_over(move) == kind {
      @custody.handover(kind) == some(Handover { passing: :handed, scene: @scene })
    } else if @scene != old @scene and @scene.age >= old @custody.wanted_at(kind) {
      @custody.handover(kind) == some(Handover { passing: :taken, scene: @scene })
    } else {
      not @custody.is_hers(kind)
    }
  }

  // A kind gets its warning just as you hand it over with one, and that's never changed.
  claim every kind: Kind {
    if result and move is :hand_over_with_warning(habit) and habit.kind == kind {
      old @mind.warning(kind) is none and @mind.warning(kind) == habit
    } else {
      @mind.warning(kind) == old @mind.warning(kind)
    }
  }

  // Letting go teaches her nothing, with a warning or without.
  claim if kind_handed_over(move) is not none { identical(@mind.memories, old @mind.memories) }

  // Choosing for her makes her want that kind two years sooner, and nothing else moves that age.
  claim every kind: Kind {
    spec was_chosen_in = result and move is :choose(_) and kind == @scene.kind()
    @custody.wanted_at(kind) == old @custody.wanted_at(kind) - if was_chosen_in { 2 } else { 0 }
  }

  // She learns about a habit only by choosing it herself and being left with what came of it.
  claim every habit: Habit {
    if @mind.felt(habit) != old @mind.felt(habit) {
      old @mind.felt(habit) is none
        and move is not :choose(_)
        and move != :step_in
        and @stage is :settled(turn)
        and turn.habit() == habit
        and turn.was_felt()
        and @mind.felt(habit) == some(outcome_of(habit))
    }
  }

  // And she always does learn from that.
  claim if result
      and move is :advise(_) | :stay_quiet | :let_her_feel_it | :time_passes
      and @stage is :settled(turn) {
    @mind.memories.has(turn.habit())
  }

  // A memory has the age at which she made it, and is never changed afterward.
  claim every habit: Habit {
    if (old @mind).memories.get(habit) is some(memory) {
      @mind.memories.get(habit) == memory
    } else if @mind.memories.get(habit) is some(memory) {
      memory.age == @scene.age
    }
  }

  // If you say nothing, she does what she was leaning toward.
  claim if result and move == :stay_quiet {
    @stage is :wobbling(turn) | :settled(turn) and turn.pick == old @leaning()
  }

  // Unless you choose for her, the pick comes from her mind alone.
  claim if result and old @stage == :deciding and @stage is :wobbling(turn) | :settled(turn) {
    turn.scene == old @scene
      and turn.pick == match move {
        :choose(pick) => pick
        :advise(pick) => old @mind.decide(@scene.options, @scene.options[pick])
        else => old @mind.decide(@scene.options, none)
      }
  }

  // A decision is recorded with the part that you really played. It stays open just when it was her
  // own, is going badly, and is of a kind that's still yours.
  claim if result and old @stage == :deciding and kind_handed_over(move) is none {
    @stage is :wobbling(turn) | :settled(turn)
      and not turn.was_rescued
      and turn.role == match move {
        :choose(_) => Role.chose
        :advise(pick) => Role.advised(pick)
        else => Role.stayed_quiet
      }
      and (@stage is :wobbling(_))
        == (move is not :choose(_)
          and outcome_of(@scene.options[turn.pick]) == :badly
          and not @custody.is_hers(@scene.kind()))
  }

  // The reason that she gives is the one that she had as she decided.
  claim if result and old @stage == :deciding and @stage is :wobbling(turn) | :settled(turn) {
    turn.reason == match move {
      :choose(_) => none
      :advise(pick) => some(reason(old @mind, @scene.options, @scene.options[pick]))
      else => some(reason(old @mind, @scene.options, none))
    }
  }

  // Stepping in only spares her the result. It doesn't change what she picked.
  claim if result and old @stage is :wobbling(turn) {
    @stage == :settled(Turn { ..turn, was_rescued: move == :step_in })
  }

  // Each decision goes into the history once, as it's settled, and is never rewritten.
  claim if old @stage is not :settled(_) and @stage is :settled(turn) {
    @turns == old @turns + [turn]
  } else {
    @turns == old @turns
  }

  // The advice that she remembers is the advice that you gave, judged by what happened next.
  claim if result and move is :advise(pick) {
    @stage is :wobbling(turn) | :settled(turn)
      and @mind.advice
        == old @mind.advice + [
          Advice {
            habit: @scene.options[pick],
            verdict: verdict(pick == turn.pick, outcome_of(@scene.options[turn.pick])),
            age: @scene.age,
          },
        ]
  } else {
    @mind.advice == old @mind.advice
  }

  // A warning is counted just when it's her reason, and by how the thing that she did instead went.
  claim if result
      and old @stage == :deciding
      and @stage is :wobbling(turn) | :settled(turn)
      and turn.reason is some(:your_warning(habit)) {
    spec earned = match outcome_of(@scene.options[turn.pick]) {
      :well => Verdict.helped
      :so_so => Verdict.unclear
      :badly => Verdict.misled
    }

    @mind.turnings == old @mind.turnings + [Turning { habit, verdict: earned }]
  } else {
    @mind.turnings == old @mind.turnings
  }

  if not @allows(move) { return false }
  match move {
    :choose(pick) => @choose_for_her(pick)
    :advise(pick) => @leave_to_her(pick)
    :stay_quiet => @leave_to_her(none)
    :step_in => @end_wobble(true)
    :let_her_feel_it => @end_wobble(false)
    :hand_over(kind) => @custody.hand_over(kind, @scene)
    :hand_over_with_warning(habit) => @hand_over_with_warning(habit)
    :turn_page => @open_next_scene()
    :time_passes => @pass_time()
  }

  true
}

fn Game.choose_for_her(edit self, pick: Pick) {
  @custody.note_choice_for_her(@scene.kind())
  @settle(Turn { scene: @scene, role: :chose, pick })
}

fn Game.leave_to_her(edit self, advised: Pick?) {
  role: Role = if advised is some(pick) { :advised(pick) } else { :stayed_quiet }
  advised_habit = advised.map(pick => @scene.options[pick])
  turn = Turn {
    scene: @scene,
    role,
    pick: @mind.decide(@scene.options, advised_habit),
    reason: reason(@mind, @scene.options, advised_habit),
  }

  if turn.advice() is some(advice) { @mind.hear(advice) }
  if turn.turning() is some(turning) { @mind.note_turning(turning) }
  if turn.outcome() == :badly and not @is_hers() { @stage = :wobbling(turn) } else { @settle(turn) }
}

fn Game.hand_over_with_warning(edit self, habit: Habit) {
  proved require not @custody.is_hers(habit.kind) and @scene.has_offered(habit)
  proved require @stage is not :wobbling(_)

  @custody.hand_over(habit.kind, @scene)
  @mind.hear_warning(habit)
}

fn Game.end_wobble(edit self, was_rescued: Bool) {
  if @stage is :wobbling(turn) { @settle(Turn { ..turn, was_rescued }) }
}

fn Game.settle(edit self, turn: Turn) {
  if turn.was_felt() {
    @mind.feel(turn.habit(), Memory { outcome: turn.outcome(), age: @scene.age })
  }

  @turns.push(turn)
  @stage = :settled(turn)
}

fn Game.open_next_scene(edit self) {
  if @scene.next() is some(next) {
    @scene = next
    @stage = :deciding
    @custody.grow_to(next)
  } else {
    @stage = :by_the_phone
  }
}

fn Game.pass_time(edit self) {
  match @stage {
    :deciding => @leave_to_her(none)
    :settled(_) => @open_next_scene()
    :by_the_phone => @stage = :last_word
    :last_word => @stage = :over
    :wobbling(_) | :over => {}
  }
}
