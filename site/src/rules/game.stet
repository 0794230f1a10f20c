// One childhood, and the moves that take it from the first scene to the last. `play` is the only
// way to change a Game, so its claims hold for everything that the page can do.
import ./custody { Custody }
import ./habits { Habit, Kind, Pick }
import ./mind { Memory, Mind }
import ./moves { Move }
import ./plot { Scene, outcome_of }
import ./promises
import ./reasons { reason }
import ./turn { Role, Turn }

pub type Stage =
  | deciding
  | wobbling(Turn)  // Her choice is going badly, and you could still step in.
  | settled(Turn)
  | by_the_phone
  | last_word
  | over

pub type Game {
  pub readonly scene: Scene,
  pub readonly stage: Stage,
  pub readonly custody: Custody,
  pub readonly mind: Mind,
  pub readonly turns: List<Turn>,
}
  // She has each kind by its due age, whether you handed it across or not.
  claim every kind: Kind {
    if @scene.age >= kind.due_age { @custody.is_hers(kind) }
  }
  claim if @stage is :wobbling(turn) {
    turn.scene == @scene and turn.was_felt() and not @custody.is_hers(@scene.kind())
  }
  claim if @stage is :by_the_phone | :last_word | :over { @scene == :kitchen }
  // She remembers just the habits that she picked herself and was left with, as they turned out.
  claim every habit: Habit {
    spec has_lived_it =
      @turns.any(t => t.scene.options[t.pick] == habit and t.role != :chose and not t.was_rescued)
    @mind.felt(habit) == if has_lived_it { some(outcome_of(habit)) } else { none }
  }
  // Only a kind that you handed over has a warning, and it's against something that she had seen.
  claim every kind: Kind {
    if @mind.warning(kind) is some(habit) {
      habit.kind == kind
        and @custody.handover(kind) is some(handover)
        and handover.passing == :handed
        and handover.scene.has_offered(habit)
    }
  }

pub fn Game.new() -> Game {
  claim result.scene == :socks and result.stage == :deciding and result.turns.is_empty()
  claim result.mind.memories.size == 0 and result.mind.advice.is_empty()
  claim result.mind.warnings.size == 0 and result.mind.turnings.is_empty()
  claim every kind: Kind {
    not result.custody.is_hers(kind) and result.custody.wanted_at(kind) == kind.due_age
  }

  Game { scene: :socks, stage: :deciding, custody: Custody(), mind: Mind(), turns: [] }
}

pub fn Game.is_last_chapter(self) -> Bool { @scene.chapter == :last }
pub fn Game.is_evening(self) -> Bool { @stage is :by_the_phone | :last_word | :over }
pub fn Game.is_hers(self) -> Bool { @custody.is_hers(@scene.kind()) }

// The turn of the scene at hand, once something has been picked.
pub fn Game.current_turn(self) -> Turn? {
  if @stage is :wobbling(turn) | :settled(turn) { turn } else { none }
}

// What she'll do if you say nothing.
pub fn Game.leaning(self) -> Pick { @mind.decide(@scene.options, none) }

pub fn Game.is_asking(self) -> Bool {
  // Until she leaves home, she asks before each decision in a kind where your advice has earned
  // it, whoever holds that kind.
  claim result
    == (@stage == :deciding and @scene.chapter != :last and @mind.asks_for_help(@scene.kind()))

  // She never asks a question that you can't answer.
  claim if result {
    every pick: Pick { @allows(:advise(pick)) }
  }

  @allows(:stay_quiet) and @mind.asks_for_help(@scene.kind())
}

pub fn Game.allows(self, move: Move) -> Bool {
  // You can't choose for her or step in once the kind is hers.
  claim if result and move is :choose(_) | :step_in { not @custody.is_hers(@scene.kind()) }

  // In the last chapter there's nothing that you can do.
  claim if result and @scene.chapter == :last { move == :time_passes }

  // And nothing else is refused. Letting go of a kind costs you only choosing and stepping in.
  spec is_at_home = @scene.chapter != :last
  spec is_undecided = is_at_home and @stage == :deciding
  claim if move is :advise(_) | :stay_quiet { result == is_undecided }
  claim if move is :choose(_) {
    result == (is_undecided and not @custody.is_hers(@scene.kind()))
  }

  claim if move is :step_in | :let_her_feel_it { result == (@stage is :wobbling(_)) }
  claim if move is :hand_over(kind) {
    result == (not @custody.is_hers(kind) and @stage is not :wobbling(_))
  }

  claim if move is :hand_over_with_warning(habit) {
    result
      == (not @custody.is_hers(habit.kind)
        and @stage is not :wobbling(_)
        and any scene: Scene { Int(scene) <= Int(@scene) and scene.options.has(habit) })
  }

  claim if move == :turn_page { result == (is_at_home and @stage is :settled(_)) }
  claim if move == :time_passes { result == (not is_at_home and @stage != :over) }

  if @is_last_chapter() { return move == :time_passes and @stage != :over }
  match move {
    :choose(_) => @stage == :deciding and not @is_hers()
    :advise(_) | :stay_quiet => @stage == :deciding
    :step_in | :let_her_feel_it => @stage is :wobbling(_)
    :hand_over(kind) => @can_hand_over(kind)
    :hand_over_with_warning(habit) => @can_hand_over(habit.kind) and @scene.has_offered(habit)
    :turn_page => @stage is :settled(_)
    :time_passes => false
  }
}

fn Game.can_hand_over(self, kind: Kind) -> Bool {
  @stage is not :wobbling(_) and not @custody.is_hers(kind)
}

// Returns false, and changes nothing, if the move isn't allowed now.
pub fn Game.play(edit self, move: Move) -> Bool {
  claim result == old @allows(move)
  claim if not result { identical(self, old self) }

  // These are README.md's rules, each of which promises.stet spells out.
  claim promises.every_game_can_be_played_to_its_end(old self, move, self)
  claim promises.each_kind_belongs_to_one_of_you(old self, move, self)
  claim promises.you_can_do_all_that_the_story_offers(old self, move, self)
  claim promises.she_gains_judgment_only_by_feeling(old self, move, self)
  claim promises.she_goes_by_what_she_has_felt_and_heard(old self, move, self)
  claim promises.a_kind_carries_one_warning(old self, move, self)
  claim promises.advice_counts_by_how_it_turned_out(old self, move, self)

  if not @allows(move) { return false }
  match move {
    :choose(pick) => @choose_for_her(pick)
    :advise(pick) => @leave_to_her(pick)
    :stay_quiet => @leave_to_her(none)
    :step_in => @end_wobble(true)
    :let_her_feel_it => @end_wobble(false)
    :hand_over(kind) => @custody.hand_over(kind, @scene)
    :hand_over_with_warning(habit) => @hand_over_with_warning(habit)
    :turn_page => @open_next_scene()
    :time_passes => @pass_time()
  }

  true
}

fn Game.choose_for_her(edit self, pick: Pick) {
  @custody.note_choice_for_her(@scene.kind())
  @settle(Turn { scene: @scene, role: :chose, pick })
}

fn Game.leave_to_her(edit self, advised: Pick?) {
  role: Role = if advised is some(pick) { :advised(pick) } else { :stayed_quiet }
  advised_habit = advised.map(pick => @scene.options[pick])
  turn = Turn {
    scene: @scene,
    role,
    pick: @mind.decide(@scene.options, advised_habit),
    reason: reason(@mind, @scene.options, advised_habit),
  }

  if turn.advice() is some(advice) { @mind.hear(advice) }
  if turn.turning() is some(turning) { @mind.note_turning(turning) }
  if turn.outcome() == :badly and not @is_hers() { @stage = :wobbling(turn) } else { @settle(turn) }
}

fn Game.hand_over_with_warning(edit self, habit: Habit) {
  proved require not @custody.is_hers(habit.kind) and @scene.has_offered(habit)
  proved require @stage is not :wobbling(_)

  @custody.hand_over(habit.kind, @scene)
  @mind.hear_warning(habit)
}

fn Game.end_wobble(edit self, was_rescued: Bool) {
  if @stage is :wobbling(turn) { @settle(Turn { ..turn, was_rescued }) }
}

fn Game.settle(edit self, turn: Turn) {
  if turn.was_felt() {
    @mind.feel(turn.habit(), Memory { outcome: turn.outcome(), age: @scene.age })
  }

  @turns.push(turn)
  @stage = :settled(turn)
}

fn Game.open_next_scene(edit self) {
  if @scene.next() is some(next) {
    @scene = next
    @stage = :deciding
    @custody.grow_to(next)
  } else {
    @stage = :by_the_phone
  }
}

fn Game.pass_time(edit self) {
  match @stage {
    :deciding => @leave_to_her(none)
    :settled(_) => @open_next_scene()
    :by_the_phone => @stage = :last_word
    :last_word => @stage = :over
    :wobbling(_) | :over => {}
  }
}
