// Ways of playing a whole childhood, for other tests to use.
import random
import ./game { Game }
import ./habits { Habit, Kind, Outcome, Pick, picks }
import ./moves { Move }
import ./plot { Scene, outcome_of }

// A wise parent always advises the best option, and a patient one does so only in the second
// chapter. A rescuer stays quiet, but steps in whenever that's possible. A fashionable parent
// only advises on clothes, and a fussing one does that and rescues too.
pub type Parent = quiet | controlling | wise | foolish | patient | rescuer | fashionable | fussing

pub fn option_going(scene: Scene, outcome: Outcome) -> Pick {
  found = scene.options.find_where(habit => outcome_of(habit) == outcome)
  Pick.of(found else 3) else panic("every scene has each outcome")
}

fn Parent.decision(self, game: Game) -> Move {
  best = option_going(game.scene, :well)
  match self {
    :controlling if not game.is_hers() => :choose(best)
    :wise => :advise(best)
    :patient if game.scene.chapter == :second => :advise(best)
    :fashionable | :fussing if game.scene.kind() == :clothes => :advise(best)
    :foolish => :advise(option_going(game.scene, :badly))
    else => :stay_quiet
  }
}

pub fn Parent.next_move(self, game: Game) -> Move {
  if game.is_last_chapter() { return :time_passes }
  match game.stage {
    :deciding => @decision(game)
    :wobbling(_) => if self is :rescuer | :fussing { :step_in } else { :let_her_feel_it }
    else => :turn_page
  }
}

// Plays from the first scene, asking `next_move` for each move.
pub fn play_until(is_done: fn(Game) -> Bool, next_move: fn(Game) -> Move) -> List<Move> {
  var game = Game(), moves = List<Move>()
  while not is_done(game) {
    move = next_move(game)
    if not game.play(move) { panic("the parent made a move that isn't allowed") }
    moves.push(move)
  }

  moves
}

pub fn is_over(game: Game) -> Bool { game.stage == :over }

pub fn Parent.moves_until(self, is_done: fn(Game) -> Bool) -> List<Move> {
  play_until(is_done, game => @next_move(game))
}

// A whole childhood in which each kind is handed over with its warning as that scene opens.
pub fn Parent.moves_with_warnings(self, warnings: [(Scene, Habit)]) -> List<Move> {
  play_until(is_over, game => {
    due = warnings.first_where(((scene, habit)) => {
      scene == game.scene and game.mind.warning(habit.kind) is none
    })

    if due is some((_, habit)) { :hand_over_with_warning(habit) } else { @next_move(game) }
  })
}

// A whole childhood, each of whose moves is drawn from those that are allowed.
pub fn random_moves(seed: Int, gives_warnings: Bool = false) -> List<Move> {
  var dice = random.new(seed), game = Game(), moves = List<Move>()
  while game.stage != :over {
    var drawn: List<Move> = [:stay_quiet, :step_in, :let_her_feel_it, :turn_page, :time_passes]
    for pick in picks { drawn.extend([:choose(pick), :advise(pick)]) }
    if dice.below(20) == 0 { drawn.push(:hand_over(Kind.all[dice.below(Kind.all.size)])) }
    if gives_warnings {
      drawn.push(:hand_over_with_warning(Habit.all[dice.below(Habit.all.size)]))
    }

    move = drawn[dice.below(drawn.size)]
    if game.play(move) { moves.push(move) }
  }

  moves
}
