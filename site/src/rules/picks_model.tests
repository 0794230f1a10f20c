// Plays random childhoods beside a plain model of how she picks, written from README.md. The model
// takes the plot as given, and calls none of the rules' functions.
import test_tabs { role }
import ./game { Game }
import ./habits { Habit, Kind, Outcome }
import ./parents { random_moves }
import ./plot { Scene, outcome_of }
import ./replay { replay }
import ./turn { Role }

// All that she knows of one kind.
data Model {
  felt: List<Habit> = [],
  advised: List<Habit> = [],
  badly_advised: List<Habit> = [],
  warning: Habit? = none,
  is_dropped: Bool = false,
  tally: Int = 0,
}

table score(outcome: Outcome) -> Int {
  :well  => 1
  :so_so => 0
  :badly => -1
}

fn Model.appeal(self, habit: Habit, advised: Habit?) -> Int {
  memory = if @felt.has(habit) { [-9, -3, 6][score(outcome_of(habit)) + 1] } else { 0 }
  if @tally < 0 { return memory }
  if advised == habit {
    return memory + if @tally > 0 { 5 } else { 2 }
  }

  memory + if @advised.has(habit) and not @badly_advised.has(habit) { 1 } else { 0 }
}

fn Model.best_of(self, options: [Habit], advised: Habit?) -> Habit {
  options.sorted_by(habit => -@appeal(habit, advised))[0]
}

// Returns what she picks, and whether the warning turned her.
fn Model.decide(edit self, scene: Scene, advised: Habit?) -> (Habit, Bool) {
  left = scene.options.filter(habit => {
    habit != @warning or @felt.has(habit) or habit == advised or @tally < 0 or @is_dropped
  })

  picked = @best_of(left, advised)
  is_turned = @best_of(scene.options, advised) != picked
  points = score(outcome_of(picked))
  if is_turned {
    @tally += points
    if points < 0 { @is_dropped = true }
  }

  if advised is some(habit) {
    credit = if habit == picked { points } else { -points }
    @tally += credit
    @advised.push(habit)
    if credit < 0 { @badly_advised.push(habit) }
  }

  (picked, is_turned)
}

fn advised_habit(scene: Scene, role: Role) -> Habit? {
  if role is :advised(pick) { scene.options[pick] } else { none }
}

test "her picks, her lessons and your tally follow the model, with warnings or without" {
  var game = Game(), models = Kind.all.map(_ => Model {})
  for move in random_moves(each(0..500), gives_warnings: each(true, false)) {
    turns_before = game.turns.size
    expect game.play(move)
    if move is :hand_over_with_warning(habit) { models[Int(habit.kind)].warning = habit }
    turn = game.turns.get(turns_before) else continue
    if turn.role == :chose { continue }

    kind = turn.scene.options[0].kind
    edit model = models[Int(kind)]
    (picked, is_turned) = model.decide(turn.scene, advised_habit(turn.scene, turn.role))
    if not turn.was_rescued and not model.felt.has(picked) { model.felt.push(picked) }
    expect turn.habit() == picked and (turn.reason is some(:your_warning(_))) == is_turned
    expect game.mind.trust(kind) == model.tally and game.mind.judgment(kind) == model.felt
  }
}

test "those childhoods have warnings that help, prove nothing and mislead, early and late" {
  var seen = Set<(Outcome, Bool)>(), beside_advice = 0
  for seed in 0..500 {
    for turn in replay(random_moves(seed, gives_warnings: true)).turns {
      if turn.turning() is none { continue }
      seen.add((turn.outcome(), turn.scene.chapter == :last))
      if turn.role is :advised(_) { beside_advice += 1 }
    }
  }

  expect seen.size == 6 and beside_advice > 0
}
