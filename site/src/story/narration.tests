import ../rules/parents { random_moves }

// Checks what her thought says of the past against the turns before this one.
fn expect_true_thought(game: Game, turn: Turn) {
  thought = thinking(game, turn.reason else return) else return
  earlier = game.turns[..Int(turn.scene)].filter(other => other.scene.kind() == turn.scene.kind())
  advised = earlier.filter(other => other.role is :advised(_))
  taken = advised.filter(other => other.role == :advised(other.pick))
  passed_over = advised.filter(other => other.role != :advised(other.pick))
  years_since = advised
    .filter(other => other.advice()?.habit == turn.habit())
    .map(other => turn.scene.age - other.scene.age)

  if thought.contains("years ago") { expect years_since.any(years => years > 1) }
  if thought.contains("last year") { expect years_since == [1] }
  if thought.contains("advice has let her down") {
    expect taken.any(other => other.outcome() == :badly)
  }

  if thought.contains("warning has let her down") {
    expect earlier.any(
      other => other.reason is some(:your_warning(_)) and other.outcome() == :badly
    )
  }

  if thought.contains("Don’t") {
    warning =
      game.mind.warning(turn.scene.kind()) else panic("she quotes a warning that she never had")
    expect thought.contains(saying(warning)) and turn.habit() != warning
  }

  if thought.contains("better without") {
    expect passed_over.any(other => other.outcome() == :well)
  }

  if thought.contains("remembers being") {
    expect earlier.any(other => {
      other.was_felt() and thought.contains("being {other.scene.age}: “{lesson(other.habit())}”")
    })
  }
}

test "whatever her thoughts recall did happen, and when they say it did" {
  var game = Game()
  for move in random_moves(each(0..300), gives_warnings: each(true, false)) {
    _ = game.play(move)
    if game.current_turn() is some(turn) { expect_true_thought(game, turn) }
  }
}
