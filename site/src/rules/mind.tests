const socks: Options = [:ignoring_weather, :looking_proper, :dressing_for_it]

fn having_heard(habit: Habit, verdicts: [Verdict]) -> Mind {
  var mind = Mind()
  for each_verdict in verdicts { mind.hear(Advice { habit, verdict: each_verdict, age: 4 }) }
  mind
}

test "with nothing to go on, she takes what's nearest or what you suggest" {
  expect Mind().decide(socks, none) == 0
  expect Mind().decide(socks, :dressing_for_it) == 2
}

test "a mistake that she has felt outweighs trusted advice" {
  var mind = having_heard(:own_style, [:helped, :helped])
  expect mind.decide(socks, :ignoring_weather) == 0
  mind.feel(:ignoring_weather, Memory { outcome: :badly, age: 3 })
  expect mind.decide(socks, :ignoring_weather) == 1
}

test "only trusted advice talks her back into something that was dull" {
  dull = Memory { outcome: :so_so, age: 3 }
  var untried = Mind(), trusting = having_heard(:own_style, [:helped])
  untried.feel(:looking_proper, dull)
  trusting.feel(:looking_proper, dull)
  expect untried.decide(socks, :looking_proper) == 0
  expect trusting.decide(socks, :looking_proper) == 1

  // It's no different if the dull thing is nearest to hand.
  expect untried.decide([:looking_proper, :own_style, :making_do], :looking_proper) == 1
}

test "she stops listening in a kind where you have misled her, and only there" {
  expect having_heard(:own_style, [:misled]).decide(socks, :dressing_for_it) == 0
  expect having_heard(:borrowing, [:misled]).decide(socks, :dressing_for_it) == 2
}

test "old advice still guides her, though less than new advice" {
  mind = having_heard(:dressing_for_it, [:unclear])
  expect mind.decide(socks, none) == 2
  expect mind.decide(socks, :looking_proper) == 1
}

test "once advice for a habit has counted against you, no later success revives it" {
  mind = having_heard(:dressing_for_it, [:helped, :misled, :helped])
  expect mind.decide(socks, none) == 0
  expect mind.decide(socks, :dressing_for_it) == 2
}

test "she asks when your advice in that kind has helped more often than it has misled" {
  expect not Mind().asks_for_help(:money)
  expect having_heard(:saving_up, [:helped, :unclear]).asks_for_help(:money)
  expect not having_heard(:saving_up, [:helped, :unclear]).asks_for_help(:time)
  expect not having_heard(:saving_up, [:helped, :misled]).asks_for_help(:money)
  expect having_heard(:saving_up, [:misled, :helped, :helped]).asks_for_help(:money)
}

test "feeling a result twice is one lesson, which dates from the first time" {
  var mind = Mind()
  mind.feel(:exploring, Memory { outcome: :well, age: 4 })
  mind.feel(:exploring, Memory { outcome: :well, age: 9 })
  expect mind.judgment(:routes) == [:exploring] and mind.judgment(:money).is_empty()
  expect mind.memories.get(:exploring)?.age == 4
}
