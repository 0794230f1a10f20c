const socks: Options = [:ignoring_weather, :looking_proper, :dressing_for_it]

fn having_heard(habit: Habit, verdicts: [Verdict]) -> Mind {
  var mind = Mind()
  for each_verdict in verdicts { mind.hear(Advice { habit, verdict: each_verdict, age: 4 }) }
  mind
}

test "with nothing to go on, she takes what's nearest or what you suggest" {
  expect Mind().decide(socks, none) == 0
  expect Mind().decide(socks, :dressing_for_it) == 2
}

test "a mistake that she has felt outweighs trusted advice" {
  var mind = having_heard(:own_style, [:helped, :helped])
  expect mind.decide(socks, :ignoring_weather) == 0
  mind.feel(:ignoring_weather, Memory { outcome: :badly, age: 3 })
  expect mind.decide(socks, :ignoring_weather) == 1
}

test "only trusted advice talks her back into something that was dull" {
  dull = Memory { outcome: :so_so, age: 3 }
  var untried = Mind(), trusting = having_heard(:own_style, [:helped])
  untried.feel(:looking_proper, dull)
  trusting.feel(:looking_proper, dull)
  expect untried.decide(socks, :looking_proper) == 0
  expect trusting.decide(socks, :looking_proper) == 1

  // It's no different if the dull thing is nearest to hand.
  expect untried.decide([:looking_proper, :own_style, :making_do], :looking_proper) == 1
}

test "she stops listening in a kind where you have misled her, and only there" {
  expect having_heard(:own_style, [:misled]).decide(socks, :dressing_for_it) == 0
  expect having_heard(:borrowing, [:misled]).decide(socks, :dressing_for_it) == 2
}

test "old advice still guides her, though less than new advice" {
  mind = having_heard(:dressing_for_it, [:unclear])
  expect mind.decide(socks, none) == 2
  expect mind.decide(socks, :looking_proper) == 1
}

test "once advice for a habit has counted against you, no later success revives it" {
  mind = having_heard(:dressing_for_it, [:helped, :misled, :helped])
  expect mind.decide(socks, none) == 0
  expect mind.decide(socks, :dressing_for_it) == 2
}

test "she asks when your advice in that kind has helped more often than it has misled" {
  expect not Mind().asks_for_help(:money)
  expect having_heard(:saving_up, [:helped, :unclear]).asks_for_help(:money)
  expect not having_heard(:saving_up, [:helped, :unclear]).asks_for_help(:time)
  expect not having_heard(:saving_up, [:helped, :misled]).asks_for_help(:money)
  expect having_heard(:saving_up, [:misled, :helped, :helped]).asks_for_help(:money)
}

test "feeling a result twice is one lesson, which dates from the first time" {
  var mind = Mind()
  mind.feel(:exploring, Memory { outcome: :well, age: 4 })
  mind.feel(:exploring, Memory { outcome: :well, age: 9 })
  expect mind.judgment(:routes) == [:exploring] and mind.judgment(:money).is_empty()
  expect mind.memories.get(:exploring)?.age == 4
}

fn warned(take mind: Mind, habit: Habit) -> Mind {
  mind.hear_warning(habit)
  mind
}

test "she leaves out what you warned her against, and picks between the others as usual" {
  var mind = warned(Mind(), :ignoring_weather)
  expect mind.decide(socks, none) == 1 and mind.turned_from(socks, none) == :ignoring_weather
  mind.feel(:looking_proper, Memory { outcome: :so_so, age: 3 })
  expect mind.decide(socks, none) == 2
  expect not mind.has_standing_advice(:ignoring_weather) and mind.felt(:ignoring_weather) is none
}

test "a warning doesn't turn her from what she wouldn't have picked" {
  expect warned(Mind(), :looking_proper).turned_from(socks, none) is none
  expect warned(Mind(), :ignoring_weather).turned_from(socks, :dressing_for_it) is none
}

test "a warning gives way to what she has felt, to advice for that habit, and to lost trust" {
  var glad = warned(Mind(), :dressing_for_it)
  glad.feel(:dressing_for_it, Memory { outcome: :well, age: 3 })
  expect glad.decide(socks, none) == 2
  expect warned(Mind(), :ignoring_weather).decide(socks, :ignoring_weather) == 0
  expect warned(having_heard(:own_style, [:misled]), :ignoring_weather).decide(socks, none) == 0
}

test "a warning that has counted against you stays dropped, though you win back her trust" {
  var mind = warned(having_heard(:own_style, [:helped]), :ignoring_weather)
  mind.note_turning(Turning { habit: :ignoring_weather, verdict: :unclear })
  expect mind.trust(:clothes) == 1 and mind.decide(socks, none) == 1
  mind.note_turning(Turning { habit: :ignoring_weather, verdict: :misled })
  expect mind.trust(:clothes) == 0 and mind.trust(:money) == 0 and mind.decide(socks, none) == 0
}

test "a warning outweighs your old advice, and may turn her to where your advice once failed" {
  advised_once = having_heard(:dressing_for_it, [:unclear])
  expect warned(advised_once, :dressing_for_it).decide(socks, none) == 0
  let_down = having_heard(:looking_proper, [:misled, :helped])
  expect warned(let_down, :ignoring_weather).decide(socks, none) == 1
}
