import ./mind { Advice, Memory }

const socks: Options = [:ignoring_weather, :looking_proper, :dressing_for_it]

test "her reason follows what she has felt and heard" {
  var mind = Mind()
  expect reason(mind, socks, none) == :nearest_to_hand
  expect reason(mind, socks, :looking_proper) == :your_advice

  mind.feel(:ignoring_weather, Memory { outcome: :badly, age: 3 })
  expect reason(mind, socks, none) == :steering_clear(:ignoring_weather)
  expect reason(mind, socks, :ignoring_weather) == :steering_clear(:ignoring_weather)

  mind.hear(Advice { habit: :dressing_for_it, verdict: :unclear, age: 4 })
  expect reason(mind, socks, none) == :your_old_advice

  mind.hear(Advice { habit: :copying_others, verdict: :misled, age: 7 })
  expect reason(mind, socks, :dressing_for_it) == :not_listening

  mind.feel(:dressing_for_it, Memory { outcome: :well, age: 8 })
  expect reason(mind, socks, :looking_proper) == :went_well(:dressing_for_it)
}

test "a warning is her reason only when it turns her" {
  var mind = Mind()
  mind.hear_warning(:ignoring_weather)
  expect reason(mind, socks, none) == :your_warning(:ignoring_weather)
  expect reason(mind, socks, :looking_proper) == :your_advice
  expect reason(mind, socks, :ignoring_weather) == :your_advice

  // Your advice alone wouldn't have got her back into something dull.
  mind.feel(:looking_proper, Memory { outcome: :so_so, age: 3 })
  expect reason(mind, socks, :looking_proper) == :your_warning(:ignoring_weather)
}
