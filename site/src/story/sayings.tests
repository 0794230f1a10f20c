// Words that belong in the warning against each habit, and in no other.
table keyword(habit: Habit) -> Str {
  :ignoring_weather => "pretty"
  :copying_others   => "they do"
  :looking_proper   => "grown-ups"
  :dressing_for_it  => "weather"
  :own_style        => "spectacle"
  :making_do        => "patched-up"
  :buying_approval  => "pay your way"
  :swallowing_it    => "it’s fine"
  :keeping_apart    => "shut yourself"
  :reaching_out     => "push in"
  :speaking_up      => "speak"
  :saying_sorry     => "apology"
  :cutting_through  => "shortcut"
  :tagging_along    => "the others"
  :usual_way        => "rut"
  :exploring        => "lose sight"
  :checking_first   => "plan"
  :leaving_early    => "set off"
  :asking_the_way   => "stranger"
  :grabbing_it      => "shines"
  :borrowing        => "haven’t got"
  :holding_on       => "sit on"
  :buying_a_memory  => "take home"
  :saving_up        => "save"
  :earning_it       => "sell"
  :mending          => "broken"
  :putting_it_off   => "later"
  :doing_it_all     => "bite off"
  :just_enough      => "enough"
  :starting_small   => "start"
  :leaving_room     => "your days"
  :resting          => "stop"
  :saying_no        => "turn down"
}

test "each habit has its own warning" {
  for habit in Habit.all {
    expect Habit.all.filter(other => saying(other).contains(keyword(habit))) == [habit]
  }
}

test "every warning is one short sentence of the same form, however its habit turns out" {
  for habit in Habit.all {
    expect saying(habit).starts_with("Don’t ") and saying(habit).words().list().size <= 10
    expect saying(habit).find('.') == saying(habit).size - 1
  }
}
