// A word that belongs in each habit's lesson, and in no other's.
table keyword(habit: Habit) -> Str {
  :ignoring_weather => "warm"
  :copying_others   => "someone else"
  :looking_proper   => "Proper"
  :dressing_for_it  => "Dress for"
  :own_style        => "like me"
  :making_do        => "make what there is"
  :buying_approval  => "pay to join"
  :swallowing_it    => "don’t say"
  :keeping_apart    => "Alone"
  :reaching_out     => "on their own too"
  :speaking_up      => "truth"
  :saying_sorry     => "Sorry"
  :cutting_through  => "shortcut"
  :tagging_along    => "people in front"
  :usual_way        => "usual"
  :exploring        => "long way"
  :checking_first   => "check first"
  :leaving_early    => "early"
  :asking_the_way   => "asked the way"
  :grabbing_it      => "Shiny"
  :borrowing        => "Owing"
  :holding_on       => "never use"
  :buying_a_memory  => "good day"
  :saving_up        => "Waiting"
  :earning_it       => "can earn"
  :mending          => "mended"
  :putting_it_off   => "Later"
  :doing_it_all     => "everything"
  :just_enough      => "Just enough"
  :starting_small   => "Starting"
  :leaving_room     => "empty days"
  :resting          => "Stopping"
  :saying_no        => "say no"
}

test "each habit teaches its own lesson" {
  for habit in Habit.all {
    expect Habit.all.filter(other => lesson(other).contains(keyword(habit))) == [habit]
  }
}
