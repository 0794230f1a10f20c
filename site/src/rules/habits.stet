// The kinds of decision, and the ways of going about each. Nothing here says how a way turns out,
// so her mind can import this file and be none the wiser.

// `due_age` is when she takes a kind over if you have never chosen for her in it.
pub table Kind | label: Str | due_age: Int {
  clothes      | "Clothes"  | 9
  friends      | "Friends"  | 11
  routes       | "Routes"   | 13
  money        | "Money"    | 15
  time         | "Time"     | 17
}

// Every option in the story is a case of one habit, which is how she knows it when it comes again.
pub table Habit    | kind: Kind {
  ignoring_weather | :clothes
  copying_others   | :clothes
  looking_proper   | :clothes
  dressing_for_it  | :clothes
  own_style        | :clothes
  making_do        | :clothes
  buying_approval  | :friends
  swallowing_it    | :friends
  keeping_apart    | :friends
  reaching_out     | :friends
  speaking_up      | :friends
  saying_sorry     | :friends
  cutting_through  | :routes
  tagging_along    | :routes
  usual_way        | :routes
  exploring        | :routes
  checking_first   | :routes
  leaving_early    | :routes
  asking_the_way   | :routes
  grabbing_it      | :money
  borrowing        | :money
  holding_on       | :money
  buying_a_memory  | :money
  saving_up        | :money
  earning_it       | :money
  mending          | :money
  putting_it_off   | :time
  doing_it_all     | :time
  just_enough      | :time
  starting_small   | :time
  leaving_room     | :time
  resting          | :time
  saying_no        | :time
}

pub type Outcome = well | so_so | badly

// Every scene offers three options, and a pick is the position of one.
pub type Options = [Habit; 3]
pub type Pick = Int where 0 <= it < 3

pub const picks: [Pick; 3] = [0, 1, 2]
