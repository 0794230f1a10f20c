// What she takes from each habit once she has felt its result, in her own words.
import ../rules/habits { Habit }

pub table lesson(habit: Habit) -> Str {
  :ignoring_weather => "Pretty isn’t the same as warm."
  :copying_others   => "Dressed as someone else, I feel like nobody."
  :looking_proper   => "Proper is fine. It’s only fine."
  :dressing_for_it  => "Dress for the day I’m going to have."
  :own_style        => "I’m happiest looking like me."
  :making_do        => "I can make what there is into what I need."
  :buying_approval  => "If I have to pay to join in, I haven’t joined."
  :swallowing_it    => "What I don’t say doesn’t go away."
  :keeping_apart    => "Alone is safe, and a bit small."
  :reaching_out     => "Somebody else is on their own too."
  :speaking_up      => "A real friend can stand the truth."
  :saying_sorry     => "Sorry works better in person."
  :cutting_through  => "A shortcut I don’t know isn’t short."
  :tagging_along    => "The people in front may not have a plan."
  :usual_way        => "The usual way only goes to the usual places."
  :exploring        => "When there’s time, take the long way."
  :checking_first   => "If I check first, I can go farther."
  :leaving_early    => "Leave early enough to get lost."
  :asking_the_way   => "People like being asked the way."
  :grabbing_it      => "Shiny wears off by suppertime."
  :borrowing        => "Owing lasts longer than having."
  :holding_on       => "Money I never use doesn’t do much."
  :buying_a_memory  => "A good day doesn’t break."
  :saving_up        => "Waiting makes it more mine."
  :earning_it       => "I can earn what I want."
  :mending          => "Most things can be mended."
  :putting_it_off   => "Later turns up all at once."
  :doing_it_all     => "If I do everything, there’s no me left."
  :just_enough      => "Just enough gets it over with."
  :starting_small   => "Starting is the only hard part."
  :leaving_room     => "The good things need empty days."
  :resting          => "Stopping is part of the work."
  :saying_no        => "I can say no, and the sky stays up."
}
