// Your warning against each habit. They all have one form, and each should sound like good sense,
// so that none gives away how its habit turns out.
import ../rules/habits { Habit }

pub table saying(habit: Habit) -> Str {
  :ignoring_weather => "Don’t pick a thing just because it’s pretty."
  :copying_others   => "Don’t wear it just because they do."
  :looking_proper   => "Don’t dress to please the grown-ups."
  :dressing_for_it  => "Don’t let the weather tell you what to wear."
  :own_style        => "Don’t make a spectacle of yourself."
  :making_do        => "Don’t trust a patched-up job."
  :buying_approval  => "Don’t pay your way into a friendship."
  :swallowing_it    => "Don’t say it’s fine when it isn’t."
  :keeping_apart    => "Don’t shut yourself away."
  :reaching_out     => "Don’t push in where you haven’t been asked."
  :speaking_up      => "Don’t speak while you’re still angry."
  :saying_sorry     => "Don’t rush in with an apology."
  :cutting_through  => "Don’t take a shortcut you don’t know."
  :tagging_along    => "Don’t go just because the others are going."
  :usual_way        => "Don’t get stuck in a rut."
  :exploring        => "Don’t lose sight of where you’re going."
  :checking_first   => "Don’t plan the life out of a journey."
  :leaving_early    => "Don’t be in a hurry to set off."
  :asking_the_way   => "Don’t tell a stranger that you’re lost."
  :grabbing_it      => "Don’t buy the first thing that shines."
  :borrowing        => "Don’t spend what you haven’t got."
  :holding_on       => "Don’t sit on your money."
  :buying_a_memory  => "Don’t pay for what you can’t take home."
  :saving_up        => "Don’t save so long that you miss your moment."
  :earning_it       => "Don’t sell your Saturdays."
  :mending          => "Don’t throw good money after a broken thing."
  :putting_it_off   => "Don’t leave it until later."
  :doing_it_all     => "Don’t bite off more than you can chew."
  :just_enough      => "Don’t settle for good enough."
  :starting_small   => "Don’t start what you haven’t time to finish."
  :leaving_room     => "Don’t let your days go to waste."
  :resting          => "Don’t stop before the job is done."
  :saying_no        => "Don’t turn down a chance that may not come again."
}
