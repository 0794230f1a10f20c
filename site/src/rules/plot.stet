// The bones of the story: its scenes in order, what each one offers, and how each habit turns out.
// The words are in story/, and the pictures are in art/.
import ./habits { Habit, Kind, Options, Outcome }

pub table Chapter | number: Int | title: Str {
  first           | 1           | "Training Wheels"
  second          | 2           | "A Hand on the Seat"
  third           | 3           | "Running Alongside"
  fourth          | 4           | "Out of Earshot"
  last            | 5           | "Her Own Road"
}

// The first option is the one nearest to hand, which she takes if she has nothing to go on.
pub table Scene | chapter: Chapter | age: Int | options: Options {
  socks         | :first           | 3        | [:ignoring_weather, :looking_proper, :dressing_for_it]
  park          | :first           | 4        | [:exploring, :cutting_through, :usual_way]
  sandbox       | :first           | 4        | [:buying_approval, :reaching_out, :keeping_apart]
  fair          | :first           | 5        | [:grabbing_it, :holding_on, :buying_a_memory]
  card          | :first           | 5        | [:putting_it_off, :starting_small, :just_enough]
  bicycle       | :second          | 6        | [:tagging_along, :usual_way, :checking_first]
  photo         | :second          | 7        | [:own_style, :copying_others, :looking_proper]
  skates        | :second          | 8        | [:borrowing, :saving_up, :holding_on]
  volcano       | :second          | 8        | [:keeping_apart, :swallowing_it, :speaking_up]
  clubs         | :second          | 9        | [:doing_it_all, :just_enough, :leaving_room]
  lunch         | :third           | 10       | [:buying_approval, :keeping_apart, :reaching_out]
  hike          | :third           | 11       | [:ignoring_weather, :making_do, :looking_proper]
  pool          | :third           | 12       | [:cutting_through, :leaving_early, :usual_way]
  birthday      | :third           | 12       | [:grabbing_it, :buying_a_memory, :holding_on]
  project       | :third           | 13       | [:just_enough, :putting_it_off, :starting_small]
  dance         | :fourth          | 14       | [:copying_others, :looking_proper, :own_style]
  drums         | :fourth          | 15       | [:borrowing, :earning_it, :holding_on]
  party         | :fourth          | 16       | [:tagging_along, :usual_way, :checking_first]
  quarrel       | :fourth          | 17       | [:swallowing_it, :saying_sorry, :keeping_apart]
  exam          | :fourth          | 18       | [:doing_it_all, :resting, :just_enough]
  sleet         | :last            | 19       | [:ignoring_weather, :looking_proper, :dressing_for_it]
  tram          | :last            | 19       | [:cutting_through, :asking_the_way, :usual_way]
  wheel         | :last            | 19       | [:borrowing, :mending, :holding_on]
  shifts        | :last            | 19       | [:doing_it_all, :saying_no, :just_enough]
  kitchen       | :last            | 19       | [:buying_approval, :keeping_apart, :reaching_out]
}

pub fn Scene.kind(self) -> Kind {
  claim every habit in @options { habit.kind == result }

  @options[0].kind
}

pub fn Scene.next(self) -> Scene? {
  claim (result is none) == (self == :kitchen)
  claim if result is some(next) { Int(next) == Int(self) + 1 and next.age >= @age }

  Scene.all.get(Int(self) + 1)
}

// Whether this scene or an earlier one has the habit among its options.
pub fn Scene.has_offered(self, habit: Habit) -> Bool {
  Scene.all.any(scene => Int(scene) <= Int(self) and scene.options.has(habit))
}

// A habit always turns out the same way, so what she learns from it is true.
pub table outcome_of(habit: Habit) -> Outcome {
  :ignoring_weather or :copying_others                               => :badly
  :buying_approval or :swallowing_it                                 => :badly
  :cutting_through or :tagging_along                                 => :badly
  :grabbing_it or :borrowing                                         => :badly
  :putting_it_off or :doing_it_all                                   => :badly
  :looking_proper or :keeping_apart or :usual_way or :holding_on or :just_enough => :so_so
  :dressing_for_it or :own_style or :making_do                       => :well
  :reaching_out or :speaking_up or :saying_sorry                     => :well
  :exploring or :checking_first or :leaving_early or :asking_the_way => :well
  :buying_a_memory or :saving_up or :earning_it or :mending          => :well
  :starting_small or :leaving_room or :resting or :saying_no         => :well
}

// No scene is a trap: each has one option that goes well, one that's so-so and one that goes badly.
claim every scene: Scene {
  every outcome: Outcome {
    any habit in scene.options { outcome_of(habit) == outcome }
  }
}

test "each chapter has one scene of each kind" (chapter: Chapter, kind: Kind) {
  expect Scene.all.count(scene => scene.chapter == chapter and scene.kind() == kind) == 1
}
