// Her mind: what she has felt, what she has been told, and how she chooses. She can't know how
// anything turns out until she has lived it: package.stet keeps the plot's outcomes from this file,
// and `she_cannot_see_ahead` proves that they don't sway her by any other route.
import ./habits { Habit, Kind, Options, Outcome, Pick }

pub data Memory { outcome: Outcome, age: Int }

pub type Verdict = helped | unclear | misled

pub data Advice { habit: Habit, verdict: Verdict, age: Int }

// A time that your warning against this habit turned her, judged by what she did instead.
pub data Turning { habit: Habit, verdict: Verdict }

// How a piece of advice looks to her afterward. She only sees the result of what she did, so advice
// that she passed over looks good if she came to grief, and needless if she didn't.
pub table verdict(was_followed: Bool, outcome: Outcome) -> Verdict {
  true  | :well  => :helped
  true  | :badly => :misled
  false | :well  => :misled
  false | :badly => :helped
  _     | :so_so => :unclear
}

pub type Mind {
  pub readonly memories: Map<Habit, Memory> = Map(),
  pub readonly advice: List<Advice> = [],
  pub readonly warnings: Map<Kind, Habit> = Map(),
  pub readonly turnings: List<Turning> = [],
}

pub fn Mind.new() -> Mind {
  claim result.memories.size == 0 and result.advice.is_empty()
  claim result.warnings.size == 0 and result.turnings.is_empty()

  Mind {}
}

// She keeps the first time that she felt each habit's result.
pub fn Mind.feel(edit self, habit: Habit, memory: Memory) {
  claim @memories.get(habit) == some((old @memories).get(habit) else memory)
  claim every other: Habit {
    other == habit or @memories.get(other) == (old @memories).get(other)
  }

  claim identical(self, Mind { ..old self, memories: @memories })

  if not @memories.has(habit) { @memories[habit] = memory }
}

pub fn Mind.hear(edit self, advice: Advice) {
  claim @advice == old @advice + [advice]
  claim identical(self, Mind { ..old self, advice: @advice })

  @advice.push(advice)
}

pub fn Mind.hear_warning(edit self, habit: Habit) {
  require @warning(habit.kind) is none
  claim every kind: Kind {
    @warning(kind) == if kind == habit.kind { some(habit) } else { old @warning(kind) }
  }

  claim identical(self, Mind { ..old self, warnings: @warnings })

  @warnings[habit.kind] = habit
}

// The habit of this kind that you have warned her against.
pub fn Mind.warning(self, kind: Kind) -> Habit? { @warnings.get(kind) }

pub fn Mind.note_turning(edit self, turning: Turning) {
  claim @turnings == old @turnings + [turning]
  claim identical(self, Mind { ..old self, turnings: @turnings })

  @turnings.push(turning)
}

// She drops a warning for good once it has counted against you.
pub fn Mind.has_dropped(self, habit: Habit) -> Bool {
  @turnings.any(turning => turning.habit == habit and turning.verdict == :misled)
}

pub fn Mind.felt(self, habit: Habit) -> Outcome? {
  claim if @memories.get(habit) is some(memory) { result == memory.outcome } else { result is none }

  @memories.get(habit)?.outcome
}

// Her judgment in a kind is the habits whose results she has felt, in the order that she met them.
pub fn Mind.judgment(self, kind: Kind) -> List<Habit> {
  claim every habit: Habit {
    result.has(habit) == (habit.kind == kind and @memories.has(habit))
  }

  @memories.keys().filter(habit => habit.kind == kind)
}

pub fn Mind.advice_on(self, kind: Kind) -> List<Advice> {
  @advice.filter(advice => advice.habit.kind == kind)
}

// The times that your advice and your warning in this kind have helped, less the times that they
// have misled.
pub fn Mind.trust(self, kind: Kind) -> Int {
  claim result
    == @advice.count(a => a.habit.kind == kind and a.verdict == :helped)
      + @turnings.count(t => t.habit.kind == kind and t.verdict == :helped)
      - @advice.count(a => a.habit.kind == kind and a.verdict == :misled)
      - @turnings.count(t => t.habit.kind == kind and t.verdict == :misled)

  @count_verdicts(kind, :helped) - @count_verdicts(kind, :misled)
}

fn Mind.count_verdicts(self, kind: Kind, wanted: Verdict) -> Int {
  @advice.count(advice => advice.habit.kind == kind and advice.verdict == wanted)
    + @turnings.count(turning => turning.habit.kind == kind and turning.verdict == wanted)
}

pub fn Mind.asks_for_help(self, kind: Kind) -> Bool {
  claim result
    == (@advice.count(a => a.habit.kind == kind and a.verdict == :helped)
        + @turnings.count(t => t.habit.kind == kind and t.verdict == :helped)
      > @advice.count(a => a.habit.kind == kind and a.verdict == :misled)
        + @turnings.count(t => t.habit.kind == kind and t.verdict == :misled))

  // She never turns to someone whose advice and warnings have never helped.
  claim if result {
    @advice.any(a => a.verdict == :helped) or @turnings.any(t => t.verdict == :helped)
  }

  @trust(kind) > 0
}

// Whether you have advised this habit before, and it has never once counted against you.
pub fn Mind.has_standing_advice(self, habit: Habit) -> Bool {
  @advice.any(advice => advice.habit == habit)
    and not @advice.any(advice => advice.habit == habit and advice.verdict == :misled)
}

// A felt mistake has to stay behind a warned habit, at -5, even when you advise that mistake and
// she trusts you, which adds 5. So it weighs -11. At -10, a warning could turn her to it.
table weight_of_memory(felt: Outcome?) -> Int {
  some(:well)  => 6
  none         => 0
  some(:so_so) => -3
  some(:badly) => -11
}

// Even at its strongest, your word weighs less than a result that she has felt go well or badly.
fn Mind.weight_of_advice(self, habit: Habit, advised: Habit?) -> Int {
  trust = @trust(habit.kind)
  if trust < 0 { return 0 }
  if advised == habit {
    return if trust > 0 { 5 } else { 2 }
  }

  if @has_standing_advice(habit) { 1 } else { 0 }
}

// How strongly she is drawn to a habit, given what you have just advised.
pub fn Mind.pull(self, habit: Habit, advised: Habit?) -> Int {
  weight_of_memory(@felt(habit)) + @weight_of_advice(habit, advised)
}

// Whether a warning of yours keeps her from this habit, given what you have just advised.
pub fn Mind.heeds(self, habit: Habit, advised: Habit?) -> Bool {
  @warning(habit.kind) == habit
    and @felt(habit) is none
    and advised != habit
    and @trust(habit.kind) >= 0
    and not @has_dropped(habit)
}

// This is below a so-so memory, at -3 or more, and above a felt mistake, at -6 or less, which no
// warning outweighs. No scene has two mistakes, so she leaves the warned habit out.
const pull_of_a_warned_habit = -5

fn Mind.pull_once_warned(self, habit: Habit, advised: Habit?) -> Int {
  if @heeds(habit, advised) { pull_of_a_warned_habit } else { @pull(habit, advised) }
}

// In a tie she takes the first, which is nearest to hand.
fn strongest(first: Int, second: Int, third: Int) -> Pick {
  if first >= second and first >= third { 0 } else if second >= third { 1 } else { 2 }
}

// What she would pick without your warning, with all else the same.
pub fn Mind.favorite(self, options: Options, advised: Habit?) -> Pick {
  claim every other in 0..3 {
    @pull(options[other], advised) <= @pull(options[result], advised)
  }

  claim every earlier in 0..result {
    @pull(options[earlier], advised) < @pull(options[result], advised)
  }

  strongest(@pull(options[0], advised), @pull(options[1], advised), @pull(options[2], advised))
}

// She takes the option that pulls hardest, of those that no warning keeps her from.
pub fn Mind.decide(self, options: Options, advised: Habit?) -> Pick {
  claim every other in 0..3 {
    @heeds(options[other], advised)
      or @pull(options[other], advised) <= @pull(options[result], advised)
  }

  claim every earlier in 0..result {
    @heeds(options[earlier], advised)
      or @pull(options[earlier], advised) < @pull(options[result], advised)
  }

  claim if @heeds(options[result], advised) {
    every habit in options { @heeds(habit, advised) or @felt(habit) == :badly }
  }

  // Whatever you say, she doesn't repeat a mistake that she has felt while there's another way.
  claim if @felt(options[result]) == :badly {
    every habit in options { @felt(habit) == :badly }
  }

  // Nor can she be talked out of something that she has felt go well.
  claim if (any habit in options { @felt(habit) == :well }) { @felt(options[result]) == :well }

  // Short of that, she takes your advice on something untried, unless she has stopped listening.
  claim if advised is some(habit)
      and options.has(habit)
      and @felt(habit) is none
      and @trust(habit.kind) >= 0
      and (every other in options { @felt(other) != :well }) {
    options[result] == habit
  }

  strongest(
    @pull_once_warned(options[0], advised),
    @pull_once_warned(options[1], advised),
    @pull_once_warned(options[2], advised),
  )
}

// The habit that your warning turns her from, if she would have picked it otherwise.
pub fn Mind.turned_from(self, options: Options, advised: Habit?) -> Habit? {
  claim if result is some(habit) { @heeds(habit, advised) }

  favorite = @favorite(options, advised)
  if @decide(options, advised) == favorite { none } else { options[favorite] }
}

// Swap the options for any others of which she has felt and heard the same, and she picks the one
// in the same place, whatever else has happened to her. So only her experience and your words
// count, and nothing about a habit itself can sway her, least of all how it will turn out.
pub proof fn she_cannot_see_ahead(
  one: Mind,
  options: Options,
  advised: Habit?,
  other: Mind,
  other_options: Options,
  other_advised: Habit?,
) {
  require every place in 0..3 {
    spec habit = options[place]
    spec stand_in = other_options[place]
    one.felt(habit) == other.felt(stand_in)
      and (advised == habit) == (other_advised == stand_in)
      and one.advice.any(a => a.habit == habit) == other.advice.any(a => a.habit == stand_in)
      and one.advice.any(a => a.habit == habit and a.verdict == :misled)
        == other.advice.any(a => a.habit == stand_in and a.verdict == :misled)
      and (one.warning(habit.kind) == habit) == (other.warning(stand_in.kind) == stand_in)
      and one.has_dropped(habit) == other.has_dropped(stand_in)
      and one.trust(habit.kind) == other.trust(stand_in.kind)
  }

  claim one.decide(options, advised) == other.decide(other_options, other_advised)
}

// Once advice for a habit has counted against you, she takes that habit only if you advise it
// afresh, or if she would have anyway had you never spoken. If a warning turns her, that's of the
// options that it leaves.
pub proof fn failed_advice_never_draws_her_back(mind: Mind, options: Options, advised: Habit?) {
  spec pick = mind.decide(options, advised)
  spec has_let_her_down = mind.advice.any(a => a.habit == options[pick] and a.verdict == :misled)
  spec untold = Mind { memories: mind.memories }
  claim if has_let_her_down and advised != options[pick] {
    if mind.turned_from(options, advised) is none {
      pick == untold.decide(options, none)
    } else {
      every habit in options {
        mind.heeds(habit, advised) or untold.pull(habit, none) <= untold.pull(options[pick], none)
      }
    }
  }
}

// While she's listening, all your other advice still counts: a little if it's old, and more if it's
// for the scene at hand, whatever came of advising that habit before.
pub proof fn other_advice_still_draws_her(mind: Mind, habit: Habit, advised: Habit?) {
  require mind.trust(habit.kind) >= 0

  spec added = mind.pull(habit, advised) - Mind { memories: mind.memories }.pull(habit, none)
  claim if advised == habit {
    added == if mind.asks_for_help(habit.kind) { 5 } else { 2 }
  } else if mind.advice.all(a => a.habit != habit or a.verdict != :misled) {
    added == if mind.advice.any(a => a.habit == habit) { 1 } else { 0 }
  }
}

// Once you have misled her more often than you have helped, she chooses as if you had never spoken.
pub proof fn distrusted_advice_is_ignored(mind: Mind, options: Options, advised: Habit?) {
  require every habit in options { mind.trust(habit.kind) < 0 }
  claim mind.decide(options, advised) == Mind { memories: mind.memories }.decide(options, none)
}

// A warning turns her just when she'd have picked otherwise had you never given it.
pub proof fn a_warning_gets_only_its_own_credit(mind: Mind, options: Options, advised: Habit?) {
  spec unwarned = Mind { ..mind, warnings: Map() }.decide(options, advised)
  claim mind.favorite(options, advised) == unwarned
  claim (mind.turned_from(options, advised) is none) == (mind.decide(options, advised) == unwarned)
}

// No warning takes her from something that she has felt, past something that she has felt go well,
// or into a mistake that she has felt.
pub proof fn a_warning_never_outweighs_a_memory(mind: Mind, options: Options, advised: Habit?) {
  spec unwarned = Mind { ..mind, warnings: Map() }.decide(options, advised)
  spec pick = mind.decide(options, advised)
  claim if pick != unwarned {
    mind.felt(options[unwarned]) is none
      and mind.felt(options[pick]) != :badly
      and every habit in options { mind.felt(habit) != :well }
  }
}
