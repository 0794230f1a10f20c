// Plays random childhoods on the page, beside a plain model of README.md's rules. The model takes
// the plot as given and reads her picks off the page. It calls none of the rules' functions.
import random
import test_tabs { BrowserTab, css, wait }
import ./rules/habits { Habit, Kind }
import ./rules/parents { option_going }
import ./rules/plot { Scene, outcome_of }
import ./story/sayings { saying }
import ./test_helpers/playing { open_book, take_that_back }

data Standing {
  wanted_at: Int,
  crossing: Text? = none,
  tally: Int = 0,
  lessons: List<Habit> = [],
  warning: Habit? = none,
  turnings: Int = 0,
  has_dropped_it: Bool = false,
}

fn Standing.is_hers(self) -> Bool { @crossing is not none }

fn Standing.holder(self, age: Int) -> Text {
  @crossing else if @wanted_at <= age { "Yours, only just" } else { "Yours until {@wanted_at}" }
}

// Checks her pick against the warning, and counts the warning if she quotes it.
fn Standing.judge_warning(edit self, tab: BrowserTab, picked: Habit, advised: Habit?) {
  is_heeded = @warning is some(habit)
    and not @lessons.has(habit)
    and advised != habit
    and @tally >= 0
    and not @has_dropped_it
  is_quoted = tab.texts(css(".thinking")).any(thought => thought.contains("“Don’t"))
  if is_heeded { expect picked != @warning } else { expect not is_quoted }

  outcome = outcome_of(picked)
  meaning = tab.texts(css(".for-you")).join(" ")
  expect meaning.contains("counts for you") == (is_quoted and outcome == :well)
  expect meaning.contains("counts for nothing") == (is_quoted and outcome == :so_so)
  expect meaning.contains("counts against you") == (is_quoted and outcome == :badly)
  if not is_quoted { return }

  @turnings += 1
  if outcome == :well { @tally += 1 }
  if outcome == :badly {
    @tally -= 1
    @has_dropped_it = true
  }
}

// Picks one of the warnings on offer, which are the habits that the story has had so far.
fn pick_warning(
  tab: BrowserTab,
  kind: Kind,
  now: Scene,
  lessons: [Habit],
  edit dice: random.Rng,
) -> Habit? {
  var offered = List<Habit>()
  for habit in Scene.all[..Int(now) + 1].flat_map(scene => scene.options) {
    if habit.kind == kind and not offered.has(habit) { offered.push(habit) }
  }

  expect tab.count(css(".saying")) == offered.size and tab.count(css(".felt")) == lessons.size
  if offered.is_empty() { return none }
  place = dice.below(offered.size)
  tab.click(css(".saying small", text: tab.texts(css(".saying small"))[place]))
  offered[place]
}

fn expect_cards(tab: BrowserTab, model: [Standing], age: Int) {
  expect tab.texts(css(".holder")) == model.map(standing => standing.holder(age))
  for place, kind in Kind.all {
    standing = model[place]
    card = "#card-{kind.name}"
    expect (tab.count(css("{card}.hers")) == 1) == standing.is_hers()
    expect (tab.attribute(css(".token:nth-of-type({place + 1})"), "class") else "").contains("hers")
      == standing.is_hers()
    expect (tab.count(css("{card} button")) == 1) == not standing.is_hers()
    expect tab.count(css("{card} .pip")) == standing.lessons.size
    expect tab.count(css("#notes-{kind.name} .lesson")) == standing.lessons.size
    expect tab.texts(css("{card} q"))
      == if standing.warning is some(habit) { [saying(habit)] } else { [] }
    expect tab.count(css("#notes-{kind.name} .turning")) == standing.turnings
    expect tab.has_text(css("#notes-{kind.name}"), "She has dropped it.") == standing.has_dropped_it
    expect tab.has_text(css(card), "She asks for your advice") == (standing.tally > 0)
    expect tab.has_text(css(card), "She has stopped listening") == (standing.tally < 0)
  }
}

// Presses one of these buttons and takes that back, which the model needn't even hear of.
fn slip(tab: BrowserTab, buttons: [Text], edit dice: random.Rng) {
  before = tab.screen().replace("[Take that back] ", "")
  tab.click(buttons[dice.below(buttons.size)])
  if dice.below(4) == 0 { tab.reload() }
  tab.click(take_that_back)
  if dice.below(4) == 0 { tab.reload() }
  expect tab.screen() == before
}

// A parent with no skill points anywhere, and one with a skill of 2 always to the best option.
fn play_scene(
  tab: BrowserTab,
  scene: Scene,
  skill: Int,
  has_slips: Bool,
  edit standing: Standing,
  edit dice: random.Rng,
) {
  expect tab.count(css(".question")) == if standing.tally > 0 { 1 } else { 0 }
  expect tab.count(css(".options .choose")) == if standing.is_hers() { 0 } else { 3 }
  expect tab.count(css(".options .advise")) == 3

  labels = tab.texts(css(".option strong"))
  if has_slips {
    var buttons = labels.map(option => "Advise: {option}") + ["Stay quiet"]
    if not standing.is_hers() { buttons += labels.map(option => "Choose for her: {option}") }
    for _ in 0..dice.below(3) { slip(tab, buttons, edit dice) }
  }

  leaning = tab.texts(css(".leaning strong"))[0]
  best = option_going(scene, :well)
  label = labels[if dice.below(2) < skill { best } else { dice.below(3) }]
  chooses = dice.below(4) == 0 and not standing.is_hers()
  advises = not chooses and dice.below(4) > 0
  tab.click(
    if chooses {
      "Choose for her: {label}"
    } else if advises {
      "Advise: {label}"
    } else {
      "Stay quiet"
    }
  )

  picked = tab.texts(css(".decided strong"))[0]
  went_well = tab.texts(css(".outcome")) == ["Went well"]
  went_badly = tab.texts(css(".outcome")) == ["Went badly"]
  habit = scene.options[labels.find(picked) else panic("she picked something that wasn't offered")]
  advised = labels.find(label).map(place => scene.options[place])
  standing.judge_warning(tab, habit, if advises { advised } else { none })
  if chooses {
    expect picked == label
    standing.wanted_at -= 2
  } else if advises {
    if went_well {
      standing.tally += if picked == label { 1 } else { -1 }
    }

    if went_badly {
      standing.tally += if picked == label { -1 } else { 1 }
    }
  } else {
    expect picked == leaning
  }

  can_step_in = went_badly and not chooses and not standing.is_hers()
  expect tab.count(css(".wobble button")) == if can_step_in { 2 } else { 0 }
  steps_in = can_step_in and dice.below(2) == 0
  if can_step_in {
    if has_slips {
      slip(tab, [css(".wobble .choose"), css(".wobble .quietly")], edit dice)
    }

    tab.click(css(if steps_in { ".wobble .choose" } else { ".wobble .quietly" }))
  }

  is_lesson = not chooses and not steps_in and not standing.lessons.has(habit)
  expect tab.has_text(css(".for-her"), "She learns: ") == is_lesson
  if is_lesson { standing.lessons.push(habit) }
}

// Each childhood takes a few seconds. Those from 12 on have warnings, and from 18 on slips too.
// Raise the number of seeds for a longer search.
test "the page follows the rules through a random childhood, to her call" with test_tabs {
  set_time_limit(120s)
  seed = each(0..21)
  has_slips = seed >= 18
  var dice = random.new(seed)
  var model = [9, 11, 13, 15, 17].map(age => Standing { wanted_at: age })
  tab = open_book()
  for scene in Scene.all[..20] {
    kinds_she_had = model.count(standing => standing.is_hers())
    for edit standing in model {
      if not standing.is_hers() and standing.wanted_at <= scene.age {
        standing.crossing = "She took it at {scene.age}"
      }
    }

    offered = dice.below(5)
    gives_warnings = seed >= 12
    if dice.below(if gives_warnings { 2 } else { 6 }) == 0 and not model[offered].is_hers() {
      tab.click("Hand over {Kind.all[offered].name}")
      if gives_warnings {
        model[offered].warning =
          pick_warning(tab, Kind.all[offered], scene, model[offered].lessons, edit dice)
      }

      tab.click("Let go")
      model[offered].crossing = "You handed it over at {scene.age}"
    }

    has_none_crossed = model.count(standing => standing.is_hers()) == kinds_she_had
    expect tab.is_visible(take_that_back) == (scene != :socks and has_none_crossed)
    play_scene(tab, scene, seed % 3, has_slips, edit model[Int(scene.options[0].kind)], edit dice)
    expect_cards(tab, model, scene.age)
    expect tab.is_visible(take_that_back)
    next = Scene.all[Int(scene) + 1]
    is_final = next == :sleet
      or model.any(standing => not standing.is_hers() and standing.wanted_at <= next.age)
    if has_slips and not is_final { slip(tab, ["Turn the page"], edit dice) }
    tab.click("Turn the page")
  }

  for place, scene in Scene.all[20..] {
    while tab.count(css(".options li")) == 0 { wait(3s) }
    labels = tab.texts(css(".options li"))
    while tab.count(css(".diary li")) == place { wait(3s) }
    picked = labels.find(tab.texts(css(".decided strong"))[0]) else panic("that wasn't offered")
    model[Int(scene.options[0].kind)].judge_warning(tab, scene.options[picked], none)
  }

  wait(90s)
  expect tab.count(css(".turned")) == model.sum(standing => standing.turnings)
  trusted = model.count(standing => standing.tally > 0)
  expect tab.texts(css(".figures strong"))[0] == "{trusted} of 5"
  is_hard = tab.texts(css(".diary small")).count(outcome => outcome == "Went badly") >= 2
  title = tab.texts(css("#scene-title"))[0]
  if trusted >= 3 {
    expect title == if is_hard { "She Calls for Help" } else { "She Calls" }
  } else if trusted >= 1 {
    expect title == if is_hard { "She Almost Calls" } else { "She Sends a Picture" }
  } else {
    expect title == if is_hard { "She Puts the Phone Down" } else { "She Doesn’t Call" }
  }
}
