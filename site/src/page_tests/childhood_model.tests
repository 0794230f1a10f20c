// Plays random childhoods on the page, beside a plain model of README.md's rules. The model takes
// the plot as given and reads her picks off the page. It calls none of the rules' functions.
import random
import test_tabs { BrowserTab, css, wait }
import ../rules/habits { Habit, Kind }
import ../rules/parents { option_going }
import ../rules/plot { Scene, outcome_of }
import ../story/sayings { saying }
import ../test_helpers/playing { open_book, take_that_back }

with test_tabs

// What you did in a scene.
type Deed = chose(Habit) | advised(Habit) | stayed_quiet

// What the model knows of one kind.
data Standing {
  wanted_at: Int,
  crossing: Text? = none,
  tally: Int = 0,
  lessons: List<Habit> = [],
  warning: Habit? = none,
  turnings: Int = 0,
  has_dropped_it: Bool = false,
}

fn Standing.is_hers(self) -> Bool { @crossing is not none }

fn Standing.is_due(self, scene: Scene) -> Bool { not @is_hers() and @wanted_at <= scene.age }

fn Standing.holder(self, age: Int) -> Text {
  @crossing else if @wanted_at <= age { "Yours, only just" } else { "Yours until {@wanted_at}" }
}

// Checks her pick against the warning, and counts the warning if she quotes it.
fn Standing.judge_warning(edit self, tab: BrowserTab, picked: Habit, advised: Habit?) {
  is_heeded = @warning is some(habit)
    and not @lessons.has(habit)
    and advised != habit
    and @tally >= 0
    and not @has_dropped_it
  is_quoted = tab.texts(css(".thinking")).any(thought => thought.contains("“Don’t"))
  if is_heeded { expect picked != @warning } else { expect not is_quoted }

  outcome = outcome_of(picked)
  meaning = tab.texts(css(".for-you")).join(" ")
  expect meaning.contains("counts for you") == (is_quoted and outcome == :well)
  expect meaning.contains("counts for nothing") == (is_quoted and outcome == :so_so)
  expect meaning.contains("counts against you") == (is_quoted and outcome == :badly)
  if not is_quoted { return }

  @turnings += 1
  if outcome == :well { @tally += 1 }
  if outcome == :badly {
    @tally -= 1
    @has_dropped_it = true
  }
}

// Counts your advice by what the page says came of her pick.
fn Standing.judge_advice(edit self, tab: BrowserTab, picked: Habit, advised: Habit) {
  credit = if picked == advised { 1 } else { -1 }
  if went(tab, "Went well") { @tally += credit }
  if went(tab, "Went badly") { @tally -= credit }
}

fn Standing.judge_lesson(edit self, tab: BrowserTab, picked: Habit, was_felt: Bool) {
  is_lesson = was_felt and not @lessons.has(picked)
  expect tab.has_text(css(".for-her"), "She learns: ") == is_lesson
  if is_lesson { @lessons.push(picked) }
}

fn went(tab: BrowserTab, outcome: Str) -> Bool { tab.texts(css(".outcome")) == [outcome] }

// The habit of the option that the selector names, given the scene's three labels.
fn habit_shown(tab: BrowserTab, selector: Str, scene: Scene, labels: [Text]) -> Habit {
  scene.options[labels.find(tab.texts(css(selector))[0]) else panic("that wasn't offered")]
}

fn expect_menu(tab: BrowserTab, standing: Standing) {
  expect tab.count(css(".question")) == if standing.tally > 0 { 1 } else { 0 }
  expect tab.count(css(".options .choose")) == if standing.is_hers() { 0 } else { 3 }
  expect tab.count(css(".options .advise")) == 3
}

fn expect_cards(tab: BrowserTab, model: [Standing], age: Int) {
  expect tab.texts(css(".holder")) == model.map(standing => standing.holder(age))
  for place, kind in Kind.all {
    standing = model[place]
    card = "#card-{kind.name}"
    expect (tab.count(css("{card}.hers")) == 1) == standing.is_hers()
    expect (tab.attribute(css(".token:nth-of-type({place + 1})"), "class") else "").contains("hers")
      == standing.is_hers()
    expect (tab.count(css("{card} button")) == 1) == not standing.is_hers()
    expect tab.count(css("{card} .pip")) == standing.lessons.size
    expect tab.count(css("#notes-{kind.name} .lesson")) == standing.lessons.size
    expect tab.texts(css("{card} q"))
      == if standing.warning is some(habit) { [saying(habit)] } else { [] }
    expect tab.count(css("#notes-{kind.name} .turning")) == standing.turnings
    expect tab.has_text(css("#notes-{kind.name}"), "She has dropped it.") == standing.has_dropped_it
    expect tab.has_text(css(card), "She asks for your advice") == (standing.tally > 0)
    expect tab.has_text(css(card), "She has stopped listening") == (standing.tally < 0)
  }
}

fn expect_ending(tab: BrowserTab, model: [Standing]) {
  expect tab.count(css(".turned")) == model.sum(standing => standing.turnings)
  trusted = model.count(standing => standing.tally > 0)
  expect tab.texts(css(".figures strong"))[0] == "{trusted} of 5"
  is_hard = tab.texts(css(".diary small")).count(outcome => outcome == "Went badly") >= 2
  title = tab.texts(css("#scene-title"))[0]
  if trusted >= 3 {
    expect title == if is_hard { "She Calls for Help" } else { "She Calls" }
  } else if trusted >= 1 {
    expect title == if is_hard { "She Almost Calls" } else { "She Sends a Picture" }
  } else {
    expect title == if is_hard { "She Puts the Phone Down" } else { "She Doesn’t Call" }
  }
}

// A parent who plays by dice. One with no skill points anywhere, and one with a skill of 2 always
// to the best option.
data Player { tab: BrowserTab, dice: random.Rng, skill: Int, gives_warnings: Bool, has_slips: Bool }

// Presses one of these buttons and takes that back, which the model needn't even hear of.
fn Player.slip(edit self, buttons: [Text]) {
  before = @tab.screen().replace("[Take that back] ", "")
  @tab.click(buttons[@dice.below(buttons.size)])
  if @dice.below(4) == 0 { @tab.reload() }
  @tab.click(take_that_back)
  if @dice.below(4) == 0 { @tab.reload() }
  expect @tab.screen() == before
}

// Picks one of the warnings on offer, which are the habits that the story has had so far.
fn Player.pick_warning(edit self, kind: Kind, now: Scene, lessons: [Habit]) -> Habit? {
  var offered = List<Habit>()
  for habit in Scene.all[..Int(now) + 1].flat_map(scene => scene.options) {
    if habit.kind == kind and not offered.has(habit) { offered.push(habit) }
  }

  expect @tab.count(css(".saying")) == offered.size and @tab.count(css(".felt")) == lessons.size
  if offered.is_empty() { return none }
  place = @dice.below(offered.size)
  @tab.click(css(".saying small", text: @tab.texts(css(".saying small"))[place]))
  offered[place]
}

fn Player.perhaps_hand_over(edit self, scene: Scene, edit model: List<Standing>) {
  kind = Kind.all[@dice.below(5)]
  edit standing = model[Int(kind)]
  if @dice.below(if @gives_warnings { 2 } else { 6 }) > 0 or standing.is_hers() { return }

  @tab.click("Hand over {kind.name}")
  if @gives_warnings {
    standing.warning = @pick_warning(kind, scene, standing.lessons)
  }

  @tab.click("Let go")
  standing.crossing = "You handed it over at {scene.age}"
}

fn Player.decide(edit self, scene: Scene, labels: [Text], can_choose: Bool) -> Deed {
  if @has_slips {
    var buttons = labels.map(label => "Advise: {label}") + ["Stay quiet"]
    if can_choose { buttons += labels.map(label => "Choose for her: {label}") }
    for _ in 0..@dice.below(3) { @slip(buttons) }
  }

  pick: Int = if @dice.below(2) < @skill { option_going(scene, :well) } else { @dice.below(3) }
  if @dice.below(4) == 0 and can_choose {
    @tab.click("Choose for her: {labels[pick]}")
    :chose(scene.options[pick])
  } else if @dice.below(4) > 0 {
    @tab.click("Advise: {labels[pick]}")
    :advised(scene.options[pick])
  } else {
    @tab.click("Stay quiet")
    :stayed_quiet
  }
}

// Returns true if you step in.
fn Player.end_wobble(edit self) -> Bool {
  step_in = css(".wobble .choose")
  let_her_feel_it = css(".wobble .quietly")
  steps_in = @dice.below(2) == 0
  if @has_slips { @slip([step_in, let_her_feel_it]) }
  @tab.click(if steps_in { step_in } else { let_her_feel_it })
  steps_in
}

fn Player.play_scene(edit self, scene: Scene, edit standing: Standing) {
  tab = @tab
  expect_menu(tab, standing)
  labels = tab.texts(css(".option strong"))
  leaning = habit_shown(tab, ".leaning strong", scene, labels)
  deed = @decide(scene, labels, not standing.is_hers())

  picked = habit_shown(tab, ".decided strong", scene, labels)
  standing.judge_warning(tab, picked, if deed is :advised(habit) { habit } else { none })
  match deed {
    :chose(habit) => {
      expect picked == habit
      standing.wanted_at -= 2
    }
    :advised(habit) => standing.judge_advice(tab, picked, habit)
    :stayed_quiet => { expect picked == leaning }
  }

  was_her_pick = deed is not :chose(_)
  can_step_in = was_her_pick and went(tab, "Went badly") and not standing.is_hers()
  expect tab.count(css(".wobble button")) == if can_step_in { 2 } else { 0 }
  was_rescued = can_step_in and @end_wobble()
  standing.judge_lesson(tab, picked, was_her_pick and not was_rescued)
}

fn Player.open_scene(edit self, scene: Scene, edit model: List<Standing>) {
  kinds_she_had = model.count(standing => standing.is_hers())
  for edit standing in model {
    if standing.is_due(scene) { standing.crossing = "She took it at {scene.age}" }
  }

  @perhaps_hand_over(scene, edit model)
  has_none_crossed = model.count(standing => standing.is_hers()) == kinds_she_had
  expect @tab.is_visible(take_that_back) == (scene != :socks and has_none_crossed)
}

fn Player.turn_page(edit self, next: Scene, model: [Standing]) {
  expect @tab.is_visible(take_that_back)
  is_final = next == :sleet or model.any(standing => standing.is_due(next))
  if @has_slips and not is_final { @slip(["Turn the page"]) }
  @tab.click("Turn the page")
}

fn watch_her_day(tab: BrowserTab, edit model: List<Standing>) {
  for place, scene in Scene.all[20..] {
    while tab.count(css(".options li")) == 0 { wait(3s) }
    labels = tab.texts(css(".options li"))
    while tab.count(css(".diary li")) == place { wait(3s) }
    picked = habit_shown(tab, ".decided strong", scene, labels)
    model[Int(scene.options[0].kind)].judge_warning(tab, picked, none)
  }

  wait(90s)
}

// Each childhood takes a few seconds. Give a test more seeds for a longer search.
fn play_childhood(seed: Int, gives_warnings: Bool = false, has_slips: Bool = false) {
  tab = open_book()
  var player = Player { tab, dice: random.new(seed), skill: seed % 3, gives_warnings, has_slips }
  var model = [9, 11, 13, 15, 17].map(age => Standing { wanted_at: age })
  for place, scene in Scene.all[..20] {
    player.open_scene(scene, edit model)
    player.play_scene(scene, edit model[Int(scene.options[0].kind)])
    expect_cards(tab, model, scene.age)
    player.turn_page(Scene.all[place + 1], model)
  }

  watch_her_day(tab, edit model)
  expect_ending(tab, model)
}

test "the page follows the rules through a random childhood, to her call" {
  set_time_limit(120s)
  play_childhood(each(0..12))
}

test "it follows them when you hand kinds over with warnings" {
  set_time_limit(120s)
  play_childhood(each(12..18), gives_warnings: true)
}

test "it follows them when you also make moves and take them back" {
  set_time_limit(120s)
  play_childhood(each(18..21), gives_warnings: true, has_slips: true)
}
