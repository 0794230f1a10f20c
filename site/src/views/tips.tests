// Reading the marks and flags of "Looking back", by touch as well as by mouse and keyboard.
import test_tabs { BrowserTab, css, role, wait }
import ../rules/habits { Habit, Kind }
import ../rules/parents { Parent }
import ../rules/plot { Scene }
import ../test_helpers/boxes { is_inside, window_of }
import ../test_helpers/saves { open_with }
import ../test_helpers/touch { middle_of, scroll_until }

with test_tabs

fn open_album(warnings: [(Scene, Habit)], width: Int, height: Int) -> BrowserTab {
  tab = open_with(Parent.quiet.moves_with_warnings(warnings))
  tab.set_reduced_motion(true)
  tab.set_frame_rate(10)
  tab.resize(width, height)
  scroll_until(tab, css(".chart"), F64(height) / 2.0)
  tab
}

fn mark(kind: Str, nth: Int) -> Text { css("#lifeline-{kind} .mark:nth-of-type({nth})") }

// A finger lands on whatever is uppermost at the target's middle.
fn words_on_tapping(tab: BrowserTab, target: Str) -> List<Text> {
  middle_of(tab, target).tap(tab)
  wait(600ms)
  tab.texts(role(:tooltip))
}

fn words_fit(tab: BrowserTab, width: Int, height: Int) -> Bool {
  is_inside(tab.bounding_box(role(:tooltip)), window_of(width, height))
    and not tab.overflows_horizontally(role(:tooltip))
}

test "a tap on a flag or a mark shows its words, until you tap something else" {
  tab = open_album([(:socks, :ignoring_weather)], 390, 664)
  expect words_on_tapping(tab, css(".flag"))
    == ["Age 3: You warned her, “Don’t pick a thing just because it’s pretty.”"]
  expect words_on_tapping(tab, mark("clothes", 1))
    == ["Age 3: The gray pair that matches. You stayed quiet. Your warning turned her. So-so."]
  for (nth, age) in [(4, 18), (5, 19)] {
    words = words_on_tapping(tab, mark("time", nth))
    expect words.size == 1 and words[0].starts_with("Age {age}: ") and words_fit(tab, 390, 664)
  }

  expect words_on_tapping(tab, css("#album-title")) == []
}

// These put flags at the chart's first age, on a mark, and as late as one can be.
const five_warnings: List<(Scene, Habit)> = [
  (:socks, :ignoring_weather),
  (:sandbox, :reaching_out),
  (:bicycle, :tagging_along),
  (:skates, :saving_up),
  (:party, :starting_small),
]

fn marks_and_flags() -> List<Text> {
  Kind.all.flat_map(kind => {
    [css("#lifeline-{kind.name} .flag")] + [1, 2, 3, 4, 5].map(nth => mark(kind.name, nth))
  })
}

const screens: List<(Int, Int)> = [(240, 640), (390, 664), (641, 480), (1280, 800)]

test "each mark and flag can be tapped in turn, and says what it says to a mouse" {
  set_time_limit(120s)
  (width, height) = screens[each(0..screens.size)]
  tab = open_album(five_warnings, width, height)
  expect tab.count(css("[data-tip]")) == marks_and_flags().size
  for target in marks_and_flags() {
    words = tab.attribute(target, "data-tip") else panic("a mouse gets no words")
    expect words_on_tapping(tab, target) == [words] and words_fit(tab, width, height)
  }
}

test "the words stay through a wait, a second tap and a swipe" {
  tab = open_album(five_warnings, 390, 664)
  scroll_until(tab, mark("time", 5), 150.0)
  words = words_on_tapping(tab, mark("time", 5))
  wait(20s)
  expect words.size == 1 and words_on_tapping(tab, mark("time", 5)) == words

  tab.finger_down(css(".figures"), 20.0, 200.0)
  tab.finger_move(css(".figures"), 20.0, -300.0)
  tab.finger_up()
  wait(1s)
  expect middle_of(tab, mark("time", 5)).y < 0.0
  expect tab.texts(role(:tooltip)) == words and words_fit(tab, 390, 664)
  scroll_until(tab, mark("time", 5), 1200.0)
  expect tab.texts(role(:tooltip)) == words and words_fit(tab, 390, 664)
}

test "the mouse and the keyboard still get the words" {
  tab = open_album(five_warnings, 1280, 800)
  tab.hover(mark("money", 1))
  wait(1s)
  expect tab.texts(role(:tooltip))
    == ["Age 5: The wand that lights up. You stayed quiet. Went badly."]

  tab.hover(css("#album-title"))
  tab.press_in(mark("money", 1), "tab")
  wait(1s)
  expect tab.texts(role(:tooltip))
    == ["Age 8: Get an advance, and skate today. You stayed quiet. Went badly."]
}

// This doesn't ask which tooltip follows. Chromium hovers a tapped mark again after a moment of
// real time, which a test's `wait` doesn't pass.
test "the words that a finger left give way to the mouse and the keyboard" {
  by_mouse = each(true, false)
  tab = open_album(five_warnings, 1280, 800)
  _ = words_on_tapping(tab, mark("money", 2))
  tab.hover(css("#album-title"))
  expect tab.count(css("#tapped-tip")) == 1
  if by_mouse { tab.hover(mark("money", 1)) } else { tab.press("tab") }
  expect tab.count(css("#tapped-tip")) == 0
}
