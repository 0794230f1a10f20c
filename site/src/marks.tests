// Reading the marks and flags of "Looking back", by touch as well as by mouse and keyboard.
import test_tabs { BoundingBox, BrowserTab, css, role, wait }
import ./fingers { is_inside, middle_of, scroll_until }
import ./playing { open_with }
import ./rules/habits { Habit }
import ./rules/parents { Parent }
import ./rules/plot { Scene }

with test_tabs

fn open_album(warnings: [(Scene, Habit)], width: Int, height: Int) -> BrowserTab {
  tab = open_with(Parent.quiet.moves_with_warnings(warnings))
  tab.set_reduced_motion(true)
  tab.set_frame_rate(10)
  tab.resize(width, height)
  scroll_until(tab, css(".chart"), F64(height) / 2.0)
  tab
}

fn mark(kind: Str, nth: Int) -> Text { css("#lifeline-{kind} .mark:nth-of-type({nth})") }

// A finger lands on whatever is uppermost at the target's middle.
fn words_on_tapping(tab: BrowserTab, target: Str) -> List<Text> {
  middle_of(tab, target).tap(tab)
  wait(600ms)
  tab.texts(role(:tooltip))
}

fn words_fit(tab: BrowserTab, width: Int, height: Int) -> Bool {
  window = BoundingBox { x: 0.0, y: 0.0, width: F64(width), height: F64(height) }
  is_inside(tab.bounding_box(role(:tooltip)), window)
    and not tab.overflows_horizontally(role(:tooltip))
}

test "a tap on a flag or a mark shows its words, until you tap something else" {
  tab = open_album([(:socks, :ignoring_weather)], 390, 664)
  expect words_on_tapping(tab, css(".flag"))
    == ["Age 3: You warned her, “Don’t pick a thing just because it’s pretty.”"]
  expect words_on_tapping(tab, mark("clothes", 1))
    == ["Age 3: The gray pair that matches. You stayed quiet. Your warning turned her. So-so."]
  for (nth, age) in [(4, 18), (5, 19)] {
    words = words_on_tapping(tab, mark("time", nth))
    expect words.size == 1 and words[0].starts_with("Age {age}: ") and words_fit(tab, 390, 664)
  }

  expect words_on_tapping(tab, css("#album-title")) == []
}
