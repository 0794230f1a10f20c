// Where a press leaves you, and that the last chapter never scrolls by itself.
import random
import test_tabs { BoundingBox, BrowserTab, css, open_tab, wait }
import ../rules/parents { Parent, is_over }
import ../test_helpers/boxes { foot_of, is_wholly_inside, window_of }
import ../test_helpers/saves { open_after, saved_text }
import ../test_helpers/touch { scroll_until }

with test_tabs

fn is_in_view(tab: BrowserTab, selector: Str, window: BoundingBox) -> Bool {
  is_wholly_inside(tab.bounding_box(css(selector)), window)
}

// On a phone the page is several screens long, so you've always scrolled by the time that you
// press.
fn scroll_down_and_press(tab: BrowserTab, presses: [Str]) {
  tab.scroll_by(css("h1"), 0.0, 400.0)
  for label in presses {
    wait(1s)
    tab.click(label)
  }

  wait(2s)
}

test "a new page opens at its picture, and at the news of what she has taken" {
  tab = open_after(:quiet, game => game.scene == :volcano and game.stage != :deciding)
  tab.resize(360, 640)
  scroll_down_and_press(tab, ["Turn the page"])
  expect is_in_view(tab, ".picture", window_of(360, 640))
    and is_in_view(tab, ".news p", window_of(360, 640))
  expect tab.is_focused(css("#scene-title"))
}

test "beginning and handing over take you to the top, upright or sideways" {
  (width, height) = each((360, 640), (640, 360))
  tab = open_tab("/")
  tab.resize(width, height)
  scroll_down_and_press(tab, ["Take hold of the seat"])
  expect is_in_view(tab, "h1", window_of(width, height))
  scroll_down_and_press(tab, ["Hand over time", "Let go"])
  expect is_in_view(tab, ".tokens", window_of(width, height))
    and tab.is_focused(css("#scene-title"))
}

test "the album opens at its title, and another daughter at the top of the cover" {
  tab = open_after(:quiet, is_over)
  tab.resize(360, 640)
  scroll_down_and_press(tab, ["Look back"])
  expect is_in_view(tab, "#album-title", window_of(360, 640))
  tab.click("Raise another")
  wait(1s)
  tab.click("Forget it, and start over")
  wait(2s)
  expect is_in_view(tab, ".cover > svg", window_of(360, 640))
}

const title = "#scene-title"

// You come in by the button, which leaves the focus on the title, as a reload doesn't.
fn turn_into_last_chapter(parent: Parent, width: Int, height: Int) -> BrowserTab {
  tab = open_after(parent, game => game.scene == :exam and game.stage is :settled(_))
  tab.set_frame_rate(1)
  tab.resize(width, height)
  tab.tap("Turn the page")
  wait(1s)
  tab
}

fn top_of(tab: BrowserTab, selector: Str) -> F64 { tab.bounding_box(css(selector)).y }

// Waits for the clock's next move, and returns false if it has made its last.
fn watch_a_page(tab: BrowserTab) -> Bool {
  if tab.is_visible("Look back") { return false }
  saved = saved_text(tab)
  while saved_text(tab) == saved { wait(3s) }
  wait(2s)
  true
}

test "on a phone held sideways, every title comes up with the start of its words" {
  set_time_limit(120s)
  tab = turn_into_last_chapter(:quiet, 844, 390)
  scroll_until(tab, css(title), 75.0)
  var titles = Set<Text>()
  while watch_a_page(tab) {
    titles.add(tab.texts(css(title))[0])
    expect 40.0 < top_of(tab, title) < 90.0
    expect tab.bounding_boxes(css("article .prose"))[0].y < 360.0
  }

  expect titles.size == 7 and titles.has("Ten at Night") and titles.has("She Doesn’t Call")
}

test "if you've scrolled down to Her day, you're never taken back up to the story" {
  set_time_limit(120s)
  tab = turn_into_last_chapter(:quiet, 844, 390)
  _ = watch_a_page(tab)
  scroll_until(tab, css(".diary h2"), 60.0)
  while watch_a_page(tab) { expect 0.0 < top_of(tab, ".diary h2") < 100.0 }
}

const screens: List<(Int, Int)> = [(390, 664), (844, 390), (1024, 600), (1280, 900)]

// The parts that stay from one page to the next, in the order that they come down the window.
const landmarks = "header, article, .kind, .diary h2, .diary li, .entries"

// Before each page goes, you scroll to a drawn place, and may tap the words, which moves the focus.
test "wherever you've scrolled to, what you're looking at stays put as each page comes up" {
  set_time_limit(120s)
  screen = each(0..screens.size)
  is_reading = each(true, false)
  (width, height) = screens[screen]
  var dice = random.new(screen)
  tab = turn_into_last_chapter(if screen % 2 == 0 { :quiet } else { :wise }, width, height)
  loop {
    if tab.is_visible(css("#result")) and dice.below(2) == 0 { tab.tap(css("#result")) }
    sheet = tab.bounding_box(css("article"))
    depth = if is_reading {
      sheet.height * dice.float()
    } else {
      sheet.height + 900.0 * dice.float()
    }

    tab.scroll_by(css(".book"), 0.0, sheet.y + depth)

    sheet_was = tab.bounding_box(css("article"))
    title_was = top_of(tab, title)
    in_view = tab.bounding_boxes(css(landmarks)).filter(box => -box.height < box.y < F64(height))
    if not watch_a_page(tab) { break }

    // With less of the sheet in view than this, you've scrolled past its words.
    if foot_of(sheet_was) > 130.0 {
      expect (top_of(tab, "article") - sheet_was.y).abs() < 1.0
      expect (top_of(tab, title) - title_was).abs() < 25.0
    } else {
      // What's around it may grow, so it's enough that one part has kept its top or its foot.
      now = tab.bounding_boxes(css(landmarks))
      expect in_view.any(was => now.any(box => has_stayed(was, box)))
      expect top_of(tab, title) < 0.0
    }
  }
}

fn has_stayed(was: BoundingBox, now: BoundingBox) -> Bool {
  now.x == was.x and min((now.y - was.y).abs(), (foot_of(now) - foot_of(was)).abs()) < 10.0
}
