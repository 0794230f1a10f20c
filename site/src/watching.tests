// Once the last chapter has opened, the page never scrolls by itself.
import test_tabs { BrowserTab, css, wait }
import ./fingers { scroll_until }
import ./playing { open_after }
import ./rules/parents { Parent }

with test_tabs

const title = "#scene-title"

// You come in by the button, which leaves the focus on the title, as a reload doesn't.
fn turn_into_last_chapter(parent: Parent, width: Int, height: Int) -> BrowserTab {
  tab = open_after(parent, game => game.scene == :exam and game.stage is :settled(_))
  tab.set_frame_rate(1)
  tab.resize(width, height)
  tab.tap("Turn the page")
  wait(1s)
  tab
}

fn top_of(tab: BrowserTab, selector: Str) -> F64 { tab.bounding_box(css(selector)).y }

// Waits for the clock's next move, and returns false if it has made its last.
fn watch_a_page(tab: BrowserTab) -> Bool {
  if tab.is_visible("Look back") { return false }
  saved = tab.stored(:local, "childhood")
  while tab.stored(:local, "childhood") == saved { wait(3s) }
  wait(2s)
  true
}

test "on a phone held sideways, every title comes up with the start of its words" {
  set_time_limit(120s)
  tab = turn_into_last_chapter(:quiet, 844, 390)
  scroll_until(tab, css(title), 75.0)
  var titles = Set<Text>()
  while watch_a_page(tab) {
    titles.add(tab.texts(css(title))[0])
    expect 40.0 < top_of(tab, title) < 90.0
    expect tab.bounding_boxes(css("article .prose"))[0].y < 360.0
  }

  expect titles.size == 7 and titles.has("Ten at Night") and titles.has("She Doesn’t Call")
}

test "if you've scrolled down to Her day, you're never taken back up to the story" {
  set_time_limit(120s)
  tab = turn_into_last_chapter(:quiet, 844, 390)
  _ = watch_a_page(tab)
  scroll_until(tab, css(".diary h2"), 60.0)
  while watch_a_page(tab) { expect 0.0 < top_of(tab, ".diary h2") < 100.0 }
}
