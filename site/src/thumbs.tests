// Reaching "Take that back" by thumb and by keyboard, and never by accident.
import test_tabs { BoundingBox, css, wait }
import ./test_helpers/boxes { is_wholly_inside, window_of }
import ./test_helpers/playing { open_book, take_that_back }
import ./test_helpers/touch { Spot, middle_of, scroll_until }

with test_tabs

const phones: List<(Int, Int)> = [(320, 568), (390, 800), (640, 360), (844, 390)]

test "it's in view with the result, however far you had scrolled to decide" {
  set_time_limit(120s)
  (width, height) = phones[each(0..phones.size)]
  tab = open_book()
  tab.set_frame_rate(4)
  tab.resize(width, height)

  // The page scrolls by whole pixels, so less than one may be lost at the top.
  window = BoundingBox { ..window_of(width, height), y: -0.99, height: F64(height) + 0.99 }
  for move in [
    "Stay quiet",
    "Produce the spare pair",
    "Turn the page",
    "Advise: The sidewalk, as usual",
  ] {
    scroll_until(tab, move, 60.0)
    tab.tap(move)
    wait(2s)

    // A new page opens at its picture, which fills a phone that's on its side.
    if move == "Turn the page" and width > height { continue }
    box = tab.bounding_box(take_that_back)
    expect is_wholly_inside(box, window)
    expect box.height >= if width <= 640 { 44.0 } else { 30.0 }
    if move != "Turn the page" {
      expect 0.0 <= tab.bounding_box(css("#result .decided")).y < F64(height - 40)
    }
  }
}

// A thumb never comes down twice in quite the same place.
fn near(spot: Spot) -> Spot { Spot { x: spot.x + 9.0, y: spot.y + 7.0 } }

test "a double tap on another button doesn't land on it, even where it comes under your thumb" {
  pause = each(50ms, 400ms)
  tab = open_book()
  tab.resize(360, 640)
  tab.click("Advise: Two odd wool socks")
  tab.scroll_by(css(".book"), 0.0, -2000.0)
  wait(1s)
  place = middle_of(tab, take_that_back)
  scroll_until(tab, "Turn the page", place.y)
  place.tap(tab)
  wait(pause)
  expect near(place).is_on(tab, take_that_back)
  near(place).tap(tab)
  expect tab.texts(css("#scene-title")) == ["Three Ways to the Park"]

  wait(1s)
  place.tap(tab)
  expect tab.texts(css("#scene-title")) == ["The Sock Drawer"]
}

test "a double tap on it makes no new move, even where one comes under your thumb" {
  pause = each(50ms, 400ms)
  tab = open_book()
  tab.resize(844, 300)
  for move in ["Advise: Two odd wool socks", "Turn the page"] {
    tab.click(move)
    wait(1s)
  }

  // From the foot of the window, the page has to scroll to show the result again.
  scroll_until(tab, take_that_back, 255.0)
  place = middle_of(tab, take_that_back)
  place.tap(tab)
  wait(pause)
  expect near(place).is_on(tab, "Turn the page")
  near(place).tap(tab)
  expect tab.texts(css("#scene-title")) == ["The Sock Drawer"]
    and not tab.is_visible(take_that_back)

  wait(1s)
  near(place).tap(tab)
  expect tab.texts(css("#scene-title")) == ["Three Ways to the Park"]
}

test "it works by keyboard, and a second press makes no new move" {
  key = each("enter", "space")
  tab = open_book()
  tab.resize(1280, 800)
  tab.press_in("Stay quiet", key)
  tab.press("shift+tab")
  expect tab.is_focused(take_that_back)
  for _ in 0..2 { tab.press(key) }
  expect tab.is_focused(css("#scene-title")) and tab.is_visible("Stay quiet")

  for move in ["Advise: Two odd wool socks", "Turn the page"] {
    tab.press_in(move, key)
    tab.press(key)
  }

  tab.press("shift+tab")
  for _ in 0..2 { tab.press(key) }
  expect tab.is_focused(css("#result")) and tab.texts(css("#scene-title")) == ["The Sock Drawer"]
}
