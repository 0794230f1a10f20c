// Two taps within half a second, both where one button stood, are one press of it.
import test_tabs { BrowserTab, css, wait }
import ./fingers { Spot, scroll_until }
import ./playing { open_after, open_book }

with test_tabs

const take_back = "Take that back"

// Brings the button's middle `y` pixels down the window, and taps it twice at that height.
fn double_tap(tab: BrowserTab, button: Str, y: F64, first_x: F64, second_x: F64) {
  scroll_until(tab, button, y)
  first = Spot { x: first_x, y }
  second = Spot { x: second_x, y }
  expect first.is_on(tab, button) and second.is_on(tab, button)
  first.tap(tab)
  wait(200ms)
  second.tap(tab)
  wait(1s)
}

test "a double tap on Raise another doesn't answer the question that it opens" {
  tab = open_after(:quiet, game => game.stage == :over)
  tab.resize(390, 664)
  wait(2s)
  childhood = tab.stored(:local, "childhood")
  double_tap(tab, "Raise another", 379.0, 216.0, 246.0)
  expect tab.is_visible("Start over?") and tab.stored(:local, "childhood") == childhood
  tab.tap("Forget it, and start over")
  expect tab.is_visible("Take hold of the seat")
}

test "a wide double tap turns the page once, and leaves the result of advice to be read" {
  second_x = each(306.0, 276.0)
  tab = open_book()
  tab.resize(390, 664)
  tab.click("Advise: Two odd wool socks")
  wait(1s)
  double_tap(tab, "Turn the page", 351.0, 336.0, second_x)
  expect tab.texts(css("#scene-title")) == ["Three Ways to the Park"] and tab.is_visible(take_back)

  double_tap(tab, "Advise: The sidewalk, as usual", 395.0, 340.0, 310.0)
  expect tab.texts(css(".decided strong")) == ["The sidewalk, as usual"]
  expect tab.texts(css(".outcome")) == ["So-so"]
  tab.tap(take_back)
  expect tab.is_visible("Advise: The sidewalk, as usual")
}

test "a wide double tap on Take that back makes no new move" {
  tab = open_book()
  tab.resize(844, 300)
  for move in ["Advise: Two odd wool socks", "Turn the page"] {
    tab.click(move)
    wait(1s)
  }

  double_tap(tab, take_back, 255.0, 745.0, 715.0)
  expect tab.texts(css(".decided strong")) == ["Two odd wool socks"]
  expect not tab.is_visible(take_back)
}
