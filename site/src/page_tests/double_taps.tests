// Two taps within half a second, both where one button stood, are one press of it.
import random
import test_tabs { BoundingBox, BrowserTab, css, open_tab, wait }
import ../rules/parents { is_over }
import ../test_helpers/boxes { overlap }
import ../test_helpers/playing { open_book, take_that_back }
import ../test_helpers/saves { open_after, saved_text }
import ../test_helpers/touch { Spot, middle_of, scroll_until }

with test_tabs

// Brings the button's middle `y` pixels down the window, and taps it twice at that height.
fn double_tap(tab: BrowserTab, button: Str, y: F64, first_x: F64, second_x: F64) {
  scroll_until(tab, button, y)
  first = Spot { x: first_x, y }
  second = Spot { x: second_x, y }
  expect first.is_on(tab, button) and second.is_on(tab, button)
  first.tap(tab)
  wait(200ms)
  second.tap(tab)
  wait(1s)
}

test "a double tap on Raise another doesn't answer the question that it opens" {
  tab = open_after(:quiet, is_over)
  tab.resize(390, 664)
  wait(2s)
  childhood = saved_text(tab)
  double_tap(tab, "Raise another", 379.0, 216.0, 246.0)
  expect tab.is_visible("Start over?") and saved_text(tab) == childhood
  tab.tap("Forget it, and start over")
  expect tab.is_visible("Take hold of the seat")
}

test "a wide double tap turns the page once, and leaves the result of advice to be read" {
  second_x = each(306.0, 276.0)
  tab = open_book()
  tab.resize(390, 664)
  tab.click("Advise: Two odd wool socks")
  wait(1s)
  double_tap(tab, "Turn the page", 351.0, 336.0, second_x)
  expect tab.texts(css("#scene-title")) == ["Three Ways to the Park"]
    and tab.is_visible(take_that_back)

  double_tap(tab, "Advise: The sidewalk, as usual", 395.0, 340.0, 310.0)
  expect tab.texts(css(".decided strong")) == ["The sidewalk, as usual"]
  expect tab.texts(css(".outcome")) == ["So-so"]
  tab.tap(take_that_back)
  expect tab.is_visible("Advise: The sidewalk, as usual")
}

// A thumb never comes down twice in quite the same place.
fn near(spot: Spot) -> Spot { Spot { x: spot.x + 9.0, y: spot.y + 7.0 } }

test "a double tap doesn't land on Take that back, even where that comes under your thumb" {
  pause = each(50ms, 400ms)
  tab = open_book()
  tab.resize(360, 640)
  tab.click("Advise: Two odd wool socks")
  tab.scroll_by(css(".book"), 0.0, -2000.0)
  wait(1s)
  place = middle_of(tab, take_that_back)
  scroll_until(tab, "Turn the page", place.y)
  place.tap(tab)
  wait(pause)
  expect near(place).is_on(tab, take_that_back)
  near(place).tap(tab)
  expect tab.texts(css("#scene-title")) == ["Three Ways to the Park"]

  wait(1s)
  place.tap(tab)
  expect tab.texts(css("#scene-title")) == ["The Sock Drawer"]
}

test "a double tap on Take that back makes no new move, even where one comes under your thumb" {
  pause = each(50ms, 200ms, 400ms)
  is_wide = each(false, true)
  tab = open_book()
  tab.resize(844, 300)
  for move in ["Advise: Two odd wool socks", "Turn the page"] {
    tab.click(move)
    wait(1s)
  }

  // From the foot of the window, the page has to scroll to show the result again.
  scroll_until(tab, take_that_back, 255.0)
  first = if is_wide { Spot { x: 745.0, y: 255.0 } } else { middle_of(tab, take_that_back) }
  second = if is_wide { Spot { x: 715.0, y: 255.0 } } else { near(first) }
  expect first.is_on(tab, take_that_back) and second.is_on(tab, take_that_back)
  first.tap(tab)
  wait(pause)
  expect second.is_on(tab, "Turn the page")
  second.tap(tab)
  expect tab.texts(css("#scene-title")) == ["The Sock Drawer"]
  expect not tab.is_visible(take_that_back)

  wait(1s)
  expect tab.texts(css(".decided strong")) == ["Two odd wool socks"]
  expect not tab.is_visible(take_that_back)
  second.tap(tab)
  expect tab.texts(css("#scene-title")) == ["Three Ways to the Park"]
}

const controls = "button, label:has([type=radio])"

// The controls that can be reached, which are only a question's while one is up.
fn reachable(tab: BrowserTab) -> List<BoundingBox> {
  scope = if tab.count(css("dialog")) > 0 { "dialog" } else { "body" }
  if tab.count(css("{scope} :is({controls})")) == 0 { return [] }
  tab.bounding_boxes(css("{scope} :is({controls})"))
}

// All that a press could change: the words, the save, the warning that's picked and the scroll.
fn state_of(tab: BrowserTab) -> (Text, Text?, F64) {
  var words = tab.screen()

  // A test's browser has a mouse too, and may show its tooltip for a mark that scrolls under a
  // finger. That's no press, as the words of a mark that's tapped would be.
  for tooltip in tab.texts(css(".floating-panel:not(#tapped-tip)")) {
    words = words.replace(" {tooltip}\n", "\n")
  }

  (words, saved_text(tab), tab.bounding_box(css("body")).y)
}

fn spot_in(box: BoundingBox, edit dice: random.Rng) -> Spot {
  Spot { x: box.x + box.width * dice.float(), y: box.y + box.height * dice.float() }
}

const screens: List<(Int, Int)> = [(240, 480), (390, 664), (844, 300), (1100, 700)]

// Each of these is played from its own beginning, and between them they press every kind of button.
fn open_at(start: Int) -> (BrowserTab, List<Text>) {
  match start {
    0 => (open_tab("/"), ["Take hold of the seat", "Start over", "Keep it", "Stay quiet"])
    1 => (
      open_after(:quiet, game => game.stage is :wobbling(_)),
      [
        "Produce the spare pair",
        take_that_back,
        "Stay close, and let her feel it",
        "Turn the page",
      ],
    )
    2 => (
      open_after(:quiet, game => game.scene == :park),
      [
        "Choose for her: The sidewalk, as usual",
        take_that_back,
        "Advise: Wherever that duck is going",
      ],
    )
    3 => (open_book(), ["Hand over clothes", "Not yet", "Hand over routes", "Let go"])
    else =>
      (open_after(:quiet, is_over), ["Look back", "Raise another", "Forget it, and start over"])
  }
}

test "wherever a button stood, a second tap there does nothing, and one a second later works" {
  set_time_limit(120s)
  start = each(0..5)
  screen = each(0..screens.size)
  (width, height) = screens[screen]
  var dice = random.new(start * screens.size + screen)
  (tab, buttons) = open_at(start)
  tab.set_reduced_motion(true)
  tab.set_frame_rate(4)
  tab.resize(width, height)
  wait(1s)
  for button in buttons {
    if tab.count(css("dialog")) == 0 {
      scroll_until(tab, button, F64(50 + dice.below(height - 100)))
    }

    stood = tab.bounding_box(button)
    before = state_of(tab)
    spot_in(stood, edit dice).tap(tab)
    pressed_once = state_of(tab)
    expect pressed_once != before
    wait(Duration.from_ms(50 + dice.below(400)))

    // The worst place for the second tap is on a control that has come under the thumb.
    beneath = reachable(tab).first_where(box => box.overlaps(stood))
    spot_in(if beneath is some(box) { overlap(box, stood) } else { stood }, edit dice).tap(tab)
    wait(1s)
    expect state_of(tab) == pressed_once
  }
}

test "a quick tap on a button somewhere else still counts" {
  tab = open_book()
  tab.resize(1100, 800)
  wait(1s)
  tab.tap("Advise: Two odd wool socks")
  wait(200ms)
  tab.tap("Hand over clothes")
  expect tab.is_visible("Hand over clothes?")
}

test "drumming on Raise another never answers its question" {
  tab = open_after(:quiet, is_over)
  tab.resize(390, 664)
  wait(2s)
  scroll_until(tab, "Raise another", 379.0)
  for x in [216.0, 218.0, 246.0, 216.0] {
    Spot { x, y: 379.0 }.tap(tab)
    wait(400ms)
  }

  expect Spot { x: 216.0, y: 379.0 }.is_on(tab, "Forget it, and start over")
}

test "a double tap on a warning that's half hidden picks that one, though the list scrolls" {
  tab = open_after(:quiet, game => game.scene == :photo)
  tab.resize(640, 340)
  tab.click("Hand over clothes")
  wait(1s)
  y = tab.bounding_box(css("dialog footer")).y - 4.0
  Spot { x: 200.0, y }.tap(tab)
  wait(200ms)
  picked = tab.texts(css(".saying:has(:checked)"))
  second = Spot { x: 300.0, y }
  expect tab.bounding_boxes(css(".saying:not(:has(:checked))")).any(row => second.is_in(row))
  second.tap(tab)
  expect picked.size == 1 and tab.texts(css(".saying:has(:checked)")) == picked
}

test "a double click makes one move, and not a second on the next screen" {
  tab = open_book()
  tab.double_click("Stay quiet")
  expect tab.is_visible("Produce the spare pair")
  tab.double_click("Stay close, and let her feel it")
  expect tab.texts(css("#scene-title")) == ["The Sock Drawer"]
  tab.double_click("Turn the page")
  expect tab.texts(css("#scene-title")) == ["Three Ways to the Park"]
    and tab.is_visible("Stay quiet")
}
