// "Take that back", as a parent sees it on the page.
import test_tabs { BoundingBox, css, open_tab, wait }
import ../rules/parents { is_over, option_going }
import ../rules/plot { Scene }
import ../test_helpers/boxes { is_wholly_inside, window_of }
import ../test_helpers/playing {
  advise, hand_over, hand_over_warning_against, open_book, stay_quiet, stay_quiet_until,
  take_that_back,
}
import ../test_helpers/saves { open_after }
import ../test_helpers/touch { scroll_until }

with test_tabs

const wobble_buttons: List<Text> = ["Produce the spare pair", "Stay close, and let her feel it"]

test "choosing for her is taken back, with the two years that it cost" {
  tab = open_book()
  expect not tab.is_visible(take_that_back)
  before = tab.screen()
  tab.click("Choose for her: Two odd wool socks")
  expect tab.texts(css("#card-clothes .holder")) == ["Yours until 7"]
  tab.click(take_that_back)
  expect tab.count(css(".option")) == 3
  expect tab.texts(css(".leaning strong")) == ["The sparkly party socks"]
  expect tab.texts(css("#card-clothes .holder")) == ["Yours until 9"]
  expect not tab.is_visible(take_that_back) and tab.screen() == before
}

test "advice is taken back, with its lesson and its place in your tally" {
  tab = open_book()
  tab.click("Advise: Two odd wool socks")
  expect tab.count(css(".lesson")) == 1 and tab.count(css(".advice")) == 1
  tab.click(take_that_back)
  expect tab.count(css(".lesson, .advice")) == 0
  expect tab.texts(css("#card-clothes .standing")) == ["You haven’t advised her"]
  tab.click("Stay quiet")
  expect tab.texts(css(".decided strong")) == ["The sparkly party socks"]
}

test "a rescue is taken back, but not the move before it as well" {
  tab = open_book()
  tab.click("Stay quiet")
  tab.click("Produce the spare pair")
  tab.click(take_that_back)
  expect tab.texts(css(".wobble button")) == wobble_buttons and not tab.is_visible(take_that_back)
  tab.click("Stay close, and let her feel it")
  expect tab.texts(css(".changes li")) == ["She learns: “Pretty isn’t the same as warm.”"]
}

test "a turn of the page is taken back as often as it's made, and her lesson stays" {
  tab = open_book()
  stay_quiet(tab)
  for _ in 0..3 {
    tab.click("Turn the page")
    expect tab.texts(css("#scene-title")) == ["Three Ways to the Park"]
    tab.click(take_that_back)
    expect tab.texts(css("#scene-title, .decided strong"))
      == ["The Sock Drawer", "The sparkly party socks"]
    expect tab.texts(css(".lesson q")) == ["Pretty isn’t the same as warm."]
    expect not tab.is_visible(take_that_back)
  }
}

test "a warning's turn is taken back, with what it earned you" {
  tab = open_book()
  hand_over_warning_against(tab, "clothes", "The sparkly party socks")
  stay_quiet_until(tab, "The Class Hike")
  stay_quiet(tab)
  expect tab.texts(css(".decided strong")) == ["Your old raincoat, cut down"]
  expect tab.texts(css("#card-clothes .standing")) == ["She asks for your advice"]
  tab.click(take_that_back)
  expect tab.texts(css(".leaning strong")) == ["Your old raincoat, cut down"]
  expect tab.texts(css(".turning"))
    == ["At 3 it turned her to The gray pair that matches. That proved nothing."]
  expect tab.texts(css("#card-clothes .standing")) == ["She listens, but won’t ask"]
}

test "a peek in every scene leaves the childhood that advice alone would have" {
  set_time_limit(120s)
  advised_only = open_after(:wise, is_over)
  expected = advised_only.screen()
  tab = open_tab("/", browser: "another")
  tab.click("Take hold of the seat")
  for scene in Scene.all[..20] {
    tab.click("Stay quiet")
    tab.click(take_that_back)
    advise(tab, tab.texts(css(".option strong"))[option_going(scene, :well)])
    tab.click("Turn the page")
  }

  always(() => not tab.is_visible(take_that_back), () => wait(3m))
  expect tab.texts(css("#scene-title")) == ["She Calls for Help"]
  expect tab.has_text(css(".retelling"), "alley")
  expect tab.is_visible("Looking back") and tab.screen() == expected
}

test "a handover can't be taken back, and nor can the move before it" {
  tab = open_book()
  tab.click("Choose for her: Two odd wool socks")
  expect tab.is_visible(take_that_back)
  if each(true, false) {
    hand_over_warning_against(tab, "clothes", "The sparkly party socks")
  } else {
    hand_over(tab, "money")
  }

  expect not tab.is_visible(take_that_back)
  tab.click("Turn the page")
  tab.click(take_that_back)
  expect tab.count(css(".kind.hers")) == 1 and not tab.is_visible(take_that_back)
}

test "nor can the turn of the page on which she takes a kind" {
  tab = open_after(:quiet, game => game.scene == :volcano and game.stage is :settled(_))
  expect tab.is_visible(take_that_back)
  tab.click("Turn the page")
  expect not tab.is_visible(take_that_back)
  tab.click("Stay quiet")
  tab.click(take_that_back)
  expect tab.texts(css("#card-clothes .holder")) == ["She took it at 9"]
  expect not tab.is_visible(take_that_back)
}

test "backing out of a question isn't a move, and a new daughter has none to take back" {
  tab = open_book()
  tab.click("Stay quiet")
  tab.click(take_that_back)
  tab.click("Hand over clothes")
  tab.click("Not yet")
  expect not tab.is_visible(take_that_back)
  tab.click("Stay quiet")
  tab.click("Start over")
  tab.click("Keep it")
  expect tab.is_visible(take_that_back)
  tab.click("Start over")
  tab.click("Forget it, and start over")
  tab.click("Take hold of the seat")
  expect not tab.is_visible(take_that_back)
}

const phones: List<(Int, Int)> = [(320, 568), (390, 800), (640, 360), (844, 390)]

test "on a phone it's in view with the result, however far you had scrolled to decide" {
  set_time_limit(120s)
  (width, height) = phones[each(0..phones.size)]
  tab = open_book()
  tab.set_frame_rate(4)
  tab.resize(width, height)

  // The page scrolls by whole pixels, so less than one may be lost at the top.
  window = BoundingBox { ..window_of(width, height), y: -0.99, height: F64(height) + 0.99 }
  for move in [
    "Stay quiet",
    "Produce the spare pair",
    "Turn the page",
    "Advise: The sidewalk, as usual",
  ] {
    scroll_until(tab, move, 60.0)
    tab.tap(move)
    wait(2s)

    // A new page opens at its picture, which fills a phone that's on its side.
    if move == "Turn the page" and width > height { continue }
    box = tab.bounding_box(take_that_back)
    expect is_wholly_inside(box, window)
    expect box.height >= if width <= 640 { 44.0 } else { 30.0 }
    if move != "Turn the page" {
      expect 0.0 <= tab.bounding_box(css("#result .decided")).y < F64(height - 40)
    }
  }
}

test "it works by keyboard, and a second press makes no new move" {
  key = each("enter", "space")
  tab = open_book()
  tab.resize(1280, 800)
  tab.press_in("Stay quiet", key)
  tab.press("shift+tab")
  expect tab.is_focused(take_that_back)
  for _ in 0..2 { tab.press(key) }
  expect tab.is_focused(css("#scene-title")) and tab.is_visible("Stay quiet")

  for move in ["Advise: Two odd wool socks", "Turn the page"] {
    tab.press_in(move, key)
    tab.press(key)
  }

  tab.press("shift+tab")
  for _ in 0..2 { tab.press(key) }
  expect tab.is_focused(css("#result")) and tab.texts(css("#scene-title")) == ["The Sock Drawer"]
}
