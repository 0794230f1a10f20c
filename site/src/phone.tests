// On a phone the page is several screens long, so you've always scrolled by the time that you
// press.
import test_tabs { BoundingBox, BrowserTab, css, open_tab, wait }
import ./rules/parents { Parent, is_over }
import ./rules/plot { Scene }
import ./test_helpers/boxes { is_wholly_inside, window_of }
import ./test_helpers/saves { open_after, open_with }

with test_tabs

fn is_in_view(tab: BrowserTab, selector: Str, window: BoundingBox) -> Bool {
  is_wholly_inside(tab.bounding_box(css(selector)), window)
}

fn scroll_down_and_press(tab: BrowserTab, presses: [Str]) {
  tab.scroll_by(css("h1"), 0.0, 400.0)
  for label in presses {
    wait(1s)
    tab.click(label)
  }

  wait(2s)
}

test "a new page opens at its picture, and at the news of what she has taken" {
  tab = open_after(:quiet, game => game.scene == :volcano and game.stage != :deciding)
  tab.resize(360, 640)
  scroll_down_and_press(tab, ["Turn the page"])
  expect is_in_view(tab, ".picture", window_of(360, 640))
    and is_in_view(tab, ".news p", window_of(360, 640))
  expect tab.is_focused(css("#scene-title"))
}

test "beginning and handing over take you to the top, upright or sideways" {
  (width, height) = each((360, 640), (640, 360))
  tab = open_tab("/")
  tab.resize(width, height)
  scroll_down_and_press(tab, ["Take hold of the seat"])
  expect is_in_view(tab, "h1", window_of(width, height))
  scroll_down_and_press(tab, ["Hand over time", "Let go"])
  expect is_in_view(tab, ".tokens", window_of(width, height))
    and tab.is_focused(css("#scene-title"))
}

test "the album opens at its title, and another daughter at the top of the cover" {
  tab = open_after(:quiet, is_over)
  tab.resize(360, 640)
  scroll_down_and_press(tab, ["Look back"])
  expect is_in_view(tab, "#album-title", window_of(360, 640))
  tab.click("Raise another")
  wait(1s)
  tab.click("Forget it, and start over")
  wait(2s)
  expect is_in_view(tab, ".cover > svg", window_of(360, 640))
}

test "her lessons stay on their cards" {
  tab = open_after(:wise, is_over)
  tab.resize(320, 640)
  wait(3s)
  expect not tab.overflows_horizontally(css(".kind"))
}

// Each width is the narrowest of one layout.
test "nothing runs off its card or the screen, from the first chapter to the album" {
  set_time_limit(120s)
  parent: Parent = each(:quiet, :wise)
  stop_at: Scene? = each(:fair, :clubs, :project, :exam, none)
  tab = open_after(parent, game => game.scene == stop_at or game.stage == :over)
  tab.set_frame_rate(4)
  for width in [320, 641, 1057] {
    tab.resize(width, 640)
    wait(3s)
    for part in ["html", "header", ".words", ".kind", ".entries"] {
      expect not tab.overflows_horizontally(css(part))
    }
  }
}

test "nor does it with a warning on every card" {
  set_time_limit(120s)
  tab = open_with(Parent.quiet.moves_with_warnings([
    (:socks, :ignoring_weather),
    (:sandbox, :reaching_out),
    (:bicycle, :tagging_along),
    (:skates, :saving_up),
    (:clubs, :starting_small),
  ]))
  tab.set_frame_rate(4)
  for width in [320, 641, 1057] {
    tab.resize(width, 640)
    wait(3s)
    for part in ["html", ".words", ".kind", ".entries", ".album"] {
      expect not tab.overflows_horizontally(css(part))
    }
  }
}
