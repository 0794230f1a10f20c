import json
import test_tabs { BrowserTab, css, open_tab, wait }
import ./test_helpers/playing { hand_over, open_book, stay_quiet, stay_quiet_until, take_that_back }
import ./test_helpers/saves { open_after, open_with, open_with_text }

with test_tabs

test "two tabs raise the same daughter" {
  one = open_book()
  other = open_tab("/")
  one.click("Advise: Two odd wool socks")
  other.click("Turn the page")
  expect one.texts(css("#scene-title")) == ["Three Ways to the Park"]
}

test "two tabs share one step back" {
  one = open_book()
  other = open_tab("/")
  one.click("Stay quiet")
  one.click("Produce the spare pair")
  expect one.is_visible(take_that_back)
  one.click("Start over")
  other.click(take_that_back)
  expect not one.is_visible("Keep it") and not one.is_visible(take_that_back)
  one.click("Stay close, and let her feel it")
  expect other.is_visible(take_that_back)
}

test "a save from before there was a way back has one step back, like any other" {
  tab = open_with_text(
    `{"daughter":{"name":"Jo","coloring":"tan"},"moves":["stay_quiet","step_in"]}`
  )
  tab.click(take_that_back)
  expect tab.is_visible("Produce the spare pair") and not tab.is_visible(take_that_back)
}

test "the offer of a kind is withdrawn if she takes it meanwhile, and you can be asked again" {
  one = open_after(:quiet, game => game.scene == :volcano)
  other = open_tab("/")
  one.click("Hand over clothes")
  stay_quiet_until(other, "The Sign-Up Sheets")
  expect not one.is_visible("Let go")
  expect one.texts(css("#card-clothes .holder")) == ["She took it at 9"]
  hand_over(one, "money")
  expect other.texts(css("#card-money .holder")) == ["You handed it over at 9"]
}

fn raise_another(tab: BrowserTab) {
  tab.click("Start over")
  tab.click("Forget it, and start over")
  tab.type("Her name", "Jo")
  tab.click("Take hold of the seat")
}

test "a question about one daughter doesn't cost you the next, or any of her kinds" {
  (question, yes) = each(("Start over", "Forget it, and start over"), ("Hand over money", "Let go"))
  one = open_book()
  other = open_tab("/")
  one.click(question)
  raise_another(other)
  stay_quiet_until(other, "The Sandbox")
  if one.is_visible(yes) { one.click(yes) }
  expect other.texts(css(".side-of-page h2")) == ["Yours 5", "Jo’s 0"]
  expect other.texts(css("#scene-title")) == ["The Sandbox"]
}

test "a save that has been edited can't take a kind back" {
  tab = open_with_text(
    `{"daughter":{"name":"Jo","coloring":"tan"},"moves":[{"hand_over":"clothes"},{"choose":2}]}`
  )
  expect tab.texts(css(".kind.hers h3")) == ["Clothes"] and tab.is_visible("Stay quiet")
}

test "nor can it add a warning, change one, or give one against something that she hasn't seen" {
  tab = open_with([
    :hand_over_with_warning(:own_style),
    :hand_over_with_warning(:looking_proper),
    :hand_over_with_warning(:ignoring_weather),
    :stay_quiet,
    :turn_page,
    :hand_over(:routes),
    :hand_over_with_warning(:exploring),
  ])
  expect tab.texts(css(".kind.hers h3")) == ["Clothes", "Routes"]
  expect tab.texts(css(".kind q")) == ["Don’t dress to please the grown-ups."]
}

test "a save that can't be read opens at the cover" {
  tab = open_with_text(`{"daughter":{"name":"Jo","coloring":"tan"},"moves":[{"choose":7}]}`)
  tab.click("Take hold of the seat")
  expect tab.is_visible("Stay quiet")
}

// This was saved, in "The Winter Dance", under rules by which she put off her project at thirteen.
// She no longer does, so the move that let her feel it isn't allowed.
const older_moves = """
  ["stay_quiet", "let_her_feel_it", "turn_page", "stay_quiet", "turn_page", "stay_quiet",
  "let_her_feel_it", "turn_page", "stay_quiet", "let_her_feel_it", "turn_page", \{"advise": 0},
  "step_in", "turn_page", "stay_quiet", "let_her_feel_it", "turn_page", "stay_quiet", "turn_page",
  "stay_quiet", "let_her_feel_it", "turn_page", "stay_quiet", "turn_page", \{"advise": 2},
  "let_her_feel_it", "turn_page", "stay_quiet", "turn_page", "stay_quiet", "turn_page",
  "stay_quiet", "let_her_feel_it", "turn_page", "stay_quiet", "turn_page", "stay_quiet",
  "let_her_feel_it", "turn_page"]
  """

test "a childhood that was saved under older rules opens, and can be played to its end" {
  tab = open_with(json.decode<List<Move>>(older_moves))
  expect tab.texts(css("#scene-title")) == ["The Winter Dance"]
  stay_quiet_until(tab, "Seven in the Morning")
  wait(3m)
  expect tab.is_visible("Look back") and tab.count(css(".mark")) == 25
}

test "the story goes on when the browser can't save" {
  tab = open_tab("/")
  tab.set_storage_full(true)
  tab.click("Take hold of the seat")
  stay_quiet_until(tab, "The Sandbox")
  expect tab.count(css(".lesson")) == 2
  expect tab.screen().contains("couldn't be saved") and tab.is_visible("Dismiss")
}

test "a move can be taken back, and only one, when the browser can't save" {
  tab = open_book()
  tab.click("Stay quiet")
  tab.set_storage_full(true)
  tab.click("Produce the spare pair")
  tab.click(take_that_back)
  expect tab.is_visible("Produce the spare pair") and not tab.is_visible(take_that_back)
}

test "you can start over when storage has filled up partway through" {
  tab = open_book()
  stay_quiet(tab)
  tab.set_storage_full(true)
  stay_quiet_until(tab, "The Sandbox")
  raise_another(tab)
  expect tab.texts(css("#scene-title")) == ["The Sock Drawer"] and tab.count(css(".lesson")) == 0
}

test "a whole childhood can be played from the cover, as the menu shrinks" {
  tab = open_book()
  var verbs = List<Int>(), held = List<Int>()
  for _ in 0..20 {
    verbs.push(tab.count(css(".words button")))
    held.push(tab.count(css(".kind:not(.hers)")))
    expect tab.count(css(".picture .spot")) == 3
    stay_quiet(tab)
    tab.click("Turn the page")
  }

  expect verbs == [7, 7, 7, 7, 7, 7, 7, 7, 7, 7, 7, 4, 7, 7, 7, 4, 4, 4, 4, 4]
  expect held == [5, 5, 5, 5, 5, 5, 5, 5, 5, 4, 4, 3, 3, 3, 2, 2, 1, 1, 0, 0]
  expect tab.count(css("button")) == 0
  wait(3m)
  expect tab.texts(css("#scene-title")) == ["She Doesn’t Call"]
}

test "no run of clicks and reloads breaks the page" {
  set_time_limit(120s)
  tab = open_book()
  tab.run_random_steps(150)
}
