// Saving: reloads, saves that are old, edited or damaged, and storage that's full.
import json
import test_tabs { css, open_tab, wait }
import ./test_helpers/playing {
  open_book, raise_another, stay_quiet, stay_quiet_until, take_that_back,
}
import ./test_helpers/saves { open_with, open_with_text }

with test_tabs

test "a reload doesn't get you out of a wobble" {
  tab = open_book()
  tab.click("Stay quiet")
  tab.reload()
  expect tab.is_visible("Produce the spare pair") and not tab.is_visible("Stay quiet")
}

test "a save from before there was a way back has one step back, like any other" {
  tab = open_with_text(
    `{"daughter":{"name":"Jo","coloring":"tan"},"moves":["stay_quiet","step_in"]}`
  )
  tab.click(take_that_back)
  expect tab.is_visible("Produce the spare pair") and not tab.is_visible(take_that_back)
}

test "a save that has been edited can't take a kind back" {
  tab = open_with_text(
    `{"daughter":{"name":"Jo","coloring":"tan"},"moves":[{"hand_over":"clothes"},{"choose":2}]}`
  )
  expect tab.texts(css(".kind.hers h3")) == ["Clothes"] and tab.is_visible("Stay quiet")
}

test "nor can it add a warning, change one, or give one against something that she hasn't seen" {
  tab = open_with([
    :hand_over_with_warning(:own_style),
    :hand_over_with_warning(:looking_proper),
    :hand_over_with_warning(:ignoring_weather),
    :stay_quiet,
    :turn_page,
    :hand_over(:routes),
    :hand_over_with_warning(:exploring),
  ])
  expect tab.texts(css(".kind.hers h3")) == ["Clothes", "Routes"]
  expect tab.texts(css(".kind q")) == ["Don’t dress to please the grown-ups."]
}

test "a save that can't be read opens at the cover" {
  tab = open_with_text(`{"daughter":{"name":"Jo","coloring":"tan"},"moves":[{"choose":7}]}`)
  tab.click("Take hold of the seat")
  expect tab.is_visible("Stay quiet")
}

// This was saved, in "The Winter Dance", under rules by which she put off her project at thirteen.
// She no longer does, so the move that let her feel it isn't allowed.
const older_moves = """
  ["stay_quiet", "let_her_feel_it", "turn_page", "stay_quiet", "turn_page", "stay_quiet",
  "let_her_feel_it", "turn_page", "stay_quiet", "let_her_feel_it", "turn_page", \{"advise": 0},
  "step_in", "turn_page", "stay_quiet", "let_her_feel_it", "turn_page", "stay_quiet", "turn_page",
  "stay_quiet", "let_her_feel_it", "turn_page", "stay_quiet", "turn_page", \{"advise": 2},
  "let_her_feel_it", "turn_page", "stay_quiet", "turn_page", "stay_quiet", "turn_page",
  "stay_quiet", "let_her_feel_it", "turn_page", "stay_quiet", "turn_page", "stay_quiet",
  "let_her_feel_it", "turn_page"]
  """

test "a childhood that was saved under older rules opens, and can be played to its end" {
  tab = open_with(json.decode<List<Move>>(older_moves))
  expect tab.texts(css("#scene-title")) == ["The Winter Dance"]
  stay_quiet_until(tab, "Seven in the Morning")
  wait(3m)
  expect tab.is_visible("Look back") and tab.count(css(".mark")) == 25
}

test "the story goes on when the browser can't save" {
  tab = open_tab("/")
  tab.set_storage_full(true)
  tab.click("Take hold of the seat")
  stay_quiet_until(tab, "The Sandbox")
  expect tab.count(css(".lesson")) == 2
  expect tab.screen().contains("couldn't be saved") and tab.is_visible("Dismiss")
}

test "a move can be taken back, and only one, when the browser can't save" {
  tab = open_book()
  tab.click("Stay quiet")
  tab.set_storage_full(true)
  tab.click("Produce the spare pair")
  tab.click(take_that_back)
  expect tab.is_visible("Produce the spare pair") and not tab.is_visible(take_that_back)
}

test "you can start over when storage has filled up partway through" {
  tab = open_book()
  stay_quiet(tab)
  tab.set_storage_full(true)
  stay_quiet_until(tab, "The Sandbox")
  raise_another(tab)
  expect tab.texts(css("#scene-title")) == ["The Sock Drawer"] and tab.count(css(".lesson")) == 0
}
