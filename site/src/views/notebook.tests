import test_tabs { css }
import ../test_helpers/playing {
  hand_over_warning_against, open_book, stay_quiet, stay_quiet_until,
}
import ../test_helpers/saves { open_after }

with test_tabs

test "she starts with nothing to go on" {
  tab = open_book()
  expect tab.count(css(".blank")) == 5 and tab.count(css(".notebook li")) == 0
}

test "the notebook has each lesson once, under its own kind, and your advice beside it" {
  tab = open_after(:patient, game => game.scene == :quarrel)
  expect tab.texts(css("#notes-clothes li")) == [
    "Pretty isn’t the same as warm. age 3",
    "I’m happiest looking like me. age 7",
    "I can make what there is into what I need. age 11",
    "At 7 you advised The dinosaur suit. That counts for you.",
  ]
}

test "what you chose for her isn't in the notebook" {
  tab = open_after(:controlling, game => game.scene == :lunch)
  expect tab.texts(css(".lesson")) == ["I’m happiest looking like me. age 7"]
}

test "each warning is under its own kind, with its own turns" {
  tab = open_book()
  hand_over_warning_against(tab, "clothes", "The sparkly party socks")
  stay_quiet_until(tab, "One Whole Coin")
  hand_over_warning_against(tab, "money", "The wand that lights up")
  stay_quiet(tab)
  expect tab.count(css(".warned")) == 2 and tab.count(css("#notes-clothes .turning")) == 1
  expect tab.texts(css("#notes-money .warned p")) == [
    "At 5 you warned her: Don’t buy the first thing that shines.",
    "At 5 it turned her to Take it home to the pig. That proved nothing.",
    "She still goes by it.",
  ]
}
