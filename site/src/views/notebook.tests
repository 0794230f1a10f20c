import test_tabs { css }
import ../playing { open_after, open_book }

with test_tabs

test "she starts with nothing to go on" {
  tab = open_book()
  expect tab.count(css(".blank")) == 5 and tab.count(css(".notebook li")) == 0
}

test "the notebook has each lesson once, under its own kind, and your advice beside it" {
  tab = open_after(:patient, game => game.scene == :quarrel)
  expect tab.texts(css("#notes-clothes li")) == [
    "Pretty isn’t the same as warm. age 3",
    "I’m happiest looking like me. age 7",
    "I can make what there is into what I need. age 11",
    "At 7 you advised The dinosaur suit. That counts for you.",
  ]
}

test "what you chose for her isn't in the notebook" {
  tab = open_after(:controlling, game => game.scene == :lunch)
  expect tab.texts(css(".lesson")) == ["I’m happiest looking like me. age 7"]
}
