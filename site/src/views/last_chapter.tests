import test_tabs { css, open_tab, wait }
import ../playing { open_after }

with test_tabs

test "her day goes by on its own, by what she has felt" {
  tab = open_after(:quiet, game => game.scene == :sleet)
  wait(8s)
  expect tab.is_visible("There’s nothing for you to press. Watch.")
  wait(2s)
  expect tab.texts(css(".result .thinking"))
    == ["She remembers being 3: “Pretty isn’t the same as warm.”"]
  wait(75s)
  expect tab.texts(css(".diary strong")) == [
    "The interview blazer",
    "Ask the woman at the flower stall",
    "A spoke key and an hour",
    "“Not tonight, sorry”",
    "“That smells terrible. Can I help?”",
  ]
  expect tab.texts(css(".diary small"))
    == ["So-so", "Went well", "Went well", "Went well", "Went well"]
}

test "her day waits for a hidden tab, and survives a reload" {
  tab = open_after(:quiet, game => game.scene == :tram)
  tab.hide()
  wait(10m)
  tab.show()
  tab.reload()
  expect tab.texts(css("#scene-title")) == ["Half Past Eight"]
  tab.hide()
  wait(1m)
  tab.show()
  wait(10s)
  expect tab.texts(css(".decided strong")) == ["Ask the woman at the flower stall"]
}

test "two tabs don't make her day go twice as fast" {
  tab = open_after(:quiet, game => game.scene == :sleet)
  other = open_tab("/")
  wait(20s)
  expect tab.texts(css("#scene-title")) == ["Half Past Eight"]
  expect other.texts(css("#scene-title")) == ["Half Past Eight"]
  expect tab.count(css(".diary li")) == 1
}
